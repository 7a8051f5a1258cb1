# Reviews

## 2027-01-08, of 9acfed8

I read the rules and the views, and drove the built page in Chromium. I tried double clicks, a held Enter, refused drags, two tabs, a killed browser, odd names and measurements, a phone's width, and twelve job files that each break a rule. In 7,200 random presses, checked against a separate model of leaves, faces, cutting and finishing, no rule broke. With 600 panels and ten flitches of 300 leaves, or one set of 160 panels, the slowest press took 3 s.

Each case starts from the sample, unless it says otherwise. S is "As sliced" and T is "Turned over".

### Bugs, worst first

**1. The run form saves over another tab's run.**

- Input: in tab 1, open Mail alcove and press "Assign leaves…". It offers 12 to 15. In tab 2, give Mail alcove leaves 21 to 24, approve it, measure it at 2618, confirm it and download the cut list. Back in tab 1, press Assign.
- Right answer: nothing is saved, and the page says why, as the other forms do. README.md says that "a form won't save over what another tab has changed since it was opened".
- What it did: D1 to D4 moved to leaves 12 to 15, still cleared for the saw, with no message in either tab. Leaves 21 to 24, which the downloaded list says to cut, are spares again. "Change leaves…" does it too: left open on Elevator hall, it put back 16 to 20 over the other tab's 22 to 26.

**2. The cut list doesn't protect a name that reads as a date by its month.**

- Input: rename flitch O-88 to `Mar-12`, `OCT-14`, `12-Mar` or `MAR12`, and download the cut list.
- Right answer: `'Mar-12`, and so on. README.md says that "a name that a spreadsheet would take for a number or a date has a ' before it", and the flitch's name is how the saw finds the log.
- What it did: it wrote `C5,Lounge,600,2100,Mar-12,6,As sliced`, and likewise for the others, and for a wall named `May 3`. `3-14` does get its '. I had no spreadsheet to open it in, but `stet doc csv.Writer.for_people` says that MAR12 is read as a date.

**3. Wall E's marks are wrong on the cut list.** This one is small, and the last session noticed it too.

- Input: add a wall, approve it, measure it at 2418, confirm it, assign it leaves and download the cut list.
- Right answer: E1 to E4, as on the cards. E1 is neither a number nor a date.
- What it did: it wrote `'E1` to `'E4`, while the other walls' marks have no '. Any job's fifth wall gets this, and by the same page of `stet doc`, Excel shows the '.

### For the owner to decide

I saw each of these. None breaks a rule as it's written.

1. **Should the page warn before it turns over panels that are cleared for the saw?** Join B to D, complete the run, and take D to Measured at 2618. The cut list has D as T S T S. Redraw B as `4 x 934`. The form speaks only of B, but D is now S T S T and still cleared. If the shop cuts from the first list and presses Cut, the board records every face of D backward, and its remakes will be cut the wrong way.
2. **Should a remake keep its face when it's the wall's last cut panel?** In an empty job, join book-matched walls of 3, 1 and 2 panels on leaves 1 to 3, 5, and 7 to 8, with a skip of 2. Cut them all, and part A from B. B1 is T, and mirrors C1. Report damage to B1. The dialog says "A spare leaf will do", with no warning, but the remake is listed as S and no longer mirrors C1. Only then does the sheet flag the corner, though cutting B1 as T again would cost nothing.
3. **Should a redraw say beforehand that it spoils a corner?** Do as in 1, but cut D before redrawing B. The corner no longer mirrors, and that's only said after saving. This belongs to README.md's open question, as does 2.
4. **Should a removed flitch's spent leaves be remembered?** In an empty job, add walnut flitches W-1 and W-2, of three leaves each, and cut a wall of three panels from W-1. Damage to A2 moves the wall to W-2, and spends all of W-1. Remove W-1, which asks nothing, and add it again. Its leaves are spares, and can go back on the cut list.
5. **Should taking a panel off a drawing need an approval?** Measure Elevator hall at 3018, and redraw it as `4 x 750`. B1 to B4 stay approved, and can be confirmed and cut, though what was approved was a wall of five.

Two more gaps are as README.md gives them. Relabeling W-214 as cherry leaves Elevator hall cleared for the saw, which the owner has already settled. Two tabs that cut different panels at the same instant lost one cut without a word, but 5 ms apart they kept both.
