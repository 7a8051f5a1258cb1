# Reviews

## 2027-01-08, of 9acfed8

I read the rules and the views, and drove the built page in Chromium. I tried double clicks, a held Enter, refused drags, two tabs, a killed browser, odd names and measurements, a phone's width, and twelve job files that each break a rule. In 7,200 random presses, checked against a separate model of leaves, faces, cutting and finishing, no rule broke. With 600 panels and ten flitches of 300 leaves, or one set of 160 panels, the slowest press took 3 s.

Each case starts from the sample, unless it says otherwise. S is "As sliced" and T is "Turned over".

### Bugs, worst first

**1. The run form saves over another tab's run.**

- Input: in tab 1, open Mail alcove and press "Assign leaves…". It offers 12 to 15. In tab 2, give Mail alcove leaves 21 to 24, approve it, measure it at 2618, confirm it and download the cut list. Back in tab 1, press Assign.
- Right answer: nothing is saved, and the page says why, as the other forms do. README.md says that "a form won't save over what another tab has changed since it was opened".
- What it did: D1 to D4 moved to leaves 12 to 15, still cleared for the saw, with no message in either tab. Leaves 21 to 24, which the downloaded list says to cut, are spares again. "Change leaves…" does it too: left open on Elevator hall, it put back 16 to 20 over the other tab's 22 to 26.

**2. The cut list doesn't protect a name that reads as a date by its month.**

- Input: rename flitch O-88 to `Mar-12`, `OCT-14`, `12-Mar` or `MAR12`, and download the cut list.
- Right answer: `'Mar-12`, and so on. README.md says that "a name that a spreadsheet would take for a number or a date has a ' before it", and the flitch's name is how the saw finds the log.
- What it did: it wrote `C5,Lounge,600,2100,Mar-12,6,As sliced`, and likewise for the others, and for a wall named `May 3`. `3-14` does get its '. I had no spreadsheet to open it in, but `stet doc csv.Writer.for_people` says that MAR12 is read as a date.

**3. Wall E's marks are wrong on the cut list.** This one is small, and the last session noticed it too.

- Input: add a wall, approve it, measure it at 2418, confirm it, assign it leaves and download the cut list.
- Right answer: E1 to E4, as on the cards. E1 is neither a number nor a date.
- What it did: it wrote `'E1` to `'E4`, while the other walls' marks have no '. Any job's fifth wall gets this, and by the same page of `stet doc`, Excel shows the '.

### For the owner to decide

I saw each of these. None breaks a rule as it's written.

1. **Should the page warn before it turns over panels that are cleared for the saw?** Join B to D, complete the run, and take D to Measured at 2618. The cut list has D as T S T S. Redraw B as `4 x 934`. The form speaks only of B, but D is now S T S T and still cleared. If the shop cuts from the first list and presses Cut, the board records every face of D backward, and its remakes will be cut the wrong way.
2. **Should a remake keep its face when it's the wall's last cut panel?** In an empty job, join book-matched walls of 3, 1 and 2 panels on leaves 1 to 3, 5, and 7 to 8, with a skip of 2. Cut them all, and part A from B. B1 is T, and mirrors C1. Report damage to B1. The dialog says "A spare leaf will do", with no warning, but the remake is listed as S and no longer mirrors C1. Only then does the sheet flag the corner, though cutting B1 as T again would cost nothing.
3. **Should a redraw say beforehand that it spoils a corner?** Do as in 1, but cut D before redrawing B. The corner no longer mirrors, and that's only said after saving. This belongs to README.md's open question, as does 2.
4. **Should a removed flitch's spent leaves be remembered?** In an empty job, add walnut flitches W-1 and W-2, of three leaves each, and cut a wall of three panels from W-1. Damage to A2 moves the wall to W-2, and spends all of W-1. Remove W-1, which asks nothing, and add it again. Its leaves are spares, and can go back on the cut list.
5. **Should taking a panel off a drawing need an approval?** Measure Elevator hall at 3018, and redraw it as `4 x 750`. B1 to B4 stay approved, and can be confirmed and cut, though what was approved was a wall of five.

Two more gaps are as README.md gives them. Relabeling W-214 as cherry leaves Elevator hall cleared for the saw, which the owner has already settled. Two tabs that cut different panels at the same instant lost one cut without a word, but 5 ms apart they kept both.

## 2027-01-08, a second review, of f809e84

The code is the same as in the review above, so its bugs stand, and I looked elsewhere. I read the rules and the views, and drove the built page in Chromium. These held up:

- Stored jobs and files from four earlier builds, and files with a byte-order mark, cut short, or with a wall twice.
- Full and blocked storage, an unreadable job, a frozen tab, and a cut list from a tab that's brought back by Back.
- Dragging by keyboard, double taps, Undo's keys under a dialog, and the schedule's sorting and filters.
- Repairs on 65 random jobs with several sets, each of which cost just what a separate search found.
- Sets of 100 walls and of 280 panels, and a job of 200 walls. The slowest press took 5 s.

Each case starts from the sample.

### Bugs, worst first

The first two break the same promise as the run form above. README.md says that "a form won't save over what another tab has changed since it was opened", and names only the run form as failing to keep it.

**1. "Remove wall" throws away what another tab has done to that wall.**

- Input: in tab 1, open Mail alcove and press "Edit drawing". In tab 2, measure Mail alcove at 2618, assign it leaves 12 to 15, approve it and confirm it. Back in tab 1, press "Remove wall".
- Right answer: nothing is removed, and the page says why, as it does if the other tab has redrawn the wall.
- What it did: it removed the wall with its site measurement, its run and four panels that were cleared for the saw. Neither tab asked or said anything. Undo in tab 1 brings it back, but tab 2's Undo is cleared.

**2. A damage report that's left open scraps panels of another job.**

- Input: save the sample to a file, and change the job's name in that file to `Other` and Reception's to `Boardroom`. In tab 1, report damage to A6. In tab 2, open that file. Back in tab 1, press "Go ahead".
- Right answer: the dialog closes or refuses, since the damaged panel isn't in this job. It does close if the other job is empty.
- What it did: it stayed open as "Damage to A6", and scrapped Boardroom's A6, A7 and A8. That wall's other five panels went back to Cut, four of them from Installed, with no word that the job had changed. The two jobs had the same leaf on that panel, which is likely wherever both start wall A on leaf 1 of their first flitch.

**3. The page says that no uncut panel can take up a misfit, when some can.** This one is small, and needs a narrow panel.

- Input: redraw Mail alcove as `2 x 900 + 25`, and measure it at 1757, which is 80 mm less than it's drawn.
- Right answer: an offer to redraw, or at least advice to edit the drawing. README.md says that "a drawing to fit is offered when there is one". Nothing is cut, and `2 x 860 + 25` fits exactly when it's typed in.
- What it did: it offered nothing, and said "No uncut panel can take that up. Measure again, change the reveal, or remake a panel." It does the same for `20 + 4 x 900 + 20` at 3550.

### For the owner to decide

I saw each of these. None breaks a rule as it's written.

1. **Should a run warn before it takes the spare at the end of another set, and should a repair say that moving that run would save panels?** Assign Mail alcove the run that's offered first, 12 to 15. A8 loses its spare, with no warning. Damage to A8 then says that A1 to A7, four of them installed, "must go back and be remade too". Mail alcove is still in Drawn, and once it's moved to 21 to 24, "A spare leaf will do". The dialog gives no hint of that.
2. **Should a repair leave another set's spare alone when a free leaf costs the same?** Add a wall of two panels on leaves 1 and 2 of W-214, and a wall of one on leaf 30. Report damage to F1. The only plan takes leaf 7 from the middle of Reception, though 12 to 15 and 21 to 29 are free. It does warn. Afterward, damage to A4 costs all eight of Reception's panels, where it cost one.
3. **Should Undo outlast a reload?** Press Cut on C5 by mistake, and reload. Undo is gone, and C5's menu has only "Report damage…", which writes off a sound leaf. README.md gives Undo as the way to take back such a cut, and doesn't say that a reload clears it.
4. **Should a spare be held back after a set's last panel?** Give Mail alcove 12 to 15, with a spare "After every 4 panels". None is held back, since leaf 16 is B1's, and the form doesn't say so. The sheet then says "No spare is near enough".
5. **Should flitch names that only look alike be refused?** Beside W-214, the page accepts `W 214`, `W–214` with an en dash, and `W-214` with an invisible zero-width space after it. If that's one log entered twice, all its leaves count as spares again.
