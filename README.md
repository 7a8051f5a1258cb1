# Matched Millwork Board

A shop board for grain-matched wall panels. It keeps leaves of veneer in order along each wall and around its corners, holds cutting until the drawing and the site agree, and works out what a damaged panel will cost. It runs in the browser with no server, and keeps its job in that browser.

It's written in Stet, whose pages are experimental. This one has only been tried in Chromium.

    stet run --watch    # serves the page, and needs Node 22.15 or later
    stet test           # runs the tests
    stet prove          # proves the claims

## Using it

It opens on a sample lobby, where each wall has something to try.

- **Reception** is finished. Pick A4 on the wall and report damage, and a spare leaf will do. Pick A6, and two neighbors go with it. Nothing changes until you go ahead.
- **Elevator hall** was drawn 18 mm too wide, so cutting is held. Redraw it to fit, and approve it again.
- **Lounge** is partly cut. Drag its last cards to Cut, and the set can go to finishing.
- **Mail alcove** needs an approval, a measurement and a run of leaves. Or join Lounge's right end to it, and complete the run around the corner.

**Veneer** shows each flitch, the stack of leaves from one log. **Schedule** lists every panel, and has the cut list. **Job** starts a job of your own, or saves or opens a file. The grain is invented from each leaf's number, to show how a figure drifts. It isn't a picture of your veneer.

## What's proved

The claims are in [wall.stet](site/src/rules/wall.stet), [job.stet](site/src/rules/job.stet), [corner.stet](site/src/rules/corner.stet), [book_match.stet](site/src/rules/book_match.stet) and the files beside them. Those about the page are in [app.stet](site/src/app.stet).

These hold for every job and through every change to it, including any kind that's added later.

- **No panel is cut early.** A panel never skips a stage. It's cut only while no panel of its wall is in Drawn, the wall is measured, the panels and reveals add up to that width within the tolerance, and every panel of its set has a leaf.
- **An approval is for one size and layout.** An uncut panel loses it if its width changes, or its wall's height, reveal, tolerance or match. If the reveal or tolerance changes after it's cut, its remake needs a new approval. An approval doesn't cover how many panels the wall has, or which way they face.
- **No approval survives a move to another veneer.** A wall's veneer is the species and slicing of its flitch. If it loses all its leaves, by any means, it remembers the veneer that it then had. When it's given leaves of another, all its panels go back to Drawn.
- **Each leaf is used once.** A panel's leaf is one that its flitch has, counting from 1, and no two panels share one. A leaf that's been cut stays on its panel until it's written off, and is never on a panel again. No change gives two flitches one name, even in different capitals. But a log that's removed and entered again counts as a new one, with all its leaves spare.
- **Leaves keep their order.** Along a set, corners included, leaves come from one flitch and rise from left to right, and no two neighbors skip more than that flitch allows.
- **A book match mirrors.** Along a book-matched wall, neighbors face opposite ways. So do the two panels at a corner of two such walls, if nothing on the right one is cut. A slip match is never turned over, and an uncut wall starts as sliced after one, or at the start of its set.
- **A cut panel is never turned over.** It faces the way that it did just before it was cut, for as long as it stays cut.
- **A set is a chain.** Each end of a wall meets one other at most, and there's no ring.
- **A set is finished together.** Either all the panels on all its walls have been through finishing, or none has.
- **A change alters the walls of one set at most,** or else joins or parts one corner and moves no leaf or card. A new wall never gets a removed wall's letter, and a new flitch is never taken for a removed one.

These hold for the changes that there are today. A single step is one such as moving a card, measuring, redrawing, joining or laying leaves. Runs and repairs are built from such steps.

- **A single step does what was asked and no more.** [effects.stet](site/src/rules/effects.stet) says what becomes of every panel. Another log of the same veneer keeps the approvals, and so does a wall's first run, whatever happens to the other walls of its set. One remake brings a finished set back to Cut on every wall. A change that's refused changes nothing.
- **Nothing else holds the work.** A single step is accepted unless a rule in this README forbids it. So a panel in Measured can be cut once its wall has all its approvals and its set all its leaves, a size can be confirmed while a neighbor is in Drawn, a set that's all cut can be finished, and a corner can be parted at any stage.
- **Moving several panels moves just those,** or their whole set into finishing.
- **A run or a repair lays the leaves of its plan, if it's accepted.** A repair's plan has a leaf for every panel of the set. Releasing a run leaves none on any of its walls.
- **No leaf is written off without cause.** It was discarded, or reported damaged, or on a cut panel that was given another. Assigning or releasing a run writes off none.
- **A repair scraps just the panels that its plan names,** besides the damaged one, if it's made on the job that it was planned for.
- **The panels that are cleared for the saw are those that may be cut now,** and none is left out.
- **A corner is found not to mirror** if its two panels are book-matched and face the same way, and never otherwise.
- **Only five kinds of change can turn a panel over:** saving a drawing, a join, a parting, a repair and a scrapping. Moving cards, measuring, redrawing to fit, assigning or releasing a run, removing a wall and changing a flitch never do.
- **The panels that are found to turn over are just those that do,** among those that have a leaf and are in Measured both before a change and after it. So none is missed that's cleared for the saw and stays so. The corners that are found to be spoiled are just those that then fail to mirror, and didn't before. That the page shows them first is only tested.
- **A drawing that's offered to fit a wall fills its measured width exactly.** It leaves the cut panels alone, and the middle ones too if only the ends are redrawn.

### Where the proofs stop

- A cut list that's been downloaded can still go out of date. The page says so when a panel will be turned over and stay in Measured. It doesn't when its size, leaf or stage changes, or when Undo or Redo turns it. So download the list just before cutting.
- Undo, Redo and opening another job replace the whole job, so the rules about changes don't cover them. That's how Undo can take back a cut that was entered by mistake. Apart from Undo and Redo, it's proved that another job only opens, and a corner is only parted, after a yes.
- Every other save goes through `change` in shop.stet, which is proved to keep the rules. That the job is then stored is only tested, and so is that each control does what its label says. The proof assumes that Stet's experimental pages behave as Stet says.
- It's proved that the page looks for another tab's newer job before it saves. That it notices one is only tested. It's also proved that a dialog only changes or replaces the job after a check of what it was opened on. That each one checks the right things is only tested.
- A veneer is known only by its flitch's label. Nothing can tell a true correction of that label from a false one.
- A saved job is checked each time it's read, and refused if its leaves, joins or stages break a rule. The changes that led to it can't be checked.
- A browser doesn't lock its storage, so if two tabs save within a few milliseconds, one change may be lost.

## What's only tested

- That a repair is the cheapest, and is found whenever there is one. The order in which costs rank is proved, but the search isn't. It's compared with trying every run on 1,000 generated jobs, which have three flitches and a set of up to six panels that may have lost several leaves. Each is tried as one wall and as several.
- Which runs are offered, which leaves a run takes and holds back, which panels a spare covers, what a run or a repair takes from other sets, and what the stock says of each leaf. These are tried on generated jobs too.
- That a run or a repair that's offered is then accepted, and sends no card back without cause.
- That a drawing to fit is offered whenever some of the uncut panels can share the difference evenly, and that as many share it as can.
- That the pictures, the schedule and the cut list agree on each panel's face. They all ask the same proved rule, and the tests read them back against each other.
- That each form shows its warning of panels that turn over and corners that stop mirroring. On generated jobs, what it named is compared with what the press then did.
- That walls which an earlier build cut open facing as they were cut.
- Which reason a refusal gives, and which walls a warning of another veneer names.
- A wall's next step, writing the cleared panels out as a cut list, saving, Undo and its question, tabs, and what the page shows.

## Other rules

- Sizes are whole millimeters. A wall has up to 40 panels, and a flitch up to 300 leaves. A panel takes one leaf, which is assumed to be large enough.
- A matched set is a chain of walls, each joined by its right end to the next one's left, and never a ring. An unjoined wall is a set by itself. The list of walls has a set's together, from left to right, in the place of its leftmost wall. Cards, the schedule and the cut list go by the walls' letters.
- Joining is refused if either end is already joined, either set has a panel in Finished or Installed, or the leaves wouldn't come from one flitch, rise from left to right and stay within its skip. Panels without leaves are no obstacle. Nor are another set's leaves: two walls may be joined around them, if the skip allows.
- A corner can be parted at any stage, after a question. Joining and parting move no leaf or card, and each is one step of Undo. Joins are saved with the job, and an older job has none.
- Leaves belong to the set, and the two panels at a corner are neighbors like any others. A run is assigned or released for the whole set, only while none of it is cut. The count for holding back spares goes on around corners.
- Drawings belong to the wall. Each has its own measurement, approvals and veneer. No panel is cut until every panel of its set has a leaf, but another wall that's unapproved or unmeasured doesn't hold it.
- A book match runs on around corners. Where two book-matched walls are joined, the first panel on the right faces the opposite way from the last on the left, and they alternate from there. It goes by panels, so a skipped leaf makes no difference, and a panel without a leaf still takes its turn.
- A slip match is never turned over. A book match starts as sliced after one, or with nothing joined on its left.
- A cut panel can't be turned over, which outranks the two rules above. While a wall has a cut panel, all its panels and remakes face as they did when the first was cut, whatever is joined, parted or redrawn on its left, and the walls on its right go on from it. Once it has none left, it follows those rules again. A wall that was cut before book matches ran on starts as sliced, as it was cut.
- If a cut wall leaves a corner unmirrored, each sheet of its set names that corner, and so does the dialog before a join. Nothing is held for it.
- A wall that's turned over by a change on its left keeps its approvals.
- Before a redraw, a join, a parting, a repair or a scrapping, the page names the panels that will be turned over while they stay in Measured, and says that a downloaded cut list will be out of date. A panel is named only if it has a leaf both before and after. The change is still accepted.
- It also names each corner of two book-matched walls that will then fail to mirror. A corner that's being parted, or where a wall is becoming a slip match, isn't meant to mirror, and isn't named. If a damage report's two buttons would differ, it says which does what.
- Every picture of a panel shows its face, and the schedule and the cut list have it as "As sliced" or "Turned over". The schedule leaves it empty for a panel without a leaf. A wall whose first panel is turned over says "Book match, starts turned over". The leaves in a flitch's stack are always drawn as sliced.
- A set enters finishing whole, once all its walls are cut.
- A redraw that would leave a corner's leaves too far apart is refused, and a joined wall can't be removed.
- A finished set comes back whole for one remake. The rest of it returns to Cut, on every wall and even if it's installed, to be finished again with the remake. Those panels keep their leaves.
- A spare is "nearby" if it's within its flitch's skip, which is how many leaves may be missing between neighbors. It also has to keep the order, so one from past the end of a run can't go in its middle.
- The run and repair previews show the whole set. A repair opens on the damaged panel, or else on the first gap. Where a repair, a spare's cover or a warning of turned panels or lost spares names more than 12 panels, they're given as stretches, such as C1 to C40.
- A run steps over flawed leaves, also to hold back a spare. None is offered that lies among another set's leaves.
- A repair plans over the whole set, and remakes as few cut panels as it can. After that it prefers the same log, then the fewest uncut panels changing leaves, then the fewest skipped leaves. It may move the whole set to a flitch of the same species and slicing, but never takes another set's leaves.
- A repair may take a spare from between another set's first and last leaves. The page first names each such leaf, and that set's walls.
- Before a run or a repair, the page names every panel of another set that has a spare near enough and no longer will, wherever that spare lies. The same runs and repairs are offered regardless. Beside a gap in a run, a spare is near enough if the run could go on from it to the set's next leaf.
- A remake restarts at Measured, or at Approved if the wall no longer fits, or at Drawn if the reveal or tolerance has changed since it was cut.
- A new measurement is always recorded. If it disagrees, panels in Measured go back to Approved. A wall that no longer fits is flagged, and may still be finished and installed.
- "Redraw evenly" shares a misfit among the uncut panels, and leaves alone any that its share would use up. "Redraw the ends" isn't offered if it would use one up. If neither can be offered on a wall with uncut panels, the page advises editing the drawing.
- Changing a wall's reveal, tolerance or match sends its uncut panels back to Drawn.
- The page warns before a run or a repair changes a wall's veneer, and only that wall goes back to Drawn. In a job from before walls remembered theirs, a wall without leaves counts as never having had any.
- A card says "Wall not approved" if all that holds it is another panel in Drawn. Panels that are already cut stay as they are.
- A card can go back among Drawn, Approved and Measured, or from Installed to Finished. Cutting and finishing can't be taken back that way.
- A flitch can't be removed, shortened or given a smaller skip if that would break a set's run, at a corner or anywhere else. Its name can be corrected, unless another flitch has the new one. Only a spare leaf can be discarded.
- A flitch's species and slicing may always be corrected. That changes the label and not the wood, so approvals stand. It doesn't reach a wall that has given up that flitch's leaves, which remembers the veneer that it then had.
- Panels are added and removed at the right end. A cut panel can't be resized, rematched or removed, and nor can its wall be removed. A finished set can't gain a panel.
- If the step being undone cut any panels, Undo asks first, by button or keyboard, and names them. Other steps, such as opening a job that has cut panels, don't ask, and nor does Redo.
- The job outlasts a crash of the browser. If it can't be read, the page says so and opens the sample. It warns that the next change replaces that job, and offers it as a file, exactly as it was stored. Once that's mended, it opens like any job's file.
- On the cut list, a wall's or flitch's name has a ' before it if a spreadsheet would change it as a number, like 007 or 3-14, or run it as a formula. So does one that's just a whole number and an English month, in either order and any capitals. The month may be whole, its first three letters or "Sept", with a space, a hyphen, a slash or nothing between them. Other names that a spreadsheet may take for dates, such as "3 May 2027" or "Okt-14", get none. A panel's mark never has one.
- Tabs of one browser share the job. A change in one clears Undo in the others. A press in a tab that has fallen behind only brings it up to date.
- A form or a question that was left open saves nothing, and says why, if another tab has opened a job since. That goes for one that looks just the same, and for an Undo or Redo of opening one. Renaming the job isn't opening another. A width that's been typed on a sheet, and not recorded, is cleared.
- Nor does it save over another tab's work. A run, a release, a repair, a scrapping and "Remove wall" are refused after any change to a wall or corner of their set, and go through after a change to another set. A damage report closes if its panel's leaf has changed.
- Saving a drawing is refused if another tab has changed that drawing, or a panel that it would remove or send back. Removing a flitch is refused after a change to it or its leaves, parting a corner if its question is no longer right, and replacing the job after any change at all.

## The code

In site/src, rules/ has the rules, with no page in them, and rules/proofs/ has the lemmas that they need. shop.stet saves the job and changes it, screen.stet has what's open, and views/ draws it.

The page uses Stet's look, sortable, data_table, undo, uploads, icons, dialog, toasts, tabs, menus, tooltips and shortcuts. It leaves three parts that might fit:

- zoomable, since a set only grows sideways, and scrolls with its panels still large enough to press.
- panes, since the board is read by scrolling the page, and not in a share of the window.
- combobox, since a select already lists just the flitches and runs that can be chosen.
