# Matched Millwork Board

This is a board for a woodwork shop that makes grain-matched wall panels. A project manager moves each panel's card through Drawn, Approved, Measured, Cut, Finished and Installed. The board keeps the veneer in order along each wall and around its corners, holds cutting until the drawing and the site agree, and works out what a damaged panel will cost.

It runs in the browser with no server, and keeps your job in that browser.

## The shop's words

- A **leaf** is a thin slice of a log. Each panel is covered with one.
- A **flitch** is the stack of leaves from one log, numbered in the order that they were sliced. Its species and slicing make it a certain **veneer**, such as plain sliced walnut. The grain drifts from leaf to leaf, so each flitch has a **skip**, which is how many leaves may be missing between two neighboring panels.
- A **set** is a chain of walls that have to match, each joined by its right end to the next one's left. A wall that isn't joined is a set by itself.
- A **run** is the leaves that are laid along a set, from left to right.
- A **spare** is a sound leaf that no panel has. A run can hold some back between its leaves, in case of damage.
- In a **book match**, every other leaf is turned over, so that neighbors mirror each other like facing pages. In a **slip match**, none is. A panel's **face** is the side that's up, which is "As sliced" or "Turned over".
- A damaged panel is **scrapped**, and its leaf is written off. A **repair** finds leaves for the panels that have lost theirs or never had any. A cut panel that has to be made again is a **remake**.
- A wall's drawing gives its panels' widths and height, its match, the **reveal** or gap between panels, and the **tolerance** by which the total may differ from the measured wall.

## Try it

The board is written in Stet, and serving it needs Node 22.15 or later. Run this in the project's folder, and open http://127.0.0.1:8080.

    stet run --watch

A first visit opens a sample lobby, whose Elevator hall was drawn 18 mm too wide. These steps get it to the saw.

1. Pick Elevator hall to open its sheet, and press "Redraw evenly". Its widths become 747, 747, 746, 746 and 746.
2. Press "Approve 5 drawings", and then "Confirm 5 sizes".
3. Under Schedule, press "Download cut list".

That gives you `cut-list.csv`, with every panel that may be cut now.

    Panel,Wall,Width (mm),Height (mm),Flitch,Leaf,Face
    B1,Elevator hall,747,2400,W-214,16,As sliced
    B2,Elevator hall,747,2400,W-214,17,Turned over
    B3,Elevator hall,746,2400,W-214,18,As sliced
    B4,Elevator hall,746,2400,W-214,19,Turned over
    B5,Elevator hall,746,2400,W-214,20,As sliced
    C5,Lounge,600,2100,O-88,6,As sliced
    C6,Lounge,600,2100,O-88,7,As sliced
    C7,Lounge,600,2100,O-88,8,As sliced

The other walls have something to try too. On Reception, pick A4 and report damage, and a spare will do. Pick A6, and two neighbors go with it. Nothing changes until you go ahead. Drag Lounge's last cards to Cut, and its set can be finished. Mail alcove still needs an approval, a measurement and a run, or you can join Lounge to it and complete the run around the corner.

The Veneer tab shows each flitch. The Job menu starts a job of your own, saves or opens a file, and brings back the sample.

## Limits

- Sizes are whole millimeters, up to 100,000, and a reveal or a tolerance is at most 100. A wall has up to 40 panels. A flitch has up to 300 leaves, and a skip of up to 9.
- A leaf is assumed to be large enough for its panel. Its grain is invented from its number, and isn't a picture of your veneer.
- Download the cut list just before cutting. The page warns that a list will be out of date when it turns over a panel in Measured. It doesn't when a panel's size, leaf or stage changes, or when Undo or Redo turns it.
- Undo keeps 100 steps. A reload or a change in another tab clears it, and then even a cut that was entered by mistake can't be taken back.
- No spare is held back after a set's last panel, whatever spacing you ask for.
- A log is known only by its name. Names that only look alike, such as `W-214` and `W 214`, count as two logs. A log that's removed and entered again counts as a new one, with all its leaves spare.
- A veneer is known only by its flitch's label, so nothing can tell a true correction of that label from a false one.
- An approval doesn't cover how many panels a wall has, or their faces. A wall that's turned over by a change on its left keeps its approvals.
- A browser holds one job, and doesn't lock its storage. If two tabs save within a few milliseconds, one change may be lost.
- Stet's pages are experimental, and this one has only been tried in Chromium.

## The rules

Each item here that begins in bold is proved. [The next section](#whats-proved-and-whats-only-tested) says how far that goes, and how the others are checked.

### Stages

- **No panel is cut early.** A panel moves forward one stage at a time. It's cut only while no panel of its wall is in Drawn, the wall is measured, the panels and reveals add up to that width within the tolerance, and every panel of its set has a leaf.
- Each wall has its own measurement, approvals and veneer, so another wall that's unapproved or unmeasured doesn't hold it. A size can be confirmed while a neighbor is in Drawn.
- A card says "Wall not approved" if all that holds it is another panel in Drawn. Panels that are already cut stay as they are.
- **A set is finished together.** Either all the panels on all its walls have been through finishing, or none has.
- A set can enter finishing once it's all cut. For one remake, the rest of a finished set returns to Cut, even if it's installed, and keeps its leaves.
- A card can go back among Drawn, Approved and Measured, or from Installed to Finished. Cutting and finishing can't be taken back that way.

### Drawings and measurements

- **An approval is for one size and layout.** An uncut panel goes back to Drawn if its width changes, or its wall's height, reveal, tolerance or match. If the reveal or tolerance changes after a panel is cut, its remake needs a new approval.
- Panels are added and removed at the right end. A cut panel can't be resized, rematched or removed, and a finished set can't gain a panel. A redraw is also refused if it would leave a corner's leaves too far apart.
- A wall can't be removed while it's joined or has a cut panel.
- A new measurement is always recorded. If it disagrees with the drawing, panels in Measured go back to Approved. A wall that no longer fits is flagged, and may still be finished and installed.
- **A drawing that's offered to fit a wall fills its measured width exactly.** It leaves the cut panels alone, and the middle ones too if only the ends are redrawn.
- "Redraw evenly" shares the difference among the uncut panels, and leaves alone any that its share would use up. "Redraw the ends" isn't offered if it would use one up. If neither is offered on a wall with uncut panels, the page advises editing the drawing.

### Leaves and flitches

- **Each leaf is used once.** A panel's leaf is one that its flitch has, counting from 1, and no two panels share one. A leaf that's been cut stays on its panel until it's written off, and is never on a panel again.
- **Leaves keep their order.** Along a set, corners included, they come from one flitch and rise from left to right, and no two neighbors are further apart than its skip allows.
- **No leaf is written off without cause.** It was discarded, or reported damaged, or on a cut panel that lost it. Only a spare can be discarded, and assigning or releasing a run writes off none.
- **No approval survives a move to another veneer.** All of that wall's panels go back to Drawn. A wall that loses all its leaves, by any means, remembers the veneer that it then had.
- The page warns before a run or a repair changes a wall's veneer, and only that wall goes back. Another log of the same veneer keeps the approvals, and so does a wall's first run.
- **No change gives two flitches one name,** even in different capitals.
- A flitch's name can be corrected. So can its species and slicing, which changes the label and not the wood, so approvals stand. A wall that has already given up those leaves remembers the old label.
- A flitch can't be removed, shortened or given a smaller skip if that would break a run, at a corner or anywhere else.

### Sets and corners

- **A set is a chain.** Each end of a wall meets one other at most, and there's no ring.
- A join is also refused if either set has been finished, or if their leaves together wouldn't keep their order and skip. Panels without leaves are no obstacle, and nor are another set's leaves that lie between.
- A corner can be parted at any stage, after a question. Joining and parting move no leaf or card, and each is one step of Undo.
- The list of walls keeps a set's walls together, from left to right, in the place of the leftmost. Cards, the schedule and the cut list go by the walls' letters.

### Runs, spares and repairs

- A run is assigned or released for a whole set, and only while none of it is cut. The count for holding back spares goes on around corners.
- A run steps over flawed leaves, also when it holds back a spare. None is offered that lies among another set's leaves.
- A spare is near enough to replace a panel if it keeps the order and the skip, so one from past the end of a run can't go in its middle. Beside a gap, it's near enough if the run could go on from it to the set's next leaf.
- A repair plans over the whole set, and remakes as few cut panels as it can. After that it prefers the same log, then the fewest uncut panels changing leaves, then the fewest skipped leaves. It may move the whole set to another flitch of the same veneer.
- A repair never takes another set's leaves, but may take a spare from between them. The page first names each such spare, and that set's walls.
- Before a run or a repair, the page also names every panel of another set that will no longer have a spare near enough, wherever that spare lies. The same runs and repairs are offered regardless.
- **A run or a repair that's accepted lays the leaves of its plan.** A repair's plan has a leaf for every panel of the set, and releasing a run leaves none.
- **A repair scraps just the panels that its plan names,** besides the damaged one, if it's made on the job that it was planned for.
- A remake restarts at Measured, or at Approved if the wall no longer fits, or at Drawn if it needs a new approval.
- The preview of a run or a repair shows the whole set. A repair's opens on the damaged panel, or else on the first gap.

### Book matches

- **A book match mirrors.** Along a book-matched wall, neighbors have opposite faces. So do the two panels at a corner of two such walls, if nothing on the right one is cut. A slip match is never turned over, and an uncut wall starts as sliced after one, or at the start of its set.
- The turns go by panels, so a skipped leaf makes no difference, and a panel without a leaf still takes its turn.
- **A cut panel is never turned over.** It keeps the face that it had just before it was cut, for as long as it stays cut.
- That outranks mirroring. While a wall has a cut panel, all its panels and remakes keep their faces, whatever changes on its left, and the walls on its right go on from it. Once it has none left, it mirrors again.
- If a cut wall leaves a corner unmirrored, each wall's sheet in that set names the corner, and so does the form before a join. Nothing is held for it.
- **Only five kinds of change can turn a panel over:** saving a drawing, a join, a parting, a repair and a scrapping.
- Before any of those, the page names each panel that will be turned over while it stays in Measured and has a leaf both before and after. It also names each corner of two book-matched walls that will stop mirroring, but not one that's being parted or where a wall is becoming a slip match. The change is still accepted. If a damage report's two buttons would differ, it says which does what.
- Every picture of a panel shows its face, as do the schedule and the cut list, though the schedule has none for a panel without a leaf. A wall whose first panel is turned over says "Book match, starts turned over". The leaves in a flitch's stack are always drawn as sliced.

### Lists

- **The panels that are cleared for the saw are just those that may be cut now.**
- The cut list has those panels. A panel's mark, such as E1, is written as it is, but a wall's or flitch's name gets a ' before it if a spreadsheet would change it as a number, like 007 or 3-14, or run it as a formula. So does a name that's just a whole number and an English month, in either order and any capitals. The month may be whole, its first three letters or "Sept", with a space, a hyphen, a slash or nothing between them. Other names that may be taken for dates, such as "3 May 2027" or "Okt-14", get none.
- Where a repair, a sheet's note on spares, or a warning of turned panels or lost spares names more than 12 panels, it gives stretches, such as C1 to C40.

### Saving and Undo

- The job is saved after every change, joins included, and outlasts a crash of the browser. A change that's refused saves nothing.
- A saved job is checked each time it's read, and refused if its leaves, joins or stages break a rule. If the stored job can't be read, the page says so and opens the sample. It warns that the next change replaces that job, and offers it as a file, exactly as it was stored. Once that's mended, it opens like any job's file.
- Jobs from earlier builds still open. One from before joins has none. In one from before walls remembered their veneer, a wall without leaves counts as never having had any. A wall that was cut before book matches ran around corners starts as sliced, as it was cut.
- Undo asks first, by button or keyboard, if the step that it takes back cut any panels, and names them. It doesn't ask about other steps, such as opening a job that has cut panels, and Redo never asks.

### Several tabs

- The tabs of one browser share the job. A press in a tab that has fallen behind only brings it up to date.
- A form or a question that was left open saves nothing, and says why, if another tab has opened a job since. That goes for a job that looks just the same, and for an Undo or Redo of opening one, but not for renaming the job. A width that's been typed on a sheet, and not recorded, is then cleared.
- Nor does a form save over another tab's work. A run, a release, a repair, a scrapping and "Remove wall" are refused after any change to a wall or corner of their set, and go through after a change to another set. A damage report closes if its panel's leaf has changed.
- Saving a drawing is refused if another tab has changed that drawing, or a panel that it would remove or send back. Removing a flitch is refused after a change to it or its leaves, parting a corner if its question is no longer right, and replacing the job after any change at all.

## What's proved, and what's only tested

    stet prove    # proves the claims
    stet test     # runs the tests, some of them in Chromium

The bold rules about cutting, finishing, approvals, using leaves once and in order, flitches' names, chains, mirroring and cut panels' faces hold for every job and through every change, including any kind that's added later. So do two more. A change alters the walls of one set at most, or else joins or parts one corner and moves no leaf or card. And a new wall never gets a removed wall's letter, nor is a new flitch taken for a removed one.

The other bold rules are proved of the changes that there are today, and so are these.

- A single step, such as moving a card, measuring, redrawing, joining or laying leaves, does what was asked and no more. [effects.stet](site/src/rules/effects.stet) says what becomes of every panel. Runs and repairs are built from such steps.
- A single step is accepted unless one of the rules above forbids it, and one that's refused changes nothing.
- Moving several of a wall's panels, if it's accepted, moves them all. It moves no others unless they're going to Finished.
- The panels that are found to turn over are just those that do, among those that have a leaf and are in Measured both before and after. So none is missed that's cleared for the saw and stays so. The corners that are found not to mirror, or to stop mirroring, are exactly right too.
- Another job only opens, and a corner is only parted, after a yes.
- The page looks for another tab's newer job before it saves, and a form only saves after a check of what it was opened on.

Undo, Redo and opening another job replace the whole job, so the rules about changes don't cover them. Nor can they cover the changes that led to a saved file. Every other save is proved to keep those rules, assuming that Stet's experimental pages behave as Stet says.

The rest is only tested. These are the parts that matter most.

- A repair is the cheapest, and is found whenever there is one. The order in which costs rank is proved, but the search is only compared with trying every run, on 1,000 generated jobs with three flitches and a set of up to six panels. Each is tried as one wall and as several.
- Tests on generated jobs also check which runs are offered and which leaves they take or hold back, which panels a spare covers, what other sets lose, and what the stock says of each leaf. They check that an offered run or repair is then accepted. That it sends no card back without cause is only tested too.
- A drawing to fit is offered whenever some of the uncut panels can share the difference, and as many share it as can.
- Each form shows its warnings, and names the right walls. On generated jobs, a warning about faces is compared with what the press then did.
- The pictures, the schedule and the cut list agree on each panel's face, and walls that an earlier build cut keep theirs.
- The page notices another tab's newer job, and each form checks the right part of it.
- Each control does what its label says, and each refusal gives the right reason. A wall's next step, writing the cut list, storing the job, Undo and its question, and all that the page shows are only tested as well.

## The code

Everything is in site/src, with each file's tests beside it.

- rules/ has the rules and their claims, with no page in them. Start at [job.stet](site/src/rules/job.stet), which lists what every change keeps and leads to the changes themselves. rules/proofs/ has the lemmas that they need.
- [shop.stet](site/src/shop.stet) changes the job and saves it, and screen.stet has what's open. [app.stet](site/src/app.stet) has the claims about the page.
- views/ draws the page. A new form can preview its change with [trial.stet](site/src/rules/trial.stet), and has to follow the steps in [other_tab.stet](site/src/other_tab.stet). The page tests share driving.tests, reading.tests and jobs.tests there.

The page uses Stet's look, sortable, data_table, undo, uploads, icons, dialog, toasts, tabs, menus, tooltips and shortcuts. It leaves three parts that might fit. A set only grows sideways, and scrolls with its panels still large enough to press, so it has no need of zoomable. The board is read by scrolling the page, which panes wouldn't suit. And a select already lists just the flitches and runs that can be chosen, so there's no combobox.
