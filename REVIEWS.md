# Reviews

## 2027-01-07, at 917e4e9
Two small bugs were found. Nothing that was tried caused a panic, left a low crossing unmarked or used more pieces than the box has.

### What was tried
All of it was on the built program, in a terminal.
- 400 plans of every kind of piece, made by random keys. Their open ends matched a separate model's, and their counts of marked pieces were within its bounds. About 300 were mirrored, and each was a true image. Pressing v twice never changed a plan.
- 200 sessions of 300 random keys, half of them with extreme pieces and settings, at three screen sizes.
- 100 gaps of up to four pieces, with just those pieces in the box. The search closed them all. The plans in test/large.py took 2 s at most.
- Files that were empty, cut short, doubled or another program's JSON, or that listed a part twice. Links, odd names, a missing folder, a pipe, two copies on one file, a held key and closing the terminal.
- Odd numbers and names in the forms, and the gaps that README.md and NOTES.md name.

### Bugs
**1. A Tab that's refused still changes the end that you hold, so v then mirrors in another line.**
- Input: the ticket's bend, alone on the table, with the cursor at (1028, 860). Press `[` and `m`, and the screen says "Held at (979.77, 680)". Press Tab, and it says "No other track has an open end." Then press v and Enter.
- Right answer: the same as without the Tab, so the run is mirrored at (979.77, 680), and its last curve ends at (1111.54, 811.77). The ticket says that a step that can't be made leaves the run as it was.
- What it did: the Tab moved the hold to (500, 500), which only the arrow on the map shows. The run was mirrored there, and its last curve ends at (1028, 140).

**2. The page can draw a bridge underneath the track that it crosses over.** It takes a single ramp that rises more than twice the headroom.
- Input: on a table 4000 wide, a ramp of 3000 that rises 140, from (200, 600) at 0°. A straight of 400 starts at (260, 400), at 90° and a height of 65, so it clears the ramp's foot by 62. Press p.
- Right answer: the straight covers the ramp where they cross, as other bridges do, since that's how the drawing shows which track is on top.
- What it did: the page draws the ramp after the straight, and so over it. The heights beside the ends are right.

### For the owner to decide
1. **Should a search also try from the second end?** "No run of up to 12 pieces from the box closes this gap" can be untrue. Take two ends, (500, 500) facing 0.8° and (1172, 500) facing 180°, and four spare straights of 168. From the first end, g gives that message, and suggests more pieces or more slack. From the second, it finds the four straights, and they close the gap. NOTES.md says that a run is snapped onto the first end, but the screen doesn't, so a modeler could buy track that he doesn't need.
2. **Should mirroring prefer a part like the one that it replaces?** This is the open question in NOTES.md. With manual and electric switches of both hands, listed in that order, m, v and Enter turn an electric left into a manual right. Doing it again gives a manual left, so the layout is back as it was, with a different parts list and no warning.
3. **May tracks be exactly their width apart?** With a width of 37, straights at y = 500 and y = 537 are marked for headroom. NOTES.md asks for headroom where tracks are *closer* than the width. This matters for roadbed that's made to lie edge to edge.
4. **Is an angle to three places enough?** A curve of 2.8125°, which is a 32nd of a right angle, is refused with "Angle: enter 0.001 to 180 °", and a length of 9.015625in with "Length: enter 1 to 10000 mm". Both are in range, and nothing says that they have too many places.

These limits are already in NOTES.md, and behave as it says:
- If another copy has changed the file and the terminal is then closed, the changes that weren't saved are lost unseen.
- A helix that climbs exactly the headroom is marked.
- Two 5 mm straights close into a loop with 10 mm of slack.
- The search misses a loop that comes back over its own crossing, and says that it passes through each piece once.

## 2027-01-07, at 00eac18
A second review of the same code, which looked where the first didn't. Three more bugs were found. The first review's two are still open.

### What was tried
All of it was on the built program, in a terminal.
- 200 gaps with a known run of 5 to 12 pieces of every kind, and just those pieces in the box. Some were at the limits of the slack. The search closed 196, and for the rest it said rightly that it had stopped at 10 pieces.
- Searches in which every run is marked, with other track nearby.
- 60 sessions of random keys, forms, clicks and searches. Typing ahead gave the same plan as typing slowly, and undoing everything gave back the first plan. Both printed parts lists, and the numbers on the page, matched the file.
- Saving while a form, a move or a search's result is open. Signals, Ctrl-Z under a shell, and W while a form or the help is open.
- Resizing each mode, from 0 by 0 to 900 by 300. Pasted control characters, numbers with commas or fractions, and file names that are hidden, very long or not UTF-8.
- Track that ends on the table's edge, and the page for a helix.

### Bugs
**1. A search can freeze the program for half a minute or more, and a SIGTERM in that time loses an unsaved plan.** It takes long curves around the gap, and a gap in which every run is marked.
- Input: a garden layout of 7 pieces, on a table of 8000 by 5000, with the other settings at their defaults.
  - Four left curves of 180°, with radii of 3000, 3200, 3400 and 3600. Each starts at (4000 + its radius, 500), heading 90°.
  - A straight of 2700 from (4000, 500), heading 90°, and straights of 300 from (2200, 1700) and (5500, 1700), heading 0°.
  - Spare: 20 straights each of 150, 300 and 600, 24 curves of R600 30°, and 16 of R1200 22.5°.
  - Search from (2500, 1700) to (5500, 1700).
- Right answer: NOTES.md says that a search gives up after about a second, and the screen says "A search may take a second". With the same half circles made of 30° pieces, it takes 0.3 s.
- What it did: it took 29 s, and Ctrl-C had no effect until it was over. With 90° pieces it took 15 s. Similar plans took 11 s with H0 track and radii of 900 to 1080, and 84 s with radii near 10 m.
- The lost plan: open that file, add a space to it from outside, and add a part, so that the screen says "Not saved". Start the search, and send SIGTERM. By rule 7 the plan has to be printed, and with the 30° pieces it is. Here the program ended after 5 s with "stopped: the grace period after a signal ran out". The new part was neither in the file nor printed.

**2. Track that ends exactly on the table's edge can be marked as off the table.** That's where the track on a module ends.
- Input: an empty table with the default settings. Lay three left curves of R360 30°, and then three straights of 230.
- Right answer: nothing is marked. The last straight ends square on the edge, since 150 + 360 + 690 = 1200, and NOTES.md only marks track that hangs over. The same quarter circle made of 15°, 22.5°, 45° or 90° curves isn't marked.
- What it did: the screen says "Open end at (1560, 1200), height 0, facing 90°" and "! 1 piece off the table". The page and `--print` have the warning too. Three curves of R600 30° and three straights of 150 do the same, and so do three curves of R1050 30° alone.

**3. On the page, a helix's heights are printed on top of each other, and a piece can show another part's number.** I saw both in the page's SVG, and had no browser to open it in.
- Input: on an empty table, lay 24 left curved ramps of R360 30° that rise 7, and press p.
- Right answer: the heights can be read. README.md says that the page has them, and it's the only printout that does.
- What it did: each of the 12 places has two heights at exactly the same spot, such as +7 and +91 at (1349.25, 251.49).
- For the numbers, start with n at a height of 180, and lay 12 of those ramps going down, and then 12 that rise 8, also going down. The top turn is the one that's seen, and it's part 1. Each of its numbers is covered by the white patch of the piece below, so it reads 2.

### For the owner to decide
1. **Should Ctrl-Z save first?** Press x, and then Ctrl-Z within a quarter of a second. The file keeps the old plan for as long as the program is suspended, so a `--print` or a copy that's made then lacks the change. It was saved after `fg`, `kill` and closing the terminal.
2. **Should a search with a small box go on for its whole second?** In four of the 200 gaps, the box had just the 11 or 12 pieces that close the gap. The search stopped at 10 pieces after about a tenth of a second, and said "More pieces or more slack may help". NOTES.md gives a large box as the reason for stopping early.
