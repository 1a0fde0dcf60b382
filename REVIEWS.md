# Reviews

## 2027-01-07, at 917e4e9
Two small bugs were found. Nothing that was tried caused a panic, left a low crossing unmarked or used more pieces than the box has.

### What was tried
All of it was on the built program, in a terminal.
- 400 plans of every kind of piece, made by random keys. Their open ends matched a separate model's, and their counts of marked pieces were within its bounds. About 300 were mirrored, and each was a true image. Pressing v twice never changed a plan.
- 200 sessions of 300 random keys, half of them with extreme pieces and settings, at three screen sizes.
- 100 gaps of up to four pieces, with just those pieces in the box. The search closed them all. The plans in test/large.py took 2 s at most.
- Files that were empty, cut short, doubled or another program's JSON, or that listed a part twice. Links, odd names, a missing folder, a pipe, two copies on one file, a held key and closing the terminal.
- Odd numbers and names in the forms, and the gaps that README.md and NOTES.md name.

### Bugs
**1. A Tab that's refused still changes the end that you hold, so v then mirrors in another line.**
- Input: the ticket's bend, alone on the table, with the cursor at (1028, 860). Press `[` and `m`, and the screen says "Held at (979.77, 680)". Press Tab, and it says "No other track has an open end." Then press v and Enter.
- Right answer: the same as without the Tab, so the run is mirrored at (979.77, 680), and its last curve ends at (1111.54, 811.77). The ticket says that a step that can't be made leaves the run as it was.
- What it did: the Tab moved the hold to (500, 500), which only the arrow on the map shows. The run was mirrored there, and its last curve ends at (1028, 140).

**2. The page can draw a bridge underneath the track that it crosses over.** It takes a single ramp that rises more than twice the headroom.
- Input: on a table 4000 wide, a ramp of 3000 that rises 140, from (200, 600) at 0°. A straight of 400 starts at (260, 400), at 90° and a height of 65, so it clears the ramp's foot by 62. Press p.
- Right answer: the straight covers the ramp where they cross, as other bridges do, since that's how the drawing shows which track is on top.
- What it did: the page draws the ramp after the straight, and so over it. The heights beside the ends are right.

### For the owner to decide
1. **Should a search also try from the second end?** "No run of up to 12 pieces from the box closes this gap" can be untrue. Take two ends, (500, 500) facing 0.8° and (1172, 500) facing 180°, and four spare straights of 168. From the first end, g gives that message, and suggests more pieces or more slack. From the second, it finds the four straights, and they close the gap. NOTES.md says that a run is snapped onto the first end, but the screen doesn't, so a modeler could buy track that he doesn't need.
2. **Should mirroring prefer a part like the one that it replaces?** This is the open question in NOTES.md. With manual and electric switches of both hands, listed in that order, m, v and Enter turn an electric left into a manual right. Doing it again gives a manual left, so the layout is back as it was, with a different parts list and no warning.
3. **May tracks be exactly their width apart?** With a width of 37, straights at y = 500 and y = 537 are marked for headroom. NOTES.md asks for headroom where tracks are *closer* than the width. This matters for roadbed that's made to lie edge to edge.
4. **Is an angle to three places enough?** A curve of 2.8125°, which is a 32nd of a right angle, is refused with "Angle: enter 0.001 to 180 °", and a length of 9.015625in with "Length: enter 1 to 10000 mm". Both are in range, and nothing says that they have too many places.

These limits are already in NOTES.md, and behave as it says:
- If another copy has changed the file and the terminal is then closed, the changes that weren't saved are lost unseen.
- A helix that climbs exactly the headroom is marked.
- Two 5 mm straights close into a loop with 10 mm of slack.
- The search misses a loop that comes back over its own crossing, and says that it passes through each piece once.
