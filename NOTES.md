# Notes

## Rules that must always hold
They hold for every end and route of every kind of piece.
1. Two ends join only when their position, heading and height agree within the slack that I chose. Two open ends that agree do join.
2. Neither a suggested run nor anything else that I do uses more pieces than remain in my box.
3. A suggested run really closes the gap between the two ends that I picked, and a train can drive it from end to end. It never turns at a plain crossing, or doubles back within a slip or a switch.
4. A search ends within a few seconds, and if it finds nothing, it tells me only what's true.
5. Tracks that cross without enough headroom are always marked.
6. Track has the width that I chose, both for headroom and for the table's edge.
7. My plan is never lost without my being told, even during a search. If I changed it, then when the program ends, either the file holds that plan or it has been printed and I've been told why. The one accepted limit is that a plan which is printed after its terminal has closed goes unseen.
8. Somebody else's change to the file is only overwritten when I press W.
9. Moving a run moves all of it and nothing else, and doesn't pull it apart.
10. A mirrored run is the true mirror image of the one that I was holding, and other track stays where it was. Pressing v twice in a row gives me back the run that I had.
11. Undo and redo go through my plans in order, one at a time, however I mix them.
12. The parts list counts exactly the pieces that are on the table.
13. A key that's refused changes nothing but the message. The one exception is a refused Enter in a form, which also moves the cursor to the field that's wrong.

## Other rules
These add to SPEC.md and README.md.

### Parts
- A crossing's two straight routes cross at their middles. A double slip is a crossing of two equal lengths with two curves as well. Each is one arc from an end of one straight to the far end of the other, tangent to both, and the slip is refused if their radius would exceed 10 m.
- Both routes of a curved switch start at the points, and turn to its hand by up to 90°. An outer radius below the inner one is refused, and so is an equal one with no lead.
- A crossing, a slip and a curved switch are level, and each is one piece, for the box, the parts list and moving.
- A ramp's length is measured as seen from above. A curved ramp's hand is the way that it turns going up.
- Lengths, radii, rises, the track's width and the headroom are 1 mm to 10 m, and a lead is 0 to 10 m. A curve is at most 180°, a table's side 10 mm to 100 m, a count at most 9,999, and the slack at most 50 mm and 45°. Track stays within a kilometer of the table.
- A form that's refused says what's wrong and stays open, and every form fits 80 by 24.
- A part that's on the table can't change shape or be deleted, and its count can't go below the number laid.

### Laying
- Joints aren't stored, so changing the slack can open or close them. A piece's ends join the open ends that agree among those laid before it, the nearest pair first. Distances are compared to the nearest micrometer, and the earliest end wins a tie.
- Flipping offers a crossing by its first or second route, a slip with its other straight crossing to the left or the right, and a curved switch by its points, inner leg or outer leg.
- When a piece is snapped on, the cursor goes straight across a crossing or a slip. On a curved switch it goes from the points to the inner leg's end, and from either leg to the points. A piece that's started with n is put down like any run, so the cursor goes to its last open end.

### Marks
- A piece is still laid if it lacks headroom, hangs over the table's edge or sinks below its top, and it's marked. The edge goes by the true curve. Of two pieces that lack headroom, only the later is counted.
- Headroom is measured from one track's level to the other's, so it has to include the bridge's deck. Tracks need it wherever they're closer than the track's width, even side by side. A piece's own routes never mark each other.
- Two pieces that are joined may overlap within the slack of that joint, on the routes that lead to it, so two that are shorter than the slack may lie across each other unmarked. Ends that agree but aren't joined may not overlap.
- A ramp is judged in lengths of up to 20 mm, each from its lowest point to its highest. So it may be marked if it clears by less than it rises in one of those.

### Moving and mirroring
- A run that's carried joins nothing until it's put down, and quitting before then leaves it where it was.
- A run that's held by a joint is held by one of its open ends once Tab snaps it on.
- The line that v mirrors in runs along the way that the held end faces. That end is still held, and a run that's snapped on stays snapped on. The run then turns around the mirror image of its middle, and putting it down leaves the cursor on the mirror image of the end that it would have gone to.
- A piece that's its own mirror image keeps its part. Any other is swapped for a part with the same measurements and the other hand, or for a crossing, one with the same hand and its lengths the other way round. The run's own pieces count as spare, so a left and a right switch can change places. If there are too few, the screen names the piece that's short.

### Searching
- A search tries every route of each spare piece, in both directions, so a switch may stand in for a straight or a curve. It snaps its runs exactly onto the first end, so that only their last joint uses the slack, and tries the second end only if none fits.
- It gives up on each end after about a second's work, or at README.md's time limit, and suggests what it has. A signal stops it at once, and keys that were typed ahead are dropped.
- There are at most nine suggestions. Those with no marked piece come first, then shorter ones, then those with fewer switches, which include crossings, slips and curved switches. Of runs with the same parts, only one is suggested: the one with the fewest marked pieces, and then with the fewest ends of its crossings and slips left open.
- A search says what length it finished. If it finds nothing, that's the length from both ends, and it never says that no run exists. If the length is under 12 and more pieces than that are spare, it says that longer runs weren't tried, and to lay a few and search again. Otherwise it advises more pieces or more slack. If a crossing or a slip is spare, it adds that it passes through each piece once.

### The file
- A file that isn't a valid plan is refused and left alone. Undo doesn't last from one run of the program to the next.
- A change is saved within a quarter of a second, or after a search that starts in that time, and on leaving. If a save fails, the screen says so and it's tried again.
- Leaving by q, Ctrl-C or a signal makes README.md's check if the plan has changed at all since it was opened. A change counts even if it was undone, and so does applying a form or putting a run down that leaves the plan as it was. The file passes if it has the bytes that this copy last saved. If the plan has to be printed, the exit code is 1, though after a signal the program still exits by that signal.

### The page
- A page replaces an earlier one of the same name.
- A piece's number is at its middle, or else at the nearest place that no higher track covers. A piece with no such place, such as one in a helix's lower turn, has no number.
- Each joint and open end that isn't on the tabletop has its height. Heights share a box if they're above one another to within about half the track's width, and the highest is first. No height is printed over another, a number or an X. A single one that would be, or whose place is too close to another to tell apart, gets a box and a line too. One that's listed below the drawing is given by its position.
