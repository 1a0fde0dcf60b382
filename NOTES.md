# Notes

## Rules that must always hold
1. Two ends join only when their position, heading and height agree within the slack that I chose. Two open ends that agree do join.
2. Neither a suggested run nor anything else that I do uses more pieces than remain in my box.
3. A suggested run really closes the gap between the two ends that I picked.
4. Tracks that cross without enough headroom are always marked.
5. Moving a run moves all of it and nothing else, and doesn't pull it apart.
6. The parts list counts exactly the pieces that are on the table.
7. My plan is never lost without my being told. If I changed it, then when the program ends, either the file holds that plan or it has been printed and I've been told why. The one accepted limit is that a plan which is printed after its terminal has closed goes unseen.
8. Somebody else's change to the file is only overwritten when I press W.
9. Every kind of piece has the track width that I chose, on all of its routes, both for headroom and for the table's edge.
10. Undo and redo go through my plans in order, one at a time, however I mix them.
11. A train can drive any suggested run from end to end. It never turns at a plain crossing, or doubles back within a slip or a switch.
12. All of these hold for every end and route of a crossing, a double slip and a curved switch.
13. A mirrored run is the true mirror image of the one that I was holding, and other track stays where it was.
14. Pressing v twice in a row gives me back the run that I had.
15. A search ends within a few seconds, and never costs me my plan.
16. A search that finds nothing tells me only what's true.
17. A key that's refused changes nothing but the message. The one exception is a refused Enter in a form, which also moves the cursor to the field that's wrong.

## Other rules
- Joints aren't stored. Changing the slack can open or close them, and a piece's ends join the open ends that agree among those laid before it, the nearest pair first. Distances are compared to the nearest micrometer, and the earliest end wins a tie.
- The slack may exceed the shortest pieces. With 10 mm of slack, two 5 mm straights in a row join into a closed loop, and two pieces that short may lie across each other, joined and unmarked.
- A piece without enough headroom is laid and marked.
- A crossing has two straight routes that cross at their middles, the second turned from the first by up to 90°, to its hand. A train can only go straight across.
- A double slip is a crossing of two equal lengths at up to 45°, with two curves as well. Each is one arc from an end of one straight to the far end of the other, tangent to both. A slip is refused if their radius would exceed 10 m.
- Both routes of a curved switch start at the points, and turn to its hand by up to 90°. The inner is an arc, and the outer runs straight for the lead and then follows its arc. An outer radius below the inner one is refused, and so is an equal one with no lead. A lead is anything from 0 to 10 m.
- Those three are level, and each is one piece, for the box, the parts list and moving. A form that's refused says what's wrong and stays open, and every form fits 80 by 24.
- Flipping offers a crossing by its first or second route, a slip with its other straight crossing to the left or the right, and a curved switch by its points, inner leg or outer leg.
- When a piece is snapped on, the cursor goes straight across a crossing or a slip. On a curved switch it goes from the points to the inner leg's end, and from either leg to the points. A piece that's started with n is put down like any run, so the cursor goes to its last open end.
- A piece's own routes never mark each other. Other track is judged against all of them, and two separate pieces that cross on the level are marked.
- Headroom is measured from one track's level to the other's, so it has to include the bridge's deck.
- Tracks need headroom wherever they're closer than the track's width, even side by side.
- Two pieces that are joined to each other may overlap within the slack of that joint, on the routes that lead to it. Ends that agree but aren't joined may not.
- A ramp is judged in stretches of up to 20 mm, each from its lowest point to its highest. So a ramp that clears by less than it rises in those stretches may be marked, as a helix that climbs exactly the headroom is.
- Of two pieces that lack headroom, the one that was laid later is counted.
- Track that hangs over the table's edge or sinks below its top is laid, and marked. The edge goes by the true curve and the track's width, and up to 0.005 mm over counts as on it.
- A ramp's length is measured as seen from above. A curved ramp's hand is the way that it turns going up.
- A short run is at most 12 pieces. A search gives up on each end after about a second, which with a large box means fewer, and it says what length it finished. On a table that's crowded enough to slow it down, it stops after 3 seconds on each end with what it has.
- A search that finds nothing says so, with the length that it finished from both ends, and never that no run exists. If that's under 12 and more pieces than that are spare, it says that longer runs weren't tried, and to lay a few and search again. Otherwise it advises more pieces or more slack.
- A signal stops a search at once, and keys that were typed ahead are dropped. Ctrl-C is a key, so it waits for the search to end.
- A suggested run is snapped exactly onto the first end, a piece at a time, so only its last joint uses the slack. If none fits that way, those that fit when they're snapped onto the second end are suggested.
- Suggestions with no marked piece come first, then shorter ones, then those with fewer switches. There are at most nine, and no two have the same parts. A switch may stand in for a straight or a curve. Crossings, slips and curved switches count as switches.
- Of runs with the same parts, the one with the fewest marked pieces is suggested, and then the one that leaves the fewest ends of its crossings and slips open.
- A search tries every route of a spare piece, in both directions, and passes through each piece once. So it doesn't find a loop that comes back over its own crossing or slip, and if one of those is spare, it says so on finding nothing.
- A part that's on the table can't change shape or be deleted, and its count can't go below the number laid.
- A run that's carried joins nothing until it's put down, and quitting before then leaves it where it was. It can't be put down where it would break a joint.
- A run that's held by a joint is held by one of its open ends once Tab snaps it on.
- While a run is carried, v mirrors it in the line through the held end, along the way that this end faces. That end stays where it is and is still held, a run that's snapped on stays snapped on, and no height changes. The run then turns around the mirror image of its middle, and putting it down leaves the cursor on the mirror image of the end that it would have gone to.
- A straight, a curve, a straight ramp, a slip, and a crossing that's square or has equal lengths are their own mirror images, and keep their parts. Any other piece is swapped for a part with the same measurements and the other hand, or for a crossing, one with the same hand and its lengths the other way round.
- For those swaps, the run's own pieces count as spare, so a left and a right switch can change places. Each piece takes the first part in the box that fits and has one left. If there's none, nothing is mirrored, and the screen names the piece that's short.
- Lengths, radii, rises, the track's width and the headroom are 1 mm to 10 m. A curve is at most 180°, a table's side 10 mm to 100 m, a count at most 9,999, and the slack at most 50 mm and 45°. Track stays within a kilometer of the table.
- A change is saved within a quarter of a second, or after a search that starts in that time, and on leaving. Undo doesn't last from one run of the program to the next.
- If a save fails, the screen says so and it's tried again. If the last one fails too, the plan is written to standard output and the exit code is 1.
- If the plan has changed at all since it was opened, even by a change that was undone, leaving by q, Ctrl-C or a signal looks at the file. One that holds the bytes which this copy last saved is fine, and one that's gone is saved again. One that holds anything else or can't be read is left alone. Then, or if saving again fails, the plan is written to standard output, the program says why, and the exit code is 1. After a signal it still exits by that signal.
- If the plan was only looked at, leaving writes nothing and says nothing, whatever has become of the file. Applying a form or putting a run down counts as a change, even if it leaves the plan as it was.
- A file that isn't a valid plan is refused and left alone.
- Printing means the page, which is printed from a browser, and the text on standard output. A page replaces an earlier one of the same name.
- On the page, a piece's number is at its middle, or else at the nearest place that no higher track covers. A piece with no such place, such as one in a helix's lower turn, has no number.
- The page gives the height of each joint and open end that isn't on the tabletop. Those that lie above one another, to within about half the track's width, share a box, with the highest first and a line to their place.
- No height is printed over another, a number or an X. One that would be, or whose place is too close to another to tell apart, gets a box and a line too. If there's no room for that nearby, it's listed below the drawing by its position.
