# Notes

## Open questions
- **Where should the plan go if it has to be printed, but the terminal has been closed?** It's still written to standard output, where nobody sees it, so rule 7 can't be kept then. The alternative is to save it in a second file beside the first.

## Rules that must always hold
1. Two ends join only when their position, heading and height agree within the slack that I chose. Two open ends that agree do join.
2. Neither a suggested run nor anything else that I do uses more pieces than remain in my box.
3. A suggested run really closes the gap between the two ends that I picked.
4. Tracks that cross without enough headroom are always marked.
5. Moving a run moves all of it and nothing else, and doesn't pull it apart.
6. The parts list counts exactly the pieces that are on the table.
7. My plan is never lost without my being told. If I changed it, then when the program ends, either the file holds that plan or it has been printed and I've been told why.
8. Somebody else's change to the file is only overwritten when I press W.
9. Every kind of piece has the track width that I chose, on all of its routes, both for headroom and for the table's edge.
10. Undo and redo go through my plans in order, one at a time, however I mix them.

## Other rules
- Joints aren't stored. Changing the slack can open or close them, and a piece's ends join the open ends that agree among those laid before it, the nearest pair first. Distances are compared to the nearest micrometer, and the earliest end wins a tie.
- The slack may exceed the shortest pieces. With 10 mm of slack, two 5 mm straights in a row join into a closed loop, and two pieces that short may lie across each other, joined and unmarked.
- A piece without enough headroom is laid and marked.
- There's no diamond crossing piece, and two pieces that cross on the level are marked.
- Headroom is measured from one track's level to the other's, so it has to include the bridge's deck.
- Tracks need headroom wherever they're closer than the track's width, even side by side.
- Two pieces that are joined to each other may overlap within the slack of that joint, on the routes that lead to it. Ends that agree but aren't joined may not.
- A ramp is judged in stretches of up to 20 mm, each from its lowest point to its highest. So a ramp that clears by less than it rises in those stretches may be marked, as a helix that climbs exactly the headroom is.
- Of two pieces that lack headroom, the one that was laid later is counted.
- Track that hangs over the table's edge or sinks below its top is laid, and marked.
- A ramp's length is measured as seen from above. A curved ramp's hand is the way that it turns going up.
- A short run is at most 12 pieces. A search gives up after about a second, which with a large box means fewer, and it says what length it finished.
- A suggested run is snapped exactly onto the first end, a piece at a time, so only its last joint uses the slack.
- Suggestions with no marked piece come first, then shorter ones, then those with fewer switches. There are at most nine, and no two have the same parts. A switch may stand in for a straight or a curve.
- A part that's on the table can't change shape or be deleted, and its count can't go below the number laid.
- A run that's carried joins nothing until it's put down, and quitting before then leaves it where it was. It can't be put down where it would break a joint.
- Lengths, radii, rises, the track's width and the headroom are 1 mm to 10 m. A curve is at most 180°, a table's side 10 mm to 100 m, a count at most 9,999, and the slack at most 50 mm and 45°. Track stays within a kilometer of the table.
- A change is saved within a quarter of a second, and on leaving. Undo doesn't last from one run of the program to the next.
- If a save fails, the screen says so and it's tried again. If the last one fails too, the plan is written to standard output and the exit code is 1.
- If the plan has changed at all since it was opened, even by a change that was undone, leaving by q, Ctrl-C or a signal looks at the file. One that holds the bytes which this copy last saved is fine, and one that's gone is saved again. One that holds anything else or can't be read is left alone. Then, or if saving again fails, the plan is written to standard output, the program says why, and the exit code is 1. After a signal it still exits by that signal.
- If the plan was only looked at, leaving writes nothing and says nothing, whatever has become of the file. Applying a form or putting a run down counts as a change, even if it leaves the plan as it was.
- A file that isn't a valid plan is refused and left alone.
- Printing means the page, which is printed from a browser, and the text on standard output. A page replaces an earlier one of the same name.
