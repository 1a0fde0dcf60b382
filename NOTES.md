# Notes

## Open questions
- **Should a piece without enough headroom be refused?** The spec says "marked", so it's laid and marked. A modeler often lays a crossing first and raises it afterward.
- **What does "prints" mean for a terminal program?** It doesn't drive a printer. It writes a page to print from a browser, and can write the plan as text to standard output.
- **How short is a "short run"?** At most 12 pieces.

## Rules that must always hold
1. Two ends join only when their position, heading and height agree within the slack that I chose. Two open ends that agree do join.
2. Neither a suggested run nor anything else that I do uses more pieces than remain in my box.
3. A suggested run really closes the gap between the two ends that I picked.
4. Tracks that cross without enough headroom are always marked.
5. Moving a run moves all of it and nothing else, and doesn't pull it apart.
6. The parts list counts exactly the pieces that are on the table.
7. My plan is never lost without my being told.
