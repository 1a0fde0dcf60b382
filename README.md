# Model railway track planner

A full-screen terminal program for finding out what you can build from one box of sectional track on one table. Enter your pieces, snap them end to end, move whole runs, and let it find the spare pieces that close the last gap.

```
⡂                 ⢀⠤⠒⠒⠉⠉⠉⠉⠉⠑⠒⠤⡀                    ⢀⠤⠒⠒⠉⠉⠉⠉⠉⠒⠒⠤⡀
⡂               ⡠⠊⠁           ⠈⠑⢄                ⡠⠊⠁           ⠈⠑⢄
⡂             ⢠⠊                 ⠉⠢⡀           ⡔⠉                 ⠙⢄
⡂            ⢀⠎                    ⠈⢆        ⡠⠊                    ⠘⡄
⡂            ⡎                       ⠑⢄⡀  ⢀⡠⠊                       ⢸
⡂           ⢀⠇                         ⠈⠢⡰⠁                          ⡇
⡂            ⡇                         ⡠⠊⠘⢄                         ⢀⠇
⡂            ⢣                      ⢀⠔⠊    ⠑⠢⡀                      ⡸
⡂             ⢇                    ⡠⠃        ⠈⠢⡀                   ⢠⠃
⡂             ⠈⢢                 ⡠⠊            ⠑⢄                 ⡰⠁
⡂               ⠉⠢⣀           ⣀⠔⠉                ⠉⠢⣀           ⣀⠔⠉
⡂                  ⠉⠒⠢⠤⠤⠤⠤⠤⠤⠒⠉                      ⠉⠒⠤⠤⠤⠤⠤⠤⠤⠒⠉
```

## Running it
`stet build` writes the program to tmp/main. It needs a terminal of 80 by 24 or more, whose font has braille characters.

    cp examples/figure-eight.json tmp/eight.json
    tmp/main tmp/eight.json            # Press g and Enter to search, Enter to lay the run, and q.
    tmp/main tmp/eight.json --print    # Writes the plan and its parts list as text.

To start your own plan, name a file that doesn't exist yet. Press `t` to set the table's size, the track's width, the headroom and the slack, and `a` for each kind of piece that you own. Lengths are in millimeters, or in inches as in `9in`. The plan is saved as you go.

| Kind | What you enter |
|-|-|
| Straight, curve | A length, or a radius and an angle |
| Ramp, curved ramp | The same and a rise, and a hand if it's curved |
| Switch | The straight leg's length, the curved leg's radius and angle, and a hand |
| Crossing | Two lengths, the angle between them, up to 90°, and the hand to which the second is turned |
| Double slip | A length and an angle of up to 45°. Its two curves follow from those |
| Curved switch | The inner radius and angle, the lead for which the outer route runs straight, the outer radius and angle, and a hand |

The parts list gives the measurements in that order, so `Curved switch L R360 30° / 77.5 + R360 30°` has a lead of 77.5 mm.

Keep the slack below the length of your shortest piece. Pieces that are shorter than the slack can join in ways that real track can't, such as two straights that close into a loop.

If you've changed the plan, the program looks at its file again when you leave, and saves it again if it's gone. If something else has changed the file, or it can't be read or saved, the file is left alone, your plan is written to standard output, and you're told why. Put that line in a new file to carry on from it. If the terminal has already been closed by then, nobody sees the plan that's printed, and the changes that weren't saved are lost.

| Key | What it does |
|-|-|
| ↑ ↓ | Choose a part from the box |
| ← → or f | Flip the next piece: left or right, up or down, which leg of a switch comes first, or which route of a crossing or a slip |
| Space or Enter | Snap it on at the cursor |
| x or Backspace | Put the piece at the cursor back in the box |
| Tab, `[` `]`, `!` | Go to the next open end, another piece, or the next marked piece |
| g | Close a gap from this end. Tab picks the other end, and Enter searches |
| m, n | Move the connected run, or start a new one. It can slide, turn, rise, and snap to an open end |
| v | While you're moving a run, mirror it in the line through the end that you hold |
| a, e, d | Add, change or delete a part |
| t | Set the table, the headroom and the slack |
| u, U | Undo, redo |
| + - | Zoom in on the cursor, and out |
| p | Write a page to print, such as eight.json.html, in the working folder. It has a scale drawing, heights and the parts list |
| ?, q | List the keys, quit |

A switch, a curved switch, a curved ramp or an angled crossing of unequal lengths can't be its own mirror image. So `v` swaps it for one of the other hand from your box, and tells you if there are too few. It takes the first that's spare, even a manual switch for an electric one.

On the map, `X` is too little headroom, `!` is off the table and `o` is an open end.

On the page, heights that lie above one another share a box, with a line to their place. Any that the drawing has no room for are listed below it. The number on the track is the top piece's.

## Limits
- A search snaps its runs onto one end or the other, and passes through each piece once. So it misses a run that needs the slack at both ends, and a loop that comes back over its own crossing or slip.
- A search may give up short of 12 pieces, and says so. That can happen after a tenth of a second, with only 11 or 12 different pieces in the box. On a very crowded table it stops after 3 seconds on each end, so a slower computer may get less far. Ctrl-C waits for it.
- Ctrl-Z doesn't save first. A change from the last quarter of a second isn't in the file while the program is suspended.
- Tracks that are exactly their width apart are marked for headroom, and so is a helix that climbs exactly the headroom.
- Each piece that's snapped on rounds its place by a nanometer or so, and the table's edge allows 0.005 mm for that. A single run of several thousand pieces could use it up.
- An angle has at most three decimal places, and a length six, or five in inches. One with more, such as 2.8125°, is refused as if it were out of range.
- The page can draw a bridge underneath the ramp that it crosses, if that one ramp rises more than twice the headroom. The heights are still right.

## What's proved
The proofs share three limits:
- They don't follow sines and cosines. So where a piece's ends and center lines are, and where it lands when it's snapped on, turned or mirrored, is only tested. The proofs start from those places.
- They don't cover the keys or the screen. That a key does the right thing, and that the map and the page show the result, is only tested.
- They don't rule out a crash.

Within those limits:
- **Joints.** Two ends are joined only if their position, heading and height agree within your slack, with half a micrometer allowed for rounding. Ends join in pairs. Two ends of different pieces that agree are joined, unless one of them has a nearer or an earlier joint.
- **The box.** A plan never has more pieces on the table than you own, even if its file was edited. Laying is never refused for want of pieces when the box has them. Taking up a piece removes the one at the cursor, and leaves your other pieces, parts and settings as they were.
- **Suggestions.** A suggested run never uses more pieces than remain in the box. Once you lay it, a train can go between the two ends that you picked, through each of its pieces. It never turns at a plain crossing, or doubles back within a slip or a switch.
- **No suggestion.** If the search finds no run of up to so many pieces, then you can't close the gap with that many by snapping spare pieces onto either end, one after another, and passing through each once. A run that uses the slack at both ends may still fit. The proof assumes that the search's two shortcuts lose nothing, which is only tested: it works a run out in two halves, and it treats a straight, a crossing or a slip as the same when it's turned end for end.
- **Headroom.** Each route of each piece is followed from end to end by a line of straight chords. Where the chords of two pieces cross with less than your headroom, the piece that was laid later is marked there. The one exception is at a joint between those two pieces, for chords that are on routes to it and come within the slack of it. A chord is marked only if it's near another piece's, and their heights, at the closest, differ by less than the headroom. That tracks are marked when they overlap without crossing is only tested.
- **Width.** Every route of every kind of piece is given the track width that you chose. That this width then decides what's marked, for headroom and at the table's edge, is only tested.
- **Moving.** What you pick up is the whole connected run and nothing else. All of its pieces make the same motion, and the rest of the plan stays as it was. Putting it down keeps every joint, also in a mirrored run. That's checked each time, by a check that's proved to refuse just the moves that would break one.
- **Mirroring.** A run is mirrored whole or not at all, and a refusal changes nothing. Other track, your parts and your settings stay as they were. Each piece gives way to a twin whose ends turn the mirrored ways, and which a train can drive through in the same ways. That the box has the twins is checked each time. That the result is the true mirror image, in the line through the end that you hold, is only tested, and that includes each twin's size and heights.
- **Refusals.** A step that's refused leaves the plan, the cursor and your history as they were. While you're moving a run, it also leaves the run where it was, held by the same end. That a refused key changes nothing else on the screen is only tested.
- **Undo and redo** each go one plan back or forward, whenever there's one to go to, and keep your history in order. A new change takes the place of any plans that were undone. That each edit makes just one step, and that nothing else touches the history, is only tested.
- **The parts list** has one line for each part on the table, with its exact count.
- **Saving.** A change counts as unsaved until a save succeeds. If the plan has changed, the check on leaving saves, or finds exactly that plan in the file, or else prints. That the program makes that check, that it chooses rightly among the three, and that what's saved or printed is your plan, is only tested.

## What's only tested
- That the chords stay within a quarter of a millimeter of the true curve, and that track which is near but clear isn't marked.
- That the width reaches as far to each side as it should, both for headroom and at each edge of the table. That's tried on every route of every kind of piece, to within a millimeter for headroom and a hundredth at the edges, and on runs of up to 2,000 curves that end on an edge.
- That a slip's curves arrive at its ends, that a crossing or a slip is the same from both ends of a straight, so that flipping and the search need only one, and where the cursor goes after a piece is snapped on.
- That every end and chord of a mirrored run is at its mirrored place, to 50 nanometers, and at the same height. That the held end stays exactly where it was, and that v twice gives back exactly the same plan. These are tried on runs of every kind of piece, after any mix of other moves.
- Which parts a mirrored run takes from the box, and that it's refused for want of pieces only when there are too few.
- Which measurements are refused, in a form or in a file.
- That the map and the page draw each route and each mark, and how the parts list is laid out.
- That each height on the page is clear of other lettering and tied to its place, and that each number is the top piece's. That's tried on helixes whose turns line up and on those whose turns don't, by reading the drawing and not in a browser.
- How many pieces a search gets to before it gives up, the order of its suggestions, which way round it lays a crossing or a slip, and that they include the shortest run, unless that's marked and nine others aren't. It's compared with trying every run of up to four pieces, of every kind, on gaps that are just within and just beyond the slack in position, heading and height. There are examples of up to twelve.
- That a search ends within a few seconds and stops at a signal, that it prefers the first end, and what it says when it finds nothing.
- That a piece is joined by the end that it's snapped on by, that a run which is moved to a clear place can be put down, and that no key changes the plan while a run is being carried or chosen.
- The screens, the keys and saving, including a full disk, a power cut and two copies that share a file.
- That only W overwrites somebody else's change to the file, and that leaving a plan which you only looked at does nothing.
- Speed, on plans of 9,900 pieces and a box of 1,000 parts.
