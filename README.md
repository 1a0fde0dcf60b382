# Model railway track planner

This program helps you find out what you can build from one box of sectional track on one table. You enter the pieces that you own, snap them end to end, and let it search the spare ones for a run that closes the last gap. It marks track that lacks headroom or leaves the table, and prints the plan with a parts list. It fills the terminal, and you work it with single keys.

```
⡂                 ⢀⠤⠒⠒⠉⠉⠉⠉⠉⠑⠒⠤⡀                    ⢀⠤⠒⠒⠉⠉⠉⠉⠉⠒⠒⠤⡀
⡂               ⡠⠊⠁           ⠈⠑⢄                ⡠⠊⠁           ⠈⠑⢄
⡂             ⢠⠊                 ⠉⠢⡀           ⡔⠉                 ⠙⢄
⡂            ⢀⠎                    ⠈⢆        ⡠⠊                    ⠘⡄
⡂            ⡎                       ⠑⢄⡀  ⢀⡠⠊                       ⢸
⡂           ⢀⠇                         ⠈⠢⡰⠁                          ⡇
⡂            ⡇                         ⡠⠊⠘⢄                         ⢀⠇
⡂            ⢣                      ⢀⠔⠊    ⠑⠢⡀                      ⡸
⡂             ⢇                    ⡠⠃        ⠈⠢⡀                   ⢠⠃
⡂             ⠈⢢                 ⡠⠊            ⠑⢄                 ⡰⠁
⡂               ⠉⠢⣀           ⣀⠔⠉                ⠉⠢⣀           ⣀⠔⠉
⡂                  ⠉⠒⠢⠤⠤⠤⠤⠤⠤⠒⠉                      ⠉⠒⠤⠤⠤⠤⠤⠤⠤⠒⠉
```

## Try it
You need a terminal of 80 by 24 or more, whose font has braille characters. These commands build the program, and open a copy of a figure eight that isn't finished:

    stet build
    cp examples/figure-eight.json tmp/eight.json
    tmp/main tmp/eight.json

The table is on the left, and the box is on the right. The line below them says `20 pieces, 2 open ends`.

1. Press `g` to pick the gap. Its ends are labeled A and B, and the panel says `Distance  720 mm`.
2. Press Enter to search. The panel lists the runs that fit, and the best is `6 pieces, 0 mm off`. It takes `3 × Curve R360 30°` and `3 × Ramp L R360 30° +10`.
3. Press Enter again to lay that run. The screen says `26 pieces, 0 open ends` and `The gap is closed.`
4. Press `q` to quit. The plan has been saved.

Now print the plan as text:

    tmp/main tmp/eight.json --print

That draws the figure eight above, and ends with its parts list:

    Count  Part                 Spare
        8  Straight 180             0
        6  Curve R360 30°          14
       12  Ramp L R360 30° +10      0

## The keys
| Key | What it does |
|-|-|
| ↑ ↓ | Choose a part from the box |
| ← → or f | Flip the next piece: left or right, up or down, which leg of a switch comes first, or which route of a crossing or a slip |
| Space or Enter | Snap it on at the cursor |
| x or Backspace | Put the piece at the cursor back in the box |
| Tab, `[` `]`, `!` | Go to the next open end, another piece, or the next marked piece |
| g | Close a gap from this end. Tab picks the other end, and Enter searches |
| m, n | Move the connected run, or start a new one. It can slide, turn, rise, and snap to an open end |
| v | While you're moving a run, mirror it in the line through the end that you hold |
| a, e, d | Add, change or delete a part |
| t | Set the table, the headroom and the slack |
| u, U | Undo, redo |
| + - | Zoom in on the cursor, and out |
| p | Write a page to print, such as eight.json.html, in the working folder. It has a scale drawing, heights and the parts list |
| ?, q | List the keys, quit |

On the map, `X` marks too little headroom, `!` marks track that's off the table, and `o` is an open end.

## Planning your own railway
Run the program with the name of a file that doesn't exist yet. Press `t` to set the table's size, the track's width, the headroom and the slack, which is how far apart two ends may be and still join. Then press `a` for each kind of piece that you own. Lengths are in millimeters, or in inches as in `9in`.

| Kind | What you enter |
|-|-|
| Straight, curve | A length, or a radius and an angle |
| Ramp, curved ramp | The same and a rise, and a hand if it's curved |
| Switch | The straight leg's length, the curved leg's radius and angle, and a hand |
| Crossing | Two lengths, the angle between them, up to 90°, and the hand to which the second is turned |
| Double slip | A length and an angle of up to 45°. Its two curves follow from those |
| Curved switch | The inner radius and angle, the lead for which the outer route runs straight, the outer radius and angle, and a hand |

The parts list gives the measurements in that order, so `Curved switch L R360 30° / 77.5 + R360 30°` has a lead of 77.5 mm.

Keep the slack below the length of your shortest piece. Pieces that are shorter than the slack can join in ways that real track can't, such as two straights that close into a loop.

A switch, a curved switch, a curved ramp or an angled crossing of unequal lengths can't be its own mirror image. So `v` swaps it for one of the other hand from your box, and tells you if there are too few. It takes the first that's spare, even a manual switch for an electric one.

The page that `p` writes is for printing from a browser. Heights that lie above one another share a box, with a line to their place. Any that the drawing has no room for are listed below it. The number on the track is the top piece's line in the parts list.

## Saving
The plan is saved as you go. If something else changes the file meanwhile, the screen says that your changes aren't saved, and `W` overwrites the file with them.

If you've changed the plan, the program looks at its file again when you leave, and saves it again if it's gone. If something else has changed the file, or it can't be read or saved, the file is left alone, your plan is written to standard output, and you're told why. Put that line in a new file to carry on from it. If the terminal has already been closed by then, nobody sees the plan that's printed, and the changes that weren't saved are lost.

## Limits
- A search snaps its runs onto one end or the other, and passes through each piece once. So it misses a run that needs the slack at both ends, and a loop that comes back over its own crossing or slip.
- A search may give up short of 12 pieces, and says so. That can happen after a tenth of a second, with only 11 or 12 different pieces in the box. On a very crowded table it stops after 3 seconds on each end, so a slower computer may get less far. Ctrl-C waits for it.
- Ctrl-Z doesn't save first. A change from the last quarter of a second isn't in the file while the program is suspended.
- Tracks that are exactly their width apart are marked for headroom, and so is a helix that climbs exactly the headroom.
- Each piece that's snapped on rounds its place by a nanometer or so, and the table's edge allows 0.005 mm for that. A single run of several thousand pieces could use it up.
- An angle has at most three decimal places, and a length six, or five in inches. One with more, such as 2.8125°, is refused as if it were out of range.
- The page can draw a bridge underneath the ramp that it crosses, if that one ramp rises more than twice the headroom. The heights are still right.

## What's proved
The compiler proves the rules below for every plan. The proofs share three limits:
- They don't follow sines and cosines, so they start from the places that the program works out for each piece's ends and center lines.
- They don't cover the keys, the screen or the page.
- They don't rule out a crash.

Within those limits, these rules hold:
- **Joints.** Two ends are joined only if their position, heading and height agree within your slack, with half a micrometer allowed for rounding. Ends join in pairs. Two ends of different pieces that agree are joined, unless one of them has a nearer or an earlier joint.
- **The box.** A plan never has more pieces on the table than you own, even if its file was edited. Laying is never refused for want of pieces when the box has them. Taking up a piece removes the one at the cursor, and leaves your other pieces, parts and settings as they were.
- **Suggestions.** A suggested run never uses more pieces than remain in the box. Once you lay it, a train can go between the two ends that you picked, through each of its pieces. It never turns at a plain crossing, or doubles back within a slip or a switch.
- **No suggestion.** If the search finds no run of up to so many pieces, then you can't close the gap with that many by snapping spare pieces onto either end, one after another, and passing through each once. A run that uses the slack at both ends may still fit. The proof assumes that the search's two shortcuts lose nothing: it works a run out in two halves, and it treats a straight, a crossing or a slip as the same when it's turned end for end.
- **Headroom.** Each route of each piece is followed from end to end by a line of straight chords. Where the chords of two pieces cross with less than your headroom, the piece that was laid later is marked there. The one exception is at a joint between those two pieces, for chords that are on routes to it and come within the slack of it. A chord is marked only if it's near another piece's, and their heights, at the closest, differ by less than the headroom.
- **Width.** Every route of every kind of piece is given the track width that you chose.
- **Moving.** What you pick up is the whole connected run and nothing else. All of its pieces make the same motion, and the rest of the plan stays as it was. Putting it down keeps every joint, also in a mirrored run. That's checked each time, by a check that's proved to refuse just the moves that would break one.
- **Mirroring.** A run is mirrored whole or not at all, and a refusal changes nothing. Other track, your parts and your settings stay as they were. Each piece gives way to a twin whose ends turn the mirrored ways, and which a train can drive through in the same ways. The program checks each time that the box has the twins.
- **Refusals.** A step that's refused leaves the plan, the cursor on the track and your history as they were. While you're moving a run, it also leaves the run where it was, held by the same end.
- **Undo and redo.** Each goes one plan back or forward, whenever there's one to go to, and keeps your history in order. A new change takes the place of any plans that were undone.
- **The parts list.** It has one line for each part on the table, with its exact count.
- **Saving.** A change counts as unsaved until a save succeeds. If the plan has changed, the check on leaving saves, or finds exactly that plan in the file, or else prints.

## What's only tested
Tests check the following on examples and on generated plans, but nothing proves it.
- **Places.** A piece's ends and center lines are where they should be, and it lands in the right place when it's snapped on or turned. Its chords stay within a quarter of a millimeter of the true curve, and a slip's curves arrive at its ends. A crossing or a slip is the same from both ends of a straight, so flipping and the search need only one.
- **Laying and moving.** A piece is joined by the end that it's snapped on by, and the cursor goes on to its far end. A run that's moved to a clear place can be put down. No key changes the plan while a run is being carried or chosen.
- **Headroom and width.** Tracks that overlap without crossing are marked, and track that's near but clear isn't. The width decides what's marked, and reaches as far to each side as it should, both for headroom and at each edge of the table. That's tried on every route of every kind of piece, to within a millimeter for headroom and a hundredth at the edges, and on runs of up to 2,000 curves that end on an edge.
- **Mirroring.** A mirrored run is the true image, in the line through the end that you hold. Each twin has the right size, and every end and chord is at its mirrored place, to 50 nanometers, and at the same height. The held end stays exactly where it was, and `v` twice gives back exactly the same plan. That's tried on runs of every kind of piece, after any mix of other moves. The right parts are taken from the box, and a run is refused for want of pieces only when there are too few.
- **What a search finds.** Its two shortcuts lose nothing. Its suggestions are in the right order, lay a crossing or a slip the right way round, and include the shortest run, unless that's marked and nine others aren't. It's compared with trying every run of up to four pieces, of every kind, on gaps that are just within and just beyond the slack in position, heading and height. There are examples of up to twelve.
- **When a search stops.** It ends within a few seconds, and stops at a signal. The tests also check how many pieces it gets to before it gives up, that it prefers the first end, and what it says when it finds nothing.
- **The keys and the screen.** Each key does the right thing, and the map draws each route and each mark. A refused key changes nothing on the screen but the message, though a refused Enter in a form also goes to the field that's wrong. Each edit makes just one step to undo, and nothing else touches the history. Measurements that are out of range are refused, in a form or in a file.
- **Printing.** The page draws each route and each mark, and the parts list is laid out as it should be. Each height is clear of other lettering and tied to its place, and each number is the top piece's. That's tried on helixes whose turns line up and on those whose turns don't, by reading the drawing and not in a browser.
- **Saving.** The program makes its check on leaving, and chooses rightly among saving, doing nothing and printing. What it saves or prints is your plan. Only `W` overwrites somebody else's change to the file, and leaving a plan that you only looked at does nothing. The tests include a full disk, a power cut and two copies that share a file.
- **Speed.** The program is run on plans of 9,900 pieces, and on a box of 1,000 parts.
