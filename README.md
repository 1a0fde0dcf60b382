# Model railway track planner

A full-screen terminal program for finding out what you can build from one box of sectional track on one table. Enter your pieces, snap them end to end, move whole runs, and let it find the spare pieces that close the last gap.

```
⡂                 ⢀⠤⠒⠒⠉⠉⠉⠉⠉⠑⠒⠤⡀                    ⢀⠤⠒⠒⠉⠉⠉⠉⠉⠒⠒⠤⡀
⡂               ⡠⠊⠁           ⠈⠑⢄                ⡠⠊⠁           ⠈⠑⢄
⡂             ⢠⠊                 ⠉⠢⡀           ⡔⠉                 ⠙⢄
⡂            ⢀⠎                    ⠈⢆        ⡠⠊                    ⠘⡄
⡂            ⡎                       ⠑⢄⡀  ⢀⡠⠊                       ⢸
⡂           ⢀⠇                         ⠈⠢⡰⠁                          ⡇
⡂            ⡇                         ⡠⠊⠘⢄                         ⢀⠇
⡂            ⢣                      ⢀⠔⠊    ⠑⠢⡀                      ⡸
⡂             ⢇                    ⡠⠃        ⠈⠢⡀                   ⢠⠃
⡂             ⠈⢢                 ⡠⠊            ⠑⢄                 ⡰⠁
⡂               ⠉⠢⣀           ⣀⠔⠉                ⠉⠢⣀           ⣀⠔⠉
⡂                  ⠉⠒⠢⠤⠤⠤⠤⠤⠤⠒⠉                      ⠉⠒⠤⠤⠤⠤⠤⠤⠤⠒⠉
```

## Running it
`stet build` writes the program to tmp/main. It needs a terminal of 80 by 24 or more, whose font has braille characters.

    cp examples/figure-eight.json tmp/eight.json
    tmp/main tmp/eight.json            # Press g and Enter to search, Enter to lay the run, and q.
    tmp/main tmp/eight.json --print    # Writes the plan and its parts list as text.

To start your own plan, name a file that doesn't exist yet. Press `t` to set the table's size, the track's width, the headroom and the slack, and `a` for each kind of piece that you own. Lengths are in millimeters, or in inches as in `9in`. The plan is saved as you go.

| Key | What it does |
|-|-|
| ↑ ↓ | Choose a part from the box |
| ← → or f | Flip the next piece: left or right, up or down, or which leg of a switch comes first |
| Space or Enter | Snap it on at the cursor |
| x or Backspace | Put the piece at the cursor back in the box |
| Tab, `[` `]`, `!` | Go to the next open end, another piece, or the next marked piece |
| g | Close a gap from this end. Tab picks the other end, and Enter searches |
| m, n | Move the connected run, or start a new one. It can slide, turn, rise, and snap to an open end |
| a, e, d | Add, change or delete a part |
| t | Set the table, the headroom and the slack |
| u, U | Undo, redo |
| + - | Zoom in on the cursor, and out |
| p | Write a page to print, such as eight.json.html, in the working folder. It has a scale drawing, heights and the parts list |
| ?, q | List the keys, quit |

On the map, `X` is too little headroom, `!` is off the table and `o` is an open end.

## What's proved
- Two ends are joined only if their position, heading and height agree within your slack, with half a micrometer allowed for rounding the position. Ends join in pairs, and two ends of different pieces that agree are never both left open. Working out where a piece's ends are is only tested.
- A plan never has more pieces on the table than you own, even one that's read from an edited file. A run is laid whenever the box has its pieces.
- A suggested run never uses more pieces than remain in the box. That's checked for each suggestion, by a check that's proved.
- Where the center lines of two pieces cross with less than the headroom between them, that stretch is on the list to be marked, unless it's where their ends meet. This is proved for the short chords that stand for the track. That those stay within a quarter of a millimeter of the true curve, and that the marks are drawn, is only tested.
- Moving a set of pieces applies one motion to each of them, and leaves the rest as they were. That the set is the connected run, and keeps its joints, is only tested.
- The parts list has one line for each part on the table, with its exact count. Laying that out for print is only tested.

## What's only tested or checked as it runs
- Each suggestion is tried on a copy of the plan, and is dropped unless all of its joints are made. That the search finds the shortest run is tested against trying every run of up to four pieces, and with examples of up to twelve.
- That tracks which overlap without crossing are marked, and that clear track isn't.
- The screens, the keys, undo and saving, including a full disk, a power cut and two copies that share a file.
- Speed, on a plan of 9,900 pieces and a box of 1,000 parts.
