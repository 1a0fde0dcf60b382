import ./plan { Part, Plan }
import ./samples { curves, lay_run, plan_of, plan_with_box, pose }
import ./typing { Desk, after_typing, down, left, right, up }
import ./units { millimeter }

test "an oval is laid from the keyboard" {
  half = "{up} {down}    "
  var desk = after_typing(plan_with_box(2, 8), half)
  expect desk.screen.contains("5 pieces, 2 open ends")
  expect desk.screen.contains("Open end at (1400, 950), height 0, facing 180°, of Curve R400 45°")

  desk.press(half)
  expect desk.screen.contains("10 pieces, 0 open ends") and desk.screen.contains("joined too")
  expect desk.plan().spare(curves) == 0
}

test "the next piece is flipped before it's laid" {
  var desk = after_typing(plan_of("S"), "{down}{each("f", right, left)}")
  expect desk.screen.contains("turning right")
  desk.press(" ")
  expect desk.screen.contains("facing 315°")
}

test "a piece that has run out is refused, until the next key" {
  var desk = after_typing(plan_with_box(1, 0), "  ")
  expect desk.screen.contains("aren't enough") and desk.plan().pieces.size == 1
  desk.press(down)
  expect not desk.screen.contains("aren't enough")
}

test "Tab and Shift-Tab choose the end to build on" {
  expect after_typing(plan_of("W"), "\t ").screen.contains("Open end at (800, 200)")
  expect after_typing(plan_of("W"), "\x1b[Z ").screen.contains("Open end at (1400, 200)")
}

test "any piece can be taken up, and that can be undone and redone" {
  var desk = after_typing(plan_of("SLS"), "[x")
  expect desk.screen.contains("2 pieces, 4 open ends")
  desk.press("u")
  expect desk.plan() == plan_of("SLS")
  desk.press("U")
  expect desk.plan().laid(curves) == 0
}

test "undo and redo go one piece at a time" {
  var plan = Plan.new()
  _ = plan.add_part(Part { shape: :straight(168 * millimeter), owned: 6 })
  _ = lay_run(edit plan, pose(1000, 200), "S")
  var desk = after_typing(plan, "   ")
  expect desk.plan().pieces.size == 4

  var counts = List<Int>()
  for key in "uuuUUUuuUuU".chars {
    desk.press("{key}")
    counts.push(desk.plan().pieces.size)
  }

  expect counts == [3, 2, 1, 2, 3, 4, 3, 2, 3, 2, 3]
}

test "a low crossing is marked and counted, and ! goes to it" {
  var desk = Desk.new(plan_of("SSSLLLLLLSSS"))
  expect desk.screen.count("X") >= 2 and desk.screen.contains("X 2 pieces without headroom")
  desk.press("!")
  expect desk.app.editor.cursor?.piece == 10
  expect after_typing(plan_of("S"), "!").screen.contains("All of the track has headroom")
}

test "+ and - zoom within their limits" {
  expect after_typing(plan_of("S"), "-++++++++-").screen.contains("zoom ×32")
}
