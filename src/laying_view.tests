import ./page
import ./printout
import ./plan { Part, Plan }
import ./samples {
  crossing, curved_switch, curves, h0_plan, lay_only, lay_run, plan_of, plan_with_box,
  plan_with_open_end, plan_with_parts, pose, short_straight, slip,
}
import ./typing { Desk, after_typing, backspace, delete, down, left, right, shift_tab, up }
import ./units { degree, millimeter }

test "an oval is laid from the keyboard" {
  half = "{up} {down}    "
  var desk = after_typing(plan_with_box(2, 8), half)
  expect desk.screen.contains("5 pieces, 2 open ends")
  expect desk.screen.contains("Open end at (1400, 950), height 0, facing 180°, of Curve R400 45°")

  desk.press(half)
  expect desk.screen.contains("10 pieces, 0 open ends") and desk.screen.contains("joined too")
  expect desk.plan().spare(curves) == 0
}

test "the next piece is flipped before it's laid" {
  var desk = after_typing(plan_of("S"), "{down}{each("f", right, left)}")
  expect desk.screen.contains("turning right")
  desk.press(" ")
  expect desk.screen.contains("facing 315°")
}

test "a piece that has run out is refused, until the next key" {
  var desk = after_typing(plan_with_box(1, 0), "  ")
  expect desk.screen.contains("aren't enough") and desk.plan().pieces.size == 1
  desk.press(down)
  expect not desk.screen.contains("aren't enough")
}

test "Tab and Shift-Tab choose the end to build on" {
  expect after_typing(plan_of("W"), "\t ").screen.contains("Open end at (800, 200)")
  expect after_typing(plan_of("W"), "{shift_tab} ").screen.contains("Open end at (1400, 200)")
}

test "any piece can be taken up, and that can be undone and redone" {
  var desk = after_typing(plan_of("SLS"), "[x")
  expect desk.screen.contains("2 pieces, 4 open ends")
  desk.press("u")
  expect desk.plan() == plan_of("SLS")
  desk.press("U")
  expect desk.plan().laid(curves) == 0
}

test "Backspace and Delete take up a piece, Enter lays one, and = zooms in" {
  var desk = Desk.new(h0_plan("SSS"))
  for (key, pieces, x) in [(backspace, 2, 836), (delete, 1, 668), ("\r", 2, 836)] {
    desk.press(key)
    expect desk.plan().pieces.size == pieces and desk.screen.contains("Open end at ({x}, 500)")
  }

  desk.press("=")
  expect desk.screen.contains("zoom ×2")
}

test "undo and redo go one piece at a time" {
  var plan = plan_with_parts([(short_straight, 6)])
  _ = lay_run(edit plan, pose(1000, 200), "S")
  var desk = after_typing(plan, "   ")
  expect desk.plan().pieces.size == 4

  var counts = List<Int>()
  for key in "uuuUUUuuUuU".chars {
    desk.press("{key}")
    counts.push(desk.plan().pieces.size)
  }

  expect counts == [3, 2, 1, 2, 3, 4, 3, 2, 3, 2, 3]
}

test "a low crossing is marked and counted, and ! goes to it" {
  var desk = Desk.new(plan_of("SSSLLLLLLSSS"))
  expect desk.screen.count("X") >= 2 and desk.screen.contains("X 2 pieces without headroom")
  desk.press("!")
  expect desk.app.editor.cursor?.piece == 10
  expect after_typing(plan_of("S"), "!").screen.contains("All of the track has headroom")
}

test "+ and - zoom within their limits" {
  expect after_typing(plan_of("S"), "-++++++++-").screen.contains("zoom ×32")
}

// Returns where the cursor is, and then where Tab takes it on the same piece.
fn open_ends_by_tab(take desk: Desk) -> List<Text> {
  start = desk.app.editor.cursor
  var places = List<Text>()
  loop {
    if desk.app.editor.cursor?.piece == start?.piece {
      places.push(
        status(desk.app).trim_prefix("Open end at ").cut_text(", of ").0.replace(" height 0,", "")
      )
    }

    desk.press("\t")
    if desk.app.editor.cursor == start { return places }
  }
}

test "a crossing is laid by its first route or its second, and the cursor goes straight across" {
  plan = plan_with_open_end([crossing])
  expect after_typing(plan, each("", "ff")).screen.contains("by its first route")
  expect open_ends_by_tab(after_typing(plan, " ")) == [
    "(668, 500), facing 0°",
    "(667.61, 534.63), facing 22.5°",
    "(500.39, 465.37), facing 202.5°",
  ]

  expect after_typing(plan, "f").screen.contains("by its second route")
  expect open_ends_by_tab(after_typing(plan, "f ")) == [
    "(681, 500), facing 0°",
    "(512.89, 532.15), facing 157.5°",
    "(668.11, 467.85), facing 337.5°",
  ]
}

test "a slip is laid with its other straight to the left or the right" {
  plan = plan_with_open_end([slip])
  expect after_typing(plan, each("", "ff")).screen.contains("crossing to the left")
  expect open_ends_by_tab(after_typing(plan, " ")) == [
    "(688.3, 500), facing 0°",
    "(679.96, 538.74), facing 24.3°",
    "(508.34, 461.26), facing 204.3°",
  ]

  expect after_typing(plan, "f").screen.contains("crossing to the right")
  expect open_ends_by_tab(after_typing(plan, "f ")) == [
    "(688.3, 500), facing 0°",
    "(508.34, 538.74), facing 155.7°",
    "(679.96, 461.26), facing 335.7°",
  ]
}

test "a curved switch is laid by its points or either leg" {
  plan = plan_with_open_end([curved_switch])
  expect after_typing(plan, each("", "fff")).screen.contains("points first")
  expect open_ends_by_tab(after_typing(plan, " "))
    == ["(680, 548.23), facing 30°", "(757.5, 548.23), facing 30°"]

  expect after_typing(plan, "f").screen.contains("inner leg first")
  expect open_ends_by_tab(after_typing(plan, "f "))[0] == "(680, 451.77), facing 330°"

  expect after_typing(plan, "ff").screen.contains("outer leg first")
  expect open_ends_by_tab(after_typing(plan, "ff "))
    == ["(747.12, 413.02), facing 330°", "(567.12, 461.25), facing 180°"]
}

test "the track on all four ends of a crossing is one run, with nothing marked" {
  var plan = Plan.new()
  lay_only(edit plan, crossing, pose(500, 500))
  for end in crossing.ends(pose(500, 500)) { lay_only(edit plan, :straight(168 * millimeter), end) }
  desk = after_typing(plan, "]".repeat(each(0..5)) + "m")
  expect desk.screen.contains("Moving 5 pieces") and desk.screen.contains("5 pieces, 4 open ends")
  expect wording.warnings(desk.app.editor.layout.survey.value).is_empty()
}

// Lays three left curves of 30° on an empty table, chooses the straight, and presses the keys.
fn after_quarter_turn(radius: Int, straight_length: Int, keys: Str) -> Desk {
  plan = plan_with_parts([
    (:curve(radius * millimeter, 30 * degree), 3),
    (:straight(straight_length), 3),
  ])
  after_typing(plan, "   {down}{keys}")
}

// Returns the screen, the page and the text that's printed.
fn all_views(desk: Desk) -> List<Text> {
  layout = desk.app.editor.layout
  [desk.screen, page.html("Module", layout).into_text(), printout.text(layout)]
}

test "track that ends square on the table's edge isn't marked" {
  (radius, length, keys, x) =
    each((360, 230, "   ", 1560), (600, 150, "   ", 1800), (1050, 150, "", 2250))
  desk = after_quarter_turn(radius, length * millimeter, keys)
  expect desk.screen.contains("Open end at ({x}, 1200), height 0, facing 90°")
  expect not desk.screen.contains("!")
  for shown in all_views(desk) { expect not shown.contains("off the table") }
}

test "track that ends just past the table's edge is marked" {
  desk = after_quarter_turn(360, 230_100_000, "   ")
  expect desk.screen.contains("Open end at (1560, 1200.3)")
  for shown in all_views(desk) { expect shown.contains("! 1 piece off the table") }
}
