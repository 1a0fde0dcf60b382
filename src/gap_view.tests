import json
import tasks
import ./plan { Part }
import ./samples {
  curves, lay_run, plan_of, plan_with_box, pose, ramps, slip, square_crossing, straight, straights,
  switches,
}
import ./typing { Desk, after_typing, down, escape }

test "a gap is measured, searched and closed, and that's one step to undo" {
  plan = plan_of("SLLLLSL")
  var desk = after_typing(plan, "g")
  expect desk.screen.contains("Distance  739.1 mm") and desk.screen.contains("Turn      135°")

  desk.press("\r")
  expect desk.screen.contains("3 pieces, 0 mm off") and desk.screen.contains("3 × Curve R400 45°")
  expect desk.plan() == plan

  desk.press("\r")
  expect desk.screen.contains("10 pieces, 0 open ends") and desk.screen.contains("gap is closed")
  desk.press("u")
  expect desk.plan() == plan
}

test "after a signal, keys that were typed ahead do nothing" {
  plan = plan_of("SLLLLSL")
  var desk = after_typing(plan, "g\r")
  tasks.cancel_when(() => desk.press("\r"), () => {})
  expect desk.plan() == plan
}

test "another of the runs can be chosen" {
  desk = after_typing(plan_of("SLLLLSSLLLL"), "g\r{down}\r")
  expect desk.plan().laid(switches) == 1 and desk.app.editor.survey.open_ends().size == 1
}

test "Tab picks among the other open ends" {
  var desk = after_typing(plan_of("SW"), "g")
  expect desk.screen.contains("B is at (1000, 200)")
  desk.press("\t")
  expect desk.screen.contains("B is at (1400, 200)")
  desk.press("\t")
  expect desk.screen.contains("B is at (1000, 200)")
}

test "it says so if the box can't close the gap" {
  var plan = plan_with_box(1, 7)
  _ = lay_run(edit plan, pose(1000, 200), "LLLLLL")
  var desk = after_typing(plan, "g\r\r")
  expect desk.screen.contains("No run of up to 12 pieces")
  desk.press(escape)
  expect desk.app.mode is :laying and desk.plan() == plan
}

// Returns the side panel's words, without its line breaks.
fn panel_text(desk: Desk) -> Text {
  desk.screen.lines().filter_map(line => line.cut_text("││").1?.trim_suffix("│").trim()).join(" ")
}

test "if a crossing or a slip is spare, finding nothing says that each piece is passed once" {
  var plan = plan_of("S")
  plan.change_part(straights, Part { shape: straight, owned: 1 })
  for part in [curves, switches, ramps] { plan.remove_part(part) }
  owned = each(0, 1)
  _ = plan.add_part(Part { shape: each(square_crossing, slip), owned })
  ending = if owned > 0 { "gap by passing through each piece once. More" } else { "gap. More" }
  expect panel_text(after_typing(plan, "g\r"))
    .starts_with("No run of up to 12 pieces from the box closes this {ending}")
}

test "a gap needs two open ends" {
  expect after_typing(plan_of("LLLLLLLL"), "g").screen.contains("That end is joined")
  expect after_typing(plan_of("WLLLLSLLLL"), "g").screen.contains("needs two open ends")
}

const figure_eight: [u8] = embed "../examples/figure-eight.json"

test "the README's example closes into a figure eight with a bridge" {
  desk = after_typing(json.decode_saved<Plan>(figure_eight), "g\r\r")
  expect desk.screen.contains("26 pieces, 0 open ends") and not desk.screen.contains("X")
}
