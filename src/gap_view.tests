import json
import tasks
import ./geometry { Heading, Pose }
import ./plan { Part }
import ./printout
import ./samples {
  curves, lay_only, lay_run, plan_of, plan_with_box, plan_with_parts, plan_with_three_straights,
  pose, ramps, short_straight, slip, square_crossing, straight, straights, switches,
}
import ./typing { Desk, after_typing, down, escape, shift_tab }
import ./units { degree, millimeter }

test "a gap is measured, searched and closed, and that's one step to undo" {
  plan = plan_of("SLLLLSL")
  var desk = after_typing(plan, "g")
  expect desk.screen.contains("Distance  739.1 mm") and desk.screen.contains("Turn      135°")

  desk.press("\r")
  expect desk.screen.contains("3 pieces, 0 mm off") and desk.screen.contains("3 × Curve R400 45°")
  expect desk.plan() == plan

  desk.press("\r")
  expect desk.screen.contains("10 pieces, 0 open ends") and desk.screen.contains("gap is closed")
  desk.press("u")
  expect desk.plan() == plan
}

test "after a signal, keys that were typed ahead do nothing" {
  plan = plan_of("SLLLLSL")
  var desk = after_typing(plan, "g\r")
  tasks.cancel_when(() => desk.press("\r"), () => {})
  expect desk.plan() == plan
}

test "another of the runs can be chosen" {
  desk = after_typing(plan_of("SLLLLSSLLLL"), "g\r{down}\r")
  expect desk.plan().laid(switches) == 1 and desk.app.editor.layout.survey.open_ends().size == 1
}

test "Tab picks among the other open ends" {
  var desk = after_typing(plan_of("SW"), "g")
  expect desk.screen.contains("B is at (1000, 200)")
  desk.press("\t")
  expect desk.screen.contains("B is at (1400, 200)")
  desk.press("\t")
  expect desk.screen.contains("B is at (1000, 200)")
}

test "B starts on the nearest end of another piece, and Shift-Tab takes it backward" {
  var desk = Desk.new(plan_with_three_straights())
  expect desk.screen.contains("Open end at (668, 800)")
  desk.press("g")
  expect desk.screen.contains("B is at (668, 500)")
  for place in ["(500, 500)", "(500, 800)", "(1172, 500)"] {
    desk.press(shift_tab)
    expect desk.screen.contains("B is at {place}")
  }
}

test "a gap that climbs is measured, a second g searches, and Space lays the ramps" {
  var plan = plan_with_parts([(:ramp(168 * millimeter, 20 * millimeter), 2)])
  for origin in [pose(836, 500, 40), pose(332, 500)] { lay_only(edit plan, short_straight, origin) }
  var desk = after_typing(plan, "g")
  for line in ["Distance  336 mm", "Turn      0°", "Climb     40 mm"] {
    expect desk.screen.contains(line)
  }

  desk.press("g")
  expect desk.screen.contains("2 pieces, 0 mm off") and desk.screen.contains("2 × Ramp 168 +20")
  desk.press(" ")
  expect desk.screen.contains("4 pieces, 2 open ends") and desk.plan().pieces.size == 4
}

test "it says so if the box can't close the gap" {
  var plan = plan_with_box(1, 7)
  _ = lay_run(edit plan, pose(1000, 200), "LLLLLL")
  var desk = after_typing(plan, "g\r\r")
  expect desk.screen.contains("No run of up to 12 pieces")
  desk.press(escape)
  expect desk.app.mode is :laying and desk.plan() == plan
}

// Returns the side panel's words, without its line breaks.
fn panel_text(desk: Desk) -> Text {
  desk.screen.lines().filter_map(line => line.cut_text("││").1?.trim_suffix("│").trim()).join(" ")
}

test "if a crossing or a slip is spare, finding nothing says that each piece is passed once" {
  var plan = plan_of("S")
  plan.change_part(straights, Part { shape: straight, owned: 1 })
  for part in [curves, switches, ramps] { plan.remove_part(part) }
  owned = each(0, 1)
  _ = plan.add_part(Part { shape: each(square_crossing, slip), owned })
  ending = if owned > 0 { "found that passes through each piece once. More" } else { "found. More" }
  expect panel_text(after_typing(plan, "g\r"))
    .starts_with("No run of up to 12 pieces from the box was {ending}")
}

// Two straights of 168 have ends at (500, 500), facing 0.8°, and at (1172, 500). Four are spare.
fn plan_with_kink(second_heading: Heading) -> Plan {
  var plan = plan_with_parts([(short_straight, 6)])
  _ = lay_run(edit plan, Pose { ..pose(500, 500), heading: 800 }.reversed(), "S")
  _ = lay_run(edit plan, Pose { ..pose(1172, 500), heading: second_heading }.reversed(), "S")
  plan
}

// These go to the end at (500, 500), and to the one at (1172, 500).
const to_either_end = ["\t", "\t\t\t"]

test "a run that only fits when it's snapped onto one end is offered from both" {
  var desk = after_typing(plan_with_kink(180 * degree), each(to_either_end) + "g")
  expect desk.screen.contains("Distance  672 mm")
  desk.press("\r")
  expect desk.screen.contains("4 × Straight 168")
  desk.press("\r")
  expect desk.screen.contains("6 pieces, 2 open ends")
}

test "it says that no run was found, and not that there's none, since one may fit by hand" {
  var plan = plan_with_kink(180_800)
  expect panel_text(after_typing(plan, each(to_either_end) + "g\r"))
    .starts_with("No run of up to 12 pieces from the box was found. More pieces")

  _ = lay_run(edit plan, pose(500, 500), "SSSS")
  expect Survey.of(plan).open_ends().size == 2
}

// Ten of the spare pieces would close it.
fn oval_with_a_large_box() -> Plan {
  var plan = plan_with_parts([
    (:straight(188_300_000), 20),
    (:curve(360_000_000, 30_000), 14),
    (:straight(171_700_000), 12),
    (:straight(94_200_000), 2),
    (:straight(77_500_000), 2),
    (:straight(64_300_000), 2),
    (:curve(360_000_000, 15_000), 2),
    (:curve(437_500_000, 30_000), 12),
    (:curve(437_500_000, 24_300), 4),
    (:curve(437_500_000, 5700), 2),
    (:switch(188_300_000, 437_500_000, 24_300, :left), 2),
    (:switch(188_300_000, 437_500_000, 24_300, :right), 2),
  ])

  _ = lay_run(edit plan, pose(700, 300), "SSSSLLLLLL")
  plan
}

test "a search that gave up says that longer runs weren't tried, and doesn't advise more pieces" {
  expect panel_text(after_typing(oval_with_a_large_box(), "g\r")).trim()
    == "No run of up to 8 pieces from the box was found."
      + " Longer runs weren't tried. You can lay a few pieces and search again."
}

test "more pieces are only advised once all runs of up to 12 that the box allows were tried" {
  (spare, tried_length) = (each(0..=14), each(0..=12))
  var plan = plan_with_box(1 + spare / 2, spare - spare / 2)
  _ = lay_run(edit plan, pose(1000, 200), "S")
  message = nothing_found(plan, tried_length)
  is_finished = tried_length == 12 or spare <= tried_length
  expect message.contains("More pieces") == is_finished
  expect message.contains("Longer runs weren't tried") == not is_finished
}

test "a gap needs two open ends" {
  expect after_typing(plan_of("LLLLLLLL"), "g").screen.contains("That end is joined")
  expect after_typing(plan_of("WLLLLSLLLL"), "g").screen.contains("needs two open ends")
}

const figure_eight: [u8] = embed "../examples/figure-eight.json"

test "the README's example closes into a figure eight with a bridge" {
  var desk = Desk.new(json.decode_saved<Plan>(figure_eight))
  expect desk.screen.contains("20 pieces, 2 open ends")
  desk.press("g")
  expect desk.screen.contains("Distance  720 mm")
  desk.press("\r")
  expect panel_text(desk).starts_with("6 pieces, 0 mm off")
  expect panel_text(desk).contains("3 × Curve R360 30° 3 × Ramp L R360 30° +10")
  desk.press("\r")
  expect desk.screen.contains("26 pieces, 0 open ends") and not desk.screen.contains("X")
  expect desk.screen.contains("The gap is closed.")
  expect printout.text(desk.app.editor.layout).ends_with("""
    Count  Part                 Spare
        8  Straight 180             0
        6  Curve R360 30°          14
       12  Ramp L R360 30° +10      0

    """)
}
