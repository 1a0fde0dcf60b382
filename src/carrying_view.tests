import json
import ./parts_list
import ./plan { Part, Plan }
import ./samples {
  curved_switch, h0_plan, lay_only, lay_run, plan_of, plan_with_three_straights, pose,
  short_straight, slip, straights, switches,
}
import ./shapes { Shape }
import ./typing { Desk, after_typing, down, escape, left, right, shift_tab, up }
import ./units { degree, millimeter }

test "a run is slid and raised, in large steps and small" {
  desk = after_typing(plan_of("SS"), "m{up}{up}{left}>s{down}<s{right}\r")
  expect desk.plan().pieces.map(piece => piece.origin) == [pose(951, 290, 5), pose(1151, 290, 5)]
}

test "a run is turned either way" {
  expect after_typing(plan_of("SS"), "mrrrrrrrR\r").plan().pieces[0].origin == pose(1200, 0, 0, 90)
}

test "Esc puts a run back, and a new piece back in the box" {
  var desk = after_typing(plan_of("SS"), "{each("m", "n")}{up}r")
  expect desk.screen.contains("Moving")
  desk.press(escape)
  expect desk.plan() == plan_of("SS") and desk.app.mode is :laying
}

test "a new run is snapped onto the old one, and undone in one step" {
  var desk = after_typing(plan_of("SS"), "n\t")
  expect desk.screen.contains("It joins here") and desk.screen.contains("3 pieces, 2 open ends")
  desk.press("\r")
  expect desk.app.editor.layout.survey.run_of(0).size == 3
  desk.press("u")
  expect desk.plan() == plan_of("SS")
}

test "Shift-Tab snaps a run onto the open end before, and Space puts it down" {
  var desk = after_typing(plan_with_three_straights(), "m\t")
  expect desk.screen.contains("Held at (500, 500)")
  desk.press(shift_tab)
  expect desk.screen.contains("Held at (1172, 500), height 0, facing 180°. It joins here.")
  desk.press(" ")
  expect desk.app.mode is :laying and desk.screen.contains("3 pieces, 4 open ends")
}

test "a crossing is marked while it's carried, until it's high enough" {
  var desk = after_typing(plan_of("SSS"), "nrrrrrr{down.repeat(8)}>>>>>")
  expect desk.screen.contains("X 1 piece without headroom") and desk.screen.count("X") > 1
  desk.press(">")
  expect not desk.screen.contains("X")
}

test "there's nothing to move on an empty table" {
  expect after_typing(plan_of(""), "m").screen.contains("no track")
}

// The cursor starts on its far end, and Tab takes it to (500, 500).
fn bend() -> Plan { h0_plan("SLLL") }

fn open_ends(desk: Desk) -> List<Text> {
  survey = desk.app.shown_survey()
  survey.open_ends().map(end => wording.place(survey.pose(end))).sorted()
}

const near_end = "(500, 500), height 0, facing 180°"

test "v mirrors a run by either end, and the plan is read back the same" {
  near = after_typing(bend(), "\tmv\r")
  expect open_ends(near) == ["(1028, 140), height 0, facing 270°", near_end]
  expect near.screen.lines().any(line => line.trim() == "4 pieces, 2 open ends")
  expect json.decode_saved<Plan>(json.encode(near.plan())) == near.plan()

  far = after_typing(bend(), "mv\r")
  expect open_ends(far) == ["(1028, 860), height 0, facing 90°", "(1556, 500), height 0, facing 0°"]
  expect far.screen.contains("Open end at (1028, 860), height 0, facing 90°")
}

test "a mirrored run slides and turns the same ways" {
  expect open_ends(after_typing(bend(), "\tm{each("v{up}", "{up}v")}\r"))
    == ["(1028, 190), height 0, facing 270°", "(500, 550), height 0, facing 180°"]

  var desk = after_typing(bend(), "\tm{each("vr", "rv")}")
  expect desk.screen.lines().any(line => line.starts_with("Held") and line.contains("facing 195°"))
  desk.press("\r")
  expect open_ends(desk).map(end => end.cut_last(' ').1 else "").sorted() == ["195°", "285°"]
}

test "a run that's snapped on stays so when it's mirrored" {
  var plan = bend()
  _ = lay_run(edit plan, pose(1400, 600), "S")
  var desk = after_typing(plan, "\tm{each("\t\tv", "v\t\t", "\tv\t", "\t\tvff")}")
  expect desk.screen.contains("It joins here")
  desk.press("\r")
  expect desk.screen.contains("5 pieces, 2 open ends")
  expect open_ends(desk)
    == ["(1400, 600), height 0, facing 180°", "(2096, 240), height 0, facing 270°"]
}

test "mirroring changes no height" {
  var desk = after_typing(h0_plan("UL"), "\tm")
  expect open_ends(desk) == [near_end, "(848, 548.23), height 20, facing 30°"]
  desk.press("v\r")
  expect open_ends(desk) == [near_end, "(848, 451.77), height 20, facing 330°"]
}

test "a mirrored slip keeps the track that's on it" {
  var plan = Plan.new()
  lay_only(edit plan, slip, pose(500, 500))
  lay_only(edit plan, short_straight, slip.ends(pose(500, 500))[3])
  expect open_ends(Desk.new(plan)).has("(833.07, 607.88), height 0, facing 24.3°")
  expect open_ends(after_typing(plan, "\tmv\r")) == [
    near_end,
    "(508.34, 538.74), height 0, facing 155.7°",
    "(688.3, 500), height 0, facing 0°",
    "(833.07, 392.12), height 0, facing 335.7°",
  ]
}

test "a circle is mirrored by a joint, and marked at once where it's off the table" {
  var desk = after_typing(h0_plan("L".repeat(12), pose(1200, 340)), "m")
  expect desk.screen.contains("Held at (1200, 340)") and not desk.screen.contains("!")
  for key in ["v", "\r"] {
    desk.press(key)
    expect desk.screen.contains("! 8 pieces off the table  12 pieces, 0 open ends")
  }

  for piece in desk.plan().pieces {
    expect (piece.origin.point.distance_to(pose(1200, -20).point) - 360 * millimeter).abs() < 20
  }
}

test "mirroring is taken back by Esc, another v or one u" {
  expect after_typing(bend(), "\tm{each("v{escape}", "vv\r")}").plan() == bend()

  var desk = after_typing(bend(), "\tmv{up}\ru")
  expect desk.plan() == bend()
  desk.press("U")
  expect open_ends(desk).has("(1028, 190), height 0, facing 270°")
}

test "a new curve is mirrored, and the cursor goes on to its far end" {
  desk = after_typing(h0_plan(""), "{down}nv\r")
  expect desk.screen.contains("Open end at (1380, 551.77), height 0, facing 330°")
}

test "a switch is swapped for one of the other hand, in the box and the parts list" {
  var plan = plan_of("SW")
  shape = Shape.switch(200 * millimeter, 400 * millimeter, 30 * degree, :left)
  twin = plan.add_part(Part { shape, owned: 1 })
  var desk = after_typing(plan, "mv\r")
  expect parts_list.of(desk.plan()).map(line => line.part) == [straights, twin]
  expect (desk.plan().spare(switches), desk.plan().spare(twin)) == (2, 0)
  desk.press("u")
  expect desk.plan() == plan
}

test "the screen names the piece that the box is short of, and the run stays as it was" {
  var plan = Plan.new()
  lay_only(edit plan, curved_switch, pose(500, 500))
  var desk = after_typing(plan, "mv")
  expect desk.screen.contains(
    "Too few in the box to mirror it: Curved switch R R360 30° / 77.5 + R360 30°"
  )

  desk.press("\r")
  expect desk.plan() == plan and desk.app.mode is :laying
}

test "the panel for moving lists v, and all of it fits" {
  screen = after_typing(bend(), "m").screen
  expect screen.contains("v       mirror at the held end") and screen.contains("by another end")
}

test "outside of moving, v does nothing" {
  var desk = after_typing(bend(), each("", "g", "g\r", "?"))
  screen = copy desk.screen
  desk.press("v")
  expect desk.screen == screen and desk.app.editor.revision == 0
}

test "a Tab that's refused leaves the run held by its joint" {
  var desk = after_typing(bend(), "[m")
  expect desk.screen.contains("Held at (979.77, 680)")
  if each(false, true) {
    desk.press("\t")
    expect desk.screen.contains("No other track has an open end.")
  }

  desk.press("v\r")
  expect open_ends(desk)
    == ["(1063.77, 174.51), height 0, facing 300°", "(1111.54, 811.77), height 0, facing 30°"]
}
