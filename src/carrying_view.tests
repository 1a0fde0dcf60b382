import ./samples { plan_of, pose }
import ./typing { after_typing, down, escape, left, right, up }

test "a run is slid and raised, in large steps and small" {
  desk = after_typing(plan_of("SS"), "m{up}{up}{left}>s{down}<s{right}\r")
  expect desk.plan().pieces.map(piece => piece.origin) == [pose(951, 290, 5), pose(1151, 290, 5)]
}

test "a run is turned either way" {
  expect after_typing(plan_of("SS"), "mrrrrrrrR\r").plan().pieces[0].origin == pose(1200, 0, 0, 90)
}

test "Esc puts a run back, and a new piece back in the box" {
  var desk = after_typing(plan_of("SS"), "{each("m", "n")}{up}r")
  expect desk.screen.contains("Moving")
  desk.press(escape)
  expect desk.plan() == plan_of("SS") and desk.app.mode is :laying
}

test "a new run is snapped onto the old one, and undone in one step" {
  var desk = after_typing(plan_of("SS"), "n\t")
  expect desk.screen.contains("It joins here") and desk.screen.contains("3 pieces, 2 open ends")
  desk.press("\r")
  expect desk.app.editor.survey.run_of(0).size == 3
  desk.press("u")
  expect desk.plan() == plan_of("SS")
}

test "a crossing is marked while it's carried, until it's high enough" {
  var desk = after_typing(plan_of("SSS"), "nrrrrrr{down.repeat(8)}>>>>>")
  expect desk.screen.contains("X 1 piece without headroom") and desk.screen.count("X") > 1
  desk.press(">")
  expect not desk.screen.contains("X")
}

test "there's nothing to move on an empty table" {
  expect after_typing(plan_of(""), "m").screen.contains("no track")
}
