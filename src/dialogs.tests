import ./plan { Part, Plan }
import ./samples { plan_of }
import ./typing { after_typing, clear, down, escape, left, right }
import ./units { degree, millimeter }

test "Enter leads through a new part's fields" {
  desk = after_typing(Plan.new(), "a{right}\r360\r30\r12\r")
  expect desk.plan().parts.values()
    == [Part { shape: :curve(360 * millimeter, 30 * degree), owned: 12 }]
  expect desk.screen.contains("Curve R360 30°") and desk.screen.contains("12/12")
}

test "a switch has a hand and may have a name" {
  desk = after_typing(Plan.new(), "a{right}{right}{down}{right}{down}168\t437.5\t24.3\t2\t24612\r")
  expect desk.plan().part(1).title() == "24612 Switch R 168 R437.5 24.3°"
}

test "a wrong number keeps the form open, and Esc leaves the box as it was" {
  var desk = after_typing(Plan.new(), "a\t0\r")
  expect desk.screen.contains("Length: enter 1 to 10000 mm")
  desk.press(escape)
  expect desk.app.mode is :laying and desk.screen.contains("The box is empty")
}

test "a count can be changed, but not to fewer than are laid" {
  var desk = after_typing(plan_of("SS"), "e\t\t{clear}1\r")
  expect desk.screen.contains("More than that are on the table")
  desk.press("{clear}5\r")
  expect desk.screen.contains("3/5")
}

test "only a part that isn't laid can be deleted" {
  expect after_typing(plan_of("S"), "d").screen.contains("Take them up first")
  expect after_typing(plan_of("S"), "{down}d").plan().parts.keys() == [1, 3, 4]
  expect after_typing(Plan.new(), each("d", "e")).screen.contains("Press a to add")
}

test "the table and the slack can be set" {
  desk = after_typing(Plan.new(), "t{clear}96in\t\t\t\t{clear}0.5\r")
  expect desk.screen.contains("Table 2438.4 × 1200 mm")
  expect desk.plan().settings.slack.position == millimeter / 2
}
