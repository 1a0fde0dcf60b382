import ./plan { Part, Plan }
import ./samples { crossing, curved_switch, plan_of, slip }
import ./typing { Desk, after_typing, clear, down, escape, left, right }
import ./units { degree, millimeter }

test "Enter leads through a new part's fields" {
  desk = after_typing(Plan.new(), "a{right}\r360\r30\r12\r")
  expect desk.plan().parts.values()
    == [Part { shape: :curve(360 * millimeter, 30 * degree), owned: 12 }]
  expect desk.screen.contains("Curve R360 30°") and desk.screen.contains("12/12")
}

test "a switch has a hand and may have a name" {
  desk = after_typing(Plan.new(), "a{right}{right}{down}{right}{down}168\t437.5\t24.3\t2\t24612\r")
  expect desk.plan().part(1).title() == "24612 Switch R 168 R437.5 24.3°"
}

test "a wrong number keeps the form open, and Esc leaves the box as it was" {
  var desk = after_typing(Plan.new(), "a\t0\r")
  expect desk.screen.contains("Length: enter 1 to 10000 mm")
  desk.press(escape)
  expect desk.app.mode is :laying and desk.screen.contains("The box is empty")
}

test "a count can be changed, but not to fewer than are laid" {
  var desk = after_typing(plan_of("SS"), "e\t\t{clear}1\r")
  expect desk.screen.contains("More than that are on the table")
  desk.press("{clear}5\r")
  expect desk.screen.contains("3/5")
}

test "only a part that isn't laid can be deleted" {
  expect after_typing(plan_of("S"), "d").screen.contains("Take them up first")
  expect after_typing(plan_of("S"), "{down}d").plan().parts.keys() == [1, 3, 4]
  expect after_typing(Plan.new(), each("d", "e")).screen.contains("Press a to add")
}

test "the table and the slack can be set" {
  desk = after_typing(Plan.new(), "t{clear}96in\t\t\t\t{clear}0.5\r")
  expect desk.screen.contains("Table 2438.4 × 1200 mm")
  expect desk.plan().settings.slack.position == millimeter / 2
}

test "a refused Enter moves the cursor to the field that's wrong, and keeps what was typed" {
  var desk = after_typing(Plan.new(), "t{clear}5{down.repeat(3)}{clear}70\r")
  expect desk.screen.contains("Table width: enter 10 to 100000 mm")
  desk.press("000\r")
  expect desk.screen.contains("Table 5000 × 1200 mm") and desk.app.mode is :laying
  expect desk.plan().settings.headroom == 70 * millimeter
}

// Clicks on the first place where the screen shows the text.
fn click(edit desk: Desk, text: Str) {
  lines = desk.screen.lines()
  row = lines.find_where(line => line.contains(text)) else panic("it's on the screen")
  column = lines[row].cut_text(text).0.char_count()
  desk.press("\x1b[<0;{column + 1};{row + 1}M\x1b[<0;{column + 1};{row + 1}m")
}

fn chosen_kind(desk: Desk) -> Kind? {
  if desk.app.mode is :editing_part(form) { form.kind } else { none }
}

test "every kind's form fits the smallest screen, with every kind named in full" {
  kind = each(Kind.all)
  desk = after_typing(Plan.new(), "a" + right.repeat(Int(kind)))
  expect chosen_kind(desk) == kind and not desk.screen.contains("…")
  expect Kind.all.all(other => desk.screen.contains(" {other.title} "))
  expect kind.fields().all(field => desk.screen.contains("│ {field.label} "))
  expect desk.screen.contains("│ Name ") and desk.screen.contains("Esc cancel")
}

test "the arrows stop at the first and the last kind" {
  expect chosen_kind(after_typing(Plan.new(), "a{left}")) == Kind.all.first()
  expect chosen_kind(after_typing(Plan.new(), "a" + right.repeat(20))) == Kind.all.last()
}

test "a click chooses a kind, and the arrows carry on from there" {
  at = each(1..Kind.all.size)
  var desk = after_typing(Plan.new(), "a\t")
  click(edit desk, Kind.all[at].title)
  expect chosen_kind(desk) == Kind.all[at]
  desk.press(left)
  expect chosen_kind(desk) == Kind.all[at - 1]
}

// Opens a new part's form on this kind, and types these in, each followed by Enter.
fn after_entering(kind: Kind, numbers: [Str]) -> Desk {
  after_typing(Plan.new(), "a{right.repeat(Int(kind))}\r{numbers.join("\r")}\r")
}

fn is_refused(desk: Desk, reason: Str) -> Bool {
  desk.screen.contains(reason) and chosen_kind(desk) is not none and desk.app.editor.revision == 0
}

test "a crossing is entered by its two lengths and an angle of at most 90°" {
  expect after_entering(:crossing, ["168", "181", "22.5", "1"]).plan().part(1).shape == crossing
  expect after_entering(:crossing, ["180", "180", "90", "1"]).app.mode is :laying
  expect is_refused(
    after_entering(:crossing, ["180", "180", "90.001"]),
    "Angle: enter 0.001 to 90 °",
  )
}

test "a slip is entered by its length and an angle of at most 45°" {
  expect after_entering(:double_slip, ["188.3", "24.3", "1"]).plan().part(1).shape == slip
  expect after_entering(:double_slip, ["600", "45", "1"]).app.mode is :laying
  expect is_refused(after_entering(:double_slip, ["600", "45.001"]), "Angle: enter 0.001 to 45 °")
}

test "a slip whose curves are too flat is refused, until its angle is changed" {
  var desk = after_entering(:double_slip, ["1000", "5", "1"])
  expect is_refused(desk, "radius would be over 10 m. Enter a larger angle.")
  desk.press("{clear}6\r")
  expect desk.plan().part(1).title() == "Double slip 1000 6°"
}

test "a curved switch is entered by its two arcs and its lead" {
  desk = after_entering(:curved_switch, ["360", "30", "77.5", "360", "30", "1"])
  expect desk.plan().part(1).shape == curved_switch
  expect is_refused(
    after_entering(:curved_switch, ["360", "90.001"]),
    "Inner angle: enter 0.001 to 90 °",
  )
  expect is_refused(
    after_entering(:curved_switch, ["360", "90", "0", "400", "90.001"]),
    "Outer angle: enter 0.001 to 90 °",
  )
}

test "a curved switch is refused if its outer route doesn't leave the inner one" {
  tighter = after_entering(:curved_switch, ["360", "30", each("0", "77.5"), "359", "30", "1"])
  expect is_refused(tighter, "The outer radius can't be below the inner radius.")
  same = after_entering(:curved_switch, ["360", "30", "0", "360", "30", "1"])
  expect is_refused(same, "With equal radii, the lead has to be more than 0.")
}
