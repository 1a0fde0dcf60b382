import ./samples { plan_of }
import ./typing { Desk }

test "the screen shows the table, the box and the keys" {
  screen = Desk.new(plan_of("SL")).screen
  expect screen.contains("Table 2400 × 1200 mm") and screen.contains("quit")
  expect screen.lines().any(line => line.contains("Straight 200") and line.contains("19/20"))
}

test "a screen of any size can be drawn" (columns: u8, rows: u8) {
  expect Desk.new(plan_of("SL"), (Int(columns), Int(rows))).screen.lines().size <= rows
}
