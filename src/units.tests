test "lengths are read in millimeters or inches" {
  expect parse_length("168") == 168 * millimeter
  expect parse_length(" 77.5 mm ") == 77_500_000
  expect parse_length("9in") == 228_600_000
  expect parse_length("9.125\"") == 231_775_000
}

test "what isn't a length is refused" {
  expect parse_length(each("", "mm", "in", "12 cm", "1,5", "nan", "90000000000000in")) is none
}

test "angles are read in degrees" {
  expect parse_angle("22.5") == 22_500 and parse_angle("30°") == 30 * degree
  expect parse_angle(each("", "left", "1.0001")) is none
}

test "what's shown for editing reads back the same" (number: Int) {
  expect parse_length(length_text(number)) == number
  expect parse_angle(angle_text(number)) == number
}

test "a measurement is rounded" {
  expect measured_text(1_234_567) == "1.23" and measured_text(199_999_999) == "200"
}
