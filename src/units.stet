// Lengths and angles are whole numbers, so that the rules about them are exact. A length counts
// nanometers, which keeps the rounding of sines and cosines far below anything that's shown, and an
// angle counts thousandths of a degree.

pub const micrometer = 1000
pub const millimeter = 1_000_000
pub const meter = 1000 * millimeter
pub const degree = 1000
pub const half_turn = 180 * degree
pub const full_turn = 360 * degree

type Millimeters = Decimal(6)
type Inches = Decimal(5)
type Degrees = Decimal(3)

// The last place of `Inches`, in nanometers.
const inch_unit = 254

// Reads millimeters, as in "168" or "168 mm", or inches, as in "9in" or `9"`.
pub fn parse_length(text: Str) -> Int? {
  trimmed = text.trim()
  if (trimmed.strip_suffix("in") else trimmed.strip_suffix("\"")) is some(number) {
    inches = try Inches.read(number.trim())
    return inches.units.checked_mul(inch_unit)
  }

  Millimeters.read(trimmed.trim_suffix("mm").trim())?.units
}

pub fn parse_angle(text: Str) -> Int? { Degrees.read(text.trim().trim_suffix("°"))?.units }

// Returns the exact number of millimeters, which `parse_length` reads back.
pub fn length_text(length: Int) -> Text {
  Millimeters.units(length).text().without_trailing_zeros()
}

// Returns a length that was worked out, and not typed, to a hundredth of a millimeter.
pub fn measured_text(length: Int) -> Text {
  rounded = Millimeters.units(length).round(2, :half_up) else panic("no track is that long")
  length_text(rounded.units)
}

pub fn angle_text(angle: Int) -> Text { Degrees.units(angle).text().without_trailing_zeros() }

pub fn radians(angle: F64) -> F64 { (angle / F64(degree)).to_radians() }

pub fn nearest(length: F64) -> Int { length.round().to_int() else panic("no track is that long") }
