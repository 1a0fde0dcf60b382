// A picture in braille characters, each of which is two dots wide and four tall. On most terminals
// that makes the dots square.
import extra/tui { Frame, Style }

const blank_braille = 0x2800

// The bit for each dot of a character, by its row and then its column.
const dot_bits: [[u8; 2]; 4] = [[0x01, 0x08], [0x02, 0x10], [0x04, 0x20], [0x40, 0x80]]

// A character has just one color, so where inks share one, the latest in this table wins.
pub table Ink | style: Style {
  edge        | Style { dim: true }
  preview     | Style { color: :green }
  track       | Style {}
  other_track | Style { color: :blue }
  raised      | Style { color: :yellow }
  astray      | Style { color: :magenta }
  selected    | Style { color: :cyan, bold: true }
}

data Cell { bits: u8 = 0, ink: Ink = :edge }

pub type Dots { columns: Size, rows: Size, cells: List<Cell> }

pub fn Dots.new(columns: Size, rows: Size) -> Dots {
  Dots { columns, rows, cells: List.filled(columns * rows, Cell {}) }
}

// (0, 0) is the top left dot. Dots outside the picture are left out.
pub fn Dots.set(edit self, x: Int, y: Int, ink: Ink) {
  if not (0 <= x < 2 * @columns and 0 <= y < 4 * @rows) { return }

  edit cell = @cells[y / 4 * @columns + x / 2]
  cell.bits |= dot_bits[y % 4][x % 2]
  if Int(ink) > Int(cell.ink) { cell.ink = ink }
}

pub fn Dots.line(edit self, from: (Int, Int), to: (Int, Int), ink: Ink) {
  walk_line(from, to, (x, y) => @set(x, y, ink))
}

// Visits each dot of a line, including both of its ends.
pub fn walk_line(from: (Int, Int), to: (Int, Int), visit: fn(Int, Int)) {
  (dx, dy) = (to.0 - from.0, to.1 - from.1)
  steps = max(max(dx.abs(), dy.abs()), 1)
  for step in 0..=steps {
    x = from.0 + (2 * dx * step + steps).floor_div(2 * steps)
    y = from.1 + (2 * dy * step + steps).floor_div(2 * steps)
    visit(x, y)
  }
}

pub fn Dots.paint(self, edit frame: Frame) {
  for at, cell in @cells {
    if cell.bits == 0 { continue }
    char = Char.of(u32(blank_braille + Int(cell.bits))) else panic("all 256 are characters")
    frame.put(at % @columns, at / @columns, "{char}", cell.ink.style)
  }
}

test "a line is drawn in dots, and clipped" {
  var dots = Dots.new(2, 1), frame = Frame.new((2, 1))
  dots.line((-5, -5), (9, 9), :track)
  dots.paint(edit frame)
  expect frame.text().trim() == "⠑⢄"
}
