// Draws the table from above. Every warning is a character as well as a color.
import extra/tui { Frame, Style }
import ./clearance { Bed }
import ./dots { Dots, Ink, walk_line }
import ./geometry { Bounds, Heading, Point, Pose }
import ./survey { Survey }
import ./units { degree, nearest }

pub const max_zoom = 6

// Each step doubles the scale. At 0 the table and all of the track fit.
pub type Zoom = Int where 0 <= it <= max_zoom

// Track that's at least this many dots wide is drawn as two rails.
const min_rail_spacing = 2.5

const low_crossing = Style { color: :red, bold: true }
const arrows = ["→", "↗", "↑", "↖", "←", "↙", "↓", "↘"]

// A character that points at something.
pub data Pin { point: Point, symbol: Text }

// What's drawn on top of the track. A map that's zoomed in follows the last pin.
pub data Overlay {
  selected: Set<Size> = Set(),
  previews: List<Bed> = [],
  pins: List<Pin> = [],
  zoom: Zoom = 0,
}

pub fn Pin.arrow(pose: Pose) -> Pin { Pin { point: pose.point, symbol: arrow(pose.heading) } }

fn arrow(heading: Heading) -> Str { arrows[(2 * heading + 45 * degree) / (90 * degree) % 8] }

// `center` is in the middle of a frame that has this many dots each way.
type Viewport { center: Point, dot_size: F64, width: Int, height: Int }

fn Viewport.new(survey: Survey, overlay: Overlay, frame: Frame) -> Viewport {
  whole = survey.extent()
  (width, height) = (2 * frame.columns, 4 * frame.rows)
  fitting = max(
    F64(whole.right - whole.left) / F64(width - 1),
    F64(whole.far - whole.near) / F64(height - 1),
  )
  center = if overlay.zoom > 0 and overlay.pins.last() is some(pin) {
    pin.point
  } else {
    whole.center()
  }

  Viewport { center, dot_size: fitting / F64(1 << overlay.zoom), width, height }
}

fn Viewport.dot(self, point: Point) -> (Int, Int) {
  offset = point.minus(@center)
  (
    nearest(F64(@width - 1) / 2.0 + F64(offset.x) / @dot_size),
    nearest(F64(@height - 1) / 2.0 - F64(offset.y) / @dot_size),
  )
}

// Returns the dots on either side of a point on a center line.
fn Viewport.rails(self, point: Point, side: Point) -> ((Int, Int), (Int, Int)) {
  (@dot(point.plus(side)), @dot(point.minus(side)))
}

fn Viewport.cell(self, point: Point) -> (Int, Int) {
  (x, y) = @dot(point)
  (x.floor_div(2), y.floor_div(4))
}

fn Viewport.put(self, edit frame: Frame, point: Point, symbol: Str, style: Style) {
  (column, row) = @cell(point)
  frame.put(column, row, symbol, style)
}

pub fn draw(edit frame: Frame, survey: Survey, overlay: Overlay) {
  if frame.columns == 0 or frame.rows == 0 { return }

  viewport = Viewport.new(survey, overlay, frame)
  has_rails = F64(survey.settings.track_width) >= min_rail_spacing * viewport.dot_size
  var dots = Dots.new(frame.columns, frame.rows)
  draw_table(edit dots, viewport, survey.settings.tabletop())
  for bed in overlay.previews { draw_bed(edit dots, viewport, bed, has_rails, :preview) }
  for piece in 0..survey.piece_count() {
    draw_bed(edit dots, viewport, survey.bed(piece), has_rails, ink_of(survey, overlay, piece))
  }

  dots.paint(edit frame)
  draw_symbols(edit frame, viewport, survey, overlay.pins)
}

// Level pieces take turns at two colors, to show where one ends.
fn ink_of(survey: Survey, overlay: Overlay, piece: Size) -> Ink {
  if overlay.selected.has(piece) { return :selected }
  if survey.is_off_table(piece) { return :astray }
  if survey.bed(piece).is_raised() { return :raised }
  if piece % 2 == 0 { :track } else { :other_track }
}

// The edge is dotted, so that it can't be taken for track.
fn draw_table(edit dots: Dots, viewport: Viewport, top: Bounds) {
  (left, far) = viewport.dot(Point { x: top.left, y: top.far })
  (right, near) = viewport.dot(Point { x: top.right, y: top.near })
  for x in left..=right by 2 {
    dots.set(x, far, :edge)
    dots.set(x, near, :edge)
  }

  for y in far..=near by 2 {
    dots.set(left, y, :edge)
    dots.set(right, y, :edge)
  }
}

fn draw_bed(edit dots: Dots, viewport: Viewport, bed: Bed, has_rails: Bool, ink: Ink) {
  for slab in bed.slabs {
    if not has_rails {
      dots.line(viewport.dot(slab.from), viewport.dot(slab.to), ink)
      continue
    }

    (from_left, from_right) = viewport.rails(slab.from, slab.side)
    (to_left, to_right) = viewport.rails(slab.to, slab.side)
    dots.line(from_left, to_left, ink)
    dots.line(from_right, to_right, ink)
    if bed.has_end_at(slab.from) { dots.line(from_left, from_right, ink) }
    if bed.has_end_at(slab.to) { dots.line(to_left, to_right, ink) }
  }
}

fn draw_symbols(edit frame: Frame, viewport: Viewport, survey: Survey, pins: [Pin]) {
  for end in survey.open_ends() {
    viewport.put(edit frame, survey.pose(end).point, "o", Style { color: :green, bold: true })
  }

  for piece in 0..survey.piece_count() {
    if survey.is_off_table(piece) {
      viewport.put(edit frame, survey.bed(piece).middle(), "!", Ink.astray.style)
    }
  }

  for pin in pins {
    viewport.put(edit frame, pin.point, pin.symbol, Style { ..Ink.selected.style, reverse: true })
  }

  // These come last, so that nothing can hide one. A whole slab is marked, since a map that's
  // zoomed in may show only a part of it.
  pinned = pins.map(pin => viewport.cell(pin.point))
  for slab in survey.marked_slabs() {
    walk_line(viewport.cell(slab.from), viewport.cell(slab.to), (column, row) => {
      frame.put(column, row, "X", Style { ..low_crossing, reverse: pinned.has((column, row)) })
    })
  }
}
