// A slab is a short, straight strip of track with a width. Two tracks are too close wherever two
// of their slabs collide.
import ./geometry { Bounds, Point }
import ./units { nearest }

// `from` and `to` are on the center line, and `side` leads from there to the track's left edge.
pub data Slab { from: Point, to: Point, side: Point }

pub fn Slab.new(from: Point, to: Point, width: Int) -> Slab {
  ahead = to.minus(from)
  scale = F64(width) / 2.0 / F64(ahead.x).hypot(F64(ahead.y))
  side = Point { x: nearest(F64(-ahead.y) * scale), y: nearest(F64(ahead.x) * scale) }
  Slab { from, to, side }
}

pub fn Slab.middle(self) -> Point {
  Point { x: (@from.x + @to.x) / 2, y: (@from.y + @to.y) / 2, z: (@from.z + @to.z) / 2 }
}

pub fn Slab.bounds(self) -> Bounds {
  Bounds {
    left: min(@from.x, @to.x) - @side.x.abs(),
    right: max(@from.x, @to.x) + @side.x.abs(),
    near: min(@from.y, @to.y) - @side.y.abs(),
    far: max(@from.y, @to.y) + @side.y.abs(),
  }
}

// The number that's `share` parts in `whole` of the way from one to the other, times `whole`.
spec fn blend(from: Int, to: Int, share: Int, whole: Int) -> Int {
  from * (whole - share) + to * share
}

// The point that's `s` parts along a's center line is right above or below the one that's `t` parts
// along b's, and there's less than the headroom between them.
spec fn meet_too_low(a: Slab, b: Slab, headroom: Int, s: Int, t: Int, whole: Int) -> Bool {
  climb = blend(a.from.z, a.to.z, s, whole) - blend(b.from.z, b.to.z, t, whole)

  0 < whole
    and 0 <= s <= whole
    and 0 <= t <= whole
    and blend(a.from.x, a.to.x, s, whole) == blend(b.from.x, b.to.x, t, whole)
    and blend(a.from.y, a.to.y, s, whole) == blend(b.from.y, b.to.y, t, whole)
    and -headroom * whole < climb < headroom * whole
}

// The center lines cross or touch somewhere, without enough headroom there.
pub spec fn cross_too_low(a: Slab, b: Slab, headroom: Int) -> Bool {
  any s: Int, t: Int, whole: Int { meet_too_low(a, b, headroom, s, t, whole) }
}

// The slabs' ranges of x overlap, and so do their ranges of y.
pub spec fn are_abreast(a: Slab, b: Slab) -> Bool {
  min(a.from.x, a.to.x) <= max(b.from.x, b.to.x)
    and min(b.from.x, b.to.x) <= max(a.from.x, a.to.x)
    and min(a.from.y, a.to.y) <= max(b.from.y, b.to.y)
    and min(b.from.y, b.to.y) <= max(a.from.y, a.to.y)
}

// Those ranges overlap once the slabs' widths are counted.
pub spec fn are_close(a: Slab, b: Slab) -> Bool {
  (wide, deep) = (a.side.x.abs() + b.side.x.abs(), a.side.y.abs() + b.side.y.abs())

  min(a.from.x, a.to.x) - max(b.from.x, b.to.x) <= wide
    and min(b.from.x, b.to.x) - max(a.from.x, a.to.x) <= wide
    and min(a.from.y, a.to.y) - max(b.from.y, b.to.y) <= deep
    and min(b.from.y, b.to.y) - max(a.from.y, a.to.y) <= deep
}

// Returns whether the slabs overlap as seen from above, with less than the headroom between them.
// A slab that slopes counts as filling all the heights between its ends.
pub fn Slab.collides(self, other: Slab, headroom: Int) -> Bool {
  claim if cross_too_low(self, other, headroom) { result }
  claim if result { are_close(self, other) }

  // Track that's wholly above the other by the headroom is clear of it.
  claim if min(@from.z, @to.z) - max(other.from.z, other.to.z) >= headroom { not result }
  claim if min(other.from.z, other.to.z) - max(@from.z, @to.z) >= headroom { not result }

  proof crossing_slabs_overlap(self, other, headroom)

  // The directions come from the center lines, which are short. Those of a wide slab's sides would
  // overflow.
  (ahead, other_ahead) = (@to.minus(@from), other.to.minus(other.from))

  // Two rectangles overlap unless there's space between them along or across one of them.
  @bounds().touches(other.bounds())
    and min(@from.z, @to.z) - max(other.from.z, other.to.z) < headroom
    and min(other.from.z, other.to.z) - max(@from.z, @to.z) < headroom
    and not are_apart(self, other, ahead.x, ahead.y)
    and not are_apart(self, other, ahead.y, -ahead.x)
    and not are_apart(self, other, other_ahead.x, other_ahead.y)
    and not are_apart(self, other, other_ahead.y, -other_ahead.x)
}

// Returns whether the other slab overlaps this one as seen from above, and is higher by more than
// the margin.
pub fn Slab.is_under(self, other: Slab, margin: Int) -> Bool {
  min(other.from.z, other.to.z) - max(@from.z, @to.z) > margin
    and @collides(other, headroom: Int.max_value())
}

// Returns whether there's space between the slabs in the direction (x, y). It measures from a's
// start, so that nothing overflows for slabs that are near each other.
fn are_apart(a: Slab, b: Slab, x: Int, y: Int) -> Bool {
  claim if shadows_overlap(a, b, x, y) { not result }

  a_to = dot(a.to.minus(a.from), x, y)
  b_from = dot(b.from.minus(a.from), x, y)
  b_to = dot(b.to.minus(a.from), x, y)
  widths = dot(a.side, x, y).abs() + dot(b.side, x, y).abs()

  min(b_from, b_to) - max(0, a_to) > widths or min(0, a_to) - max(b_from, b_to) > widths
}

fn dot(point: Point, x: Int, y: Int) -> Int { point.x * x + point.y * y }

// Where a point's shadow falls on a line in the direction (x, y).
spec fn shadow(point: Point, origin: Point, x: Int, y: Int) -> Int {
  (point.x - origin.x) * x + (point.y - origin.y) * y
}

spec fn shadows_overlap(a: Slab, b: Slab, x: Int, y: Int) -> Bool {
  a_to = shadow(a.to, a.from, x, y)
  (b_from, b_to) = (shadow(b.from, a.from, x, y), shadow(b.to, a.from, x, y))
  min(b_from, b_to) <= max(0, a_to) and min(0, a_to) <= max(b_from, b_to)
}

// Center lines that share a point have no space between them in any direction.
pub proof fn crossing_slabs_overlap(a: Slab, b: Slab, headroom: Int) {
  claim if cross_too_low(a, b, headroom) { are_abreast(a, b) and are_level(a, b, headroom) }
  claim every x: Int, y: Int {
    if cross_too_low(a, b, headroom) { shadows_overlap(a, b, x, y) }
  }

  prove every s: Int, t: Int, whole: Int {
    if meet_too_low(a, b, headroom, s, t, whole) { are_abreast(a, b) and are_level(a, b, headroom) }
  } by {
    meeting_is_abreast(a, b, headroom, s, t, whole)
  }

  prove every x: Int, y: Int, s: Int, t: Int, whole: Int {
    if meet_too_low(a, b, headroom, s, t, whole) { shadows_overlap(a, b, x, y) }
  } by {
    meeting_casts_one_shadow(a, b, headroom, s, t, whole, x, y)
  }
}

// The slabs' ranges of height are less than the headroom apart.
pub spec fn are_level(a: Slab, b: Slab, headroom: Int) -> Bool {
  min(a.from.z, a.to.z) - max(b.from.z, b.to.z) < headroom
    and min(b.from.z, b.to.z) - max(a.from.z, a.to.z) < headroom
}

proof fn meeting_is_abreast(a: Slab, b: Slab, headroom: Int, s: Int, t: Int, whole: Int) {
  require meet_too_low(a, b, headroom, s, t, whole)
  claim are_abreast(a, b) and are_level(a, b, headroom)

  ranges_are_near(a.from.x, a.to.x, b.from.x, b.to.x, s, t, whole, 1)
  ranges_are_near(a.from.y, a.to.y, b.from.y, b.to.y, s, t, whole, 1)

  // Heights only have to be within the headroom.
  ranges_are_near(a.from.z, a.to.z, b.from.z, b.to.z, s, t, whole, headroom)
}

proof fn meeting_casts_one_shadow(
  a: Slab,
  b: Slab,
  headroom: Int,
  s: Int,
  t: Int,
  whole: Int,
  x: Int,
  y: Int,
) {
  require meet_too_low(a, b, headroom, s, t, whole)
  claim shadows_overlap(a, b, x, y)

  a_to = shadow(a.to, a.from, x, y)
  (b_from, b_to) = (shadow(b.from, a.from, x, y), shadow(b.to, a.from, x, y))

  // The point that they share has one shadow, which lies in both of theirs.
  prove blend(0, a_to, s, whole) == blend(b_from, b_to, t, whole)
}

// If two ranges have points that are less than a margin apart, so are the ranges.
proof fn ranges_are_near(
  a0: Int,
  a1: Int,
  b0: Int,
  b1: Int,
  s: Int,
  t: Int,
  whole: Int,
  margin: Int,
) {
  require 0 < whole, 0 <= s <= whole, 0 <= t <= whole
  require -margin * whole < blend(a0, a1, s, whole) - blend(b0, b1, t, whole) < margin * whole
  claim min(a0, a1) - max(b0, b1) < margin and min(b0, b1) - max(a0, a1) < margin
}
