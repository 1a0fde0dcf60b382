// Marks the places where one piece runs into another, or crosses it without enough headroom.
import ./geometry { Bounds, Point, Pose }
import ./joints { Slack, within_slack }
import ./shapes { Length, Route, Shape }
import ./slabs { Slab, are_abreast, are_close, are_level, cross_too_low, crossing_slabs_overlap }

// The room that one piece takes up.
pub type Bed {
  pub readonly shape: Shape,
  pub readonly origin: Pose,
  pub readonly ends: List<Pose>,
  pub readonly slabs: List<Slab>,
  pub readonly bounds: Bounds,
  lowest: Int,
  highest: Int,
}
  claim @ends == @shape.ends(@origin) and @ends.size == @shape.end_count()
  // Slabs lead without a break from end 0 to each of the others, so a switch has both its routes.
  claim every number in 1..@ends.size { leads(@slabs, @ends[0].point, @ends[number].point) }
  // They take no shortcut: each chord of each route has a slab.
  claim every route in @shape.routes() { covers(@slabs, route.points(@origin)) }
  claim every slab in @slabs {
    @lowest <= min(slab.from.z, slab.to.z) and max(slab.from.z, slab.to.z) <= @highest
  }
  claim every slab in @slabs { holds(@bounds, slab.from) and holds(@bounds, slab.to) }

spec fn holds(bounds: Bounds, point: Point) -> Bool {
  bounds.left <= point.x <= bounds.right and bounds.near <= point.y <= bounds.far
}

// There's a slab from each of the points to the next.
spec fn covers(slabs: [Slab], points: [Point]) -> Bool {
  every at in 1..points.size {
    any slab in slabs { slab.from == points[at - 1] and slab.to == points[at] }
  }
}

spec fn leads(slabs: [Slab], from: Point, to: Point) -> Bool {
  any points: List<Point> {
    points.size >= 2
      and points[0] == from
      and points[points.size - 1] == to
      and covers(slabs, points)
  }
}

fn slabs_of(routes: [Route], origin: Pose, width: Length) -> List<Slab> {
  claim every route in routes { covers(result, route.points(origin)) }

  var slabs = List<Slab>()
  for route in routes {
    points = route.points(origin)
    for at in 1..points.size { slabs.push(Slab.new(points[at - 1], points[at], width)) }
  }

  slabs
}

pub fn Bed.new(shape: Shape, origin: Pose, width: Length) -> Bed {
  claim result.shape == shape and result.origin == origin

  slabs = slabs_of(shape.routes(), origin, width)
  var bounds = Bounds.around(origin.point), lowest = origin.point.z, highest = origin.point.z
  for slab in slabs {
    bounds = bounds.union(slab.bounds())
    lowest = min(lowest, min(slab.from.z, slab.to.z))
    highest = max(highest, max(slab.from.z, slab.to.z))
  }

  Bed { shape, origin, ends: shape.ends(origin), slabs, bounds, lowest, highest }
}

// Most pairs of beds are ruled out here, including the turns of a helix.
fn Bed.is_near(self, other: Bed, headroom: Int) -> Bool {
  @bounds.touches(other.bounds)
    and @lowest - other.highest < headroom
    and other.lowest - @highest < headroom
}

// Returns a point halfway along the piece's first route.
pub fn Bed.middle(self) -> Point {
  last = @slabs.find_where(slab => slab.to == @ends[1].point) else panic("a route leads to end 1")
  if last % 2 == 0 { @slabs[last / 2].middle() } else { @slabs[last / 2].to }
}

pub fn Bed.is_raised(self) -> Bool { @ends.any(end => end.point.z > 0) }

pub fn Bed.has_end_at(self, point: Point) -> Bool { @ends.any(end => end.point == point) }

// Returns whether the slab is at this end of its piece, or within the slack of it.
fn is_at_end(slab: Slab, end: Pose, slack: Slack) -> Bool {
  around_end = Bounds.around(end.point).grown(slack.position)
  around_end.touches(Bounds.around(slab.from)) or around_end.touches(Bounds.around(slab.to))
}

spec fn is_near(point: Point, end: Pose, slack: Slack) -> Bool {
  (point.x - end.point.x).abs() <= slack.position
    and (point.y - end.point.y).abs() <= slack.position
}

// The slab is at the bed's end with this number, or within the slack of it.
pub spec fn lies_at(bed: Bed, slab: Slab, number: Int, slack: Slack) -> Bool {
  bed.ends.get(number) is some(end)
    and (is_near(slab.from, end, slack) or is_near(slab.to, end, slack))
}

// Two pieces touch where their ends meet, and may overlap there by the slack. That's no crossing.
spec fn form_joint(a: Bed, a_slab: Slab, b: Bed, b_slab: Slab, slack: Slack) -> Bool {
  any a_end in a.ends, b_end in b.ends {
    within_slack(a_end, b_end, slack)
      and (is_near(a_slab.from, a_end, slack) or is_near(a_slab.to, a_end, slack))
      and (is_near(b_slab.from, b_end, slack) or is_near(b_slab.to, b_end, slack))
  }
}

fn is_joint(a: Bed, a_slab: Slab, b: Bed, b_slab: Slab, slack: Slack) -> Bool {
  claim if result { form_joint(a, a_slab, b, b_slab, slack) }

  for a_end in a.ends {
    if not is_at_end(a_slab, a_end, slack) { continue }
    for b_end in b.ends {
      if is_at_end(b_slab, b_end, slack) and slack.allows(a_end, b_end) { return true }
    }
  }

  false
}

pub data Limits { headroom: Length, slack: Slack }

// This slab of a bed crosses the other bed without enough headroom.
spec fn needs_mark(bed: Bed, slab: Slab, other: Bed, limits: Limits) -> Bool {
  any crossed in other.slabs {
    cross_too_low(slab, crossed, limits.headroom)
      and not form_joint(bed, slab, other, crossed, limits.slack)
  }
}

spec fn crowds(slab: Slab, other: Bed, headroom: Int) -> Bool {
  any near in other.slabs { are_close(slab, near) and are_level(slab, near, headroom) }
}

fn runs_into(bed: Bed, slab: Slab, other: Bed, limits: Limits) -> Bool {
  claim if needs_mark(bed, slab, other, limits) { result }
  claim if result { crowds(slab, other, limits.headroom) }

  prove every crossed in other.slabs {
    if cross_too_low(slab, crossed, limits.headroom) { are_abreast(slab, crossed) }
  } by {
    crossing_slabs_overlap(slab, crossed, limits.headroom)
  }

  slab.bounds().touches(other.bounds)
    and other.slabs.any(
      crossed => slab.collides(crossed, limits.headroom)
        and not is_joint(bed, slab, other, crossed, limits.slack)
    )
}

// `marks` has, for each bed, its slabs that run into an earlier bed.
pub type Clearance {
  pub readonly limits: Limits,
  pub readonly beds: List<Frozen<Bed>> = [],
  pub readonly marks: List<List<Slab>> = [],
}
  claim @marks.size == @beds.size
  // Tracks that cross without enough headroom are always marked.
  claim every later in 0..@beds.size, earlier in 0..later, slab in @beds[later].slabs {
    if needs_mark(@beds[later].value, slab, @beds[earlier].value, @limits) {
      @marks[later].has(slab)
    }
  }
  // A mark is on its own piece, and near an earlier piece that's less than the headroom from it.
  claim every later in 0..@beds.size, slab in @marks[later] {
    @beds[later].slabs.has(slab)
      and any earlier in 0..later { crowds(slab, @beds[earlier].value, @limits.headroom) }
  }

pub fn Clearance.new(limits: Limits) -> Clearance { Clearance { limits } }

pub fn Clearance.add(edit self, take bed: Bed) {
  claim @limits == old @limits and @beds == old @beds + [Frozen.of(bed)]

  @marks.push(marks_for(bed, @beds, @limits))
  @beds.push(Frozen.of(bed))
}

fn marks_for(bed: Bed, others: [Frozen<Bed>], limits: Limits) -> List<Slab> {
  claim every other in others, slab in bed.slabs {
    if needs_mark(bed, slab, other.value, limits) { result.has(slab) }
  }

  claim every slab in result {
    bed.slabs.has(slab) and any other in others { crowds(slab, other.value, limits.headroom) }
  }

  prove every other in others, slab in bed.slabs, crossed in other.slabs {
    if cross_too_low(slab, crossed, limits.headroom) {
      are_abreast(slab, crossed) and are_level(slab, crossed, limits.headroom)
    }
  } by {
    crossing_slabs_overlap(slab, crossed, limits.headroom)
  }

  nearby = others.filter(other => bed.is_near(other.value, limits.headroom))
  bed.slabs.filter(slab => nearby.any(other => runs_into(bed, slab, other.value, limits)))
}
