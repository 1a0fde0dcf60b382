// Marks the places where one piece runs into another, or crosses it without enough headroom.
import ./geometry { Bounds, Point, Pose }
import ./joints { Joint, Slack }
import ./shapes { Length, Route, Shape, can_drive }
import ./slabs { Slab, are_abreast, are_close, are_level, cross_too_low, crossing_slabs_overlap }

// A piece may have thousands of slabs, so they're looked through in stretches of this many.
const slabs_per_stretch = 24

// The room that one piece takes up. `stretches` has a rectangle around each stretch of its slabs.
pub type Bed {
  pub readonly shape: Shape,
  pub readonly origin: Pose,
  pub readonly width: Length,
  pub readonly ends: List<Pose>,
  pub readonly slabs: List<Slab>,
  pub readonly bounds: Bounds,
  stretches: List<Bounds>,
  pub readonly lowest: Int,
  pub readonly highest: Int,
}
  claim @ends == @shape.ends(@origin) and @ends.size == @shape.end_count()
  // Slabs lead without a break wherever a train can go, so a switch has both its routes.
  claim every to in 0..@ends.size, from in 0..to {
    if can_drive(@shape, from, to) { leads(@slabs, @ends[from].point, @ends[to].point) }
  }
  // They take no shortcut: each chord of each route has a slab.
  claim every route in @shape.routes() { covers(@slabs, route.points(@ends)) }
  claim every slab in @slabs {
    @lowest <= min(slab.from.z, slab.to.z) and max(slab.from.z, slab.to.z) <= @highest
  }
  claim every slab in @slabs { holds(@bounds, slab.from) and holds(@bounds, slab.to) }
  // Every route has the whole width, and the bounds take that in.
  claim every slab in @slabs { has_width(slab, @width) }
  claim every slab in @slabs { @bounds.contains(slab.bounds()) }
  claim encloses(@stretches, @slabs)

spec fn encloses(stretches: [Bounds], slabs: [Slab]) -> Bool {
  every at, slab in slabs {
    stretches.get(at / slabs_per_stretch) is some(around) and around.contains(slab.bounds())
  }
}

spec fn has_width(slab: Slab, width: Int) -> Bool { slab == Slab.new(slab.from, slab.to, width) }

spec fn holds(bounds: Bounds, point: Point) -> Bool {
  bounds.left <= point.x <= bounds.right and bounds.near <= point.y <= bounds.far
}

// There's a slab from each of the points to the next.
spec fn covers(slabs: [Slab], points: [Point]) -> Bool {
  every at in 1..points.size {
    any slab in slabs { slab.from == points[at - 1] and slab.to == points[at] }
  }
}

spec fn leads(slabs: [Slab], from: Point, to: Point) -> Bool {
  any points: List<Point> {
    points.size >= 2
      and points[0] == from
      and points[points.size - 1] == to
      and covers(slabs, points)
  }
}

fn slabs_of(routes: [Route], ends: [Pose], width: Length) -> List<Slab> {
  claim every route in routes { covers(result, route.points(ends)) }
  claim every route in routes { leads(result, ends[route.from].point, ends[route.to].point) }
  claim every slab in result { has_width(slab, width) }

  var slabs = List<Slab>()
  for route in routes {
    points = route.points(ends)
    for at in 1..points.size { slabs.push(Slab.new(points[at - 1], points[at], width)) }
  }

  slabs
}

fn stretches_of(slabs: [Slab]) -> List<Bounds> {
  claim encloses(result, slabs)

  var stretches = List<Bounds>()
  for at, slab in slabs {
    invariant stretches.size == at.ceil_div(slabs_per_stretch) and encloses(stretches, slabs[..at])

    if at % slabs_per_stretch == 0 { stretches.push(slab.bounds()) }
    edit around = stretches[at / slabs_per_stretch]
    around = around.union(slab.bounds())
  }

  stretches
}

pub fn Bed.new(shape: Shape, origin: Pose, width: Length) -> Bed {
  claim result.shape == shape and result.origin == origin and result.width == width

  ends = shape.ends(origin)
  slabs = slabs_of(shape.routes(), ends, width)
  var bounds = Bounds.around(origin.point), lowest = origin.point.z, highest = origin.point.z
  for slab in slabs {
    bounds = bounds.union(slab.bounds())
    lowest = min(lowest, min(slab.from.z, slab.to.z))
    highest = max(highest, max(slab.from.z, slab.to.z))
  }

  stretches = stretches_of(slabs)
  Bed { shape, origin, width, ends, slabs, bounds, stretches, lowest, highest }
}

// Most pairs of beds are ruled out here, including the turns of a helix, and a long curve that
// goes around this bed.
fn Bed.may_collide(self, other: Bed, headroom: Int) -> Bool {
  @bounds.touches(other.bounds)
    and @lowest - other.highest < headroom
    and other.lowest - @highest < headroom
    and other.stretches.any(around => around.touches(@bounds))
}

// Returns the slabs that one of `stretches` is around.
fn Bed.stretch(self, at: Size) -> [Slab] {
  claim every position, slab in @slabs {
    if position / slabs_per_stretch == at { result.has(slab) }
  }

  claim every slab in result { @slabs.has(slab) }

  @slabs[at * slabs_per_stretch..].first_items(slabs_per_stretch)
}

// Returns whether the test passes for a slab in one of the stretches that touch this rectangle.
inline fn Bed.any_slab_near(self, area: Bounds, test: fn(Slab) -> Bool) -> Bool {
  if not @bounds.touches(area) { return false }
  for at, around in @stretches {
    if around.touches(area) and @stretch(at).any(slab => test(slab)) { return true }
  }

  false
}

// Returns a rectangle around the true track, which `bounds` only comes close to.
pub fn Bed.footprint(self) -> Bounds {
  var footprint = Bounds.around(@origin.point)
  for route in @shape.routes() { footprint = footprint.union(route.footprint(@ends, @width)) }
  footprint
}

// Returns a point halfway along the piece's first route.
pub fn Bed.middle(self) -> Point {
  far_end = @ends[@shape.far_end(0)].point
  last = @slabs.find_where(slab => slab.to == far_end) else panic("a route leads there")
  if last % 2 == 0 { @slabs[last / 2].middle() } else { @slabs[last / 2].to }
}

// Returns the slabs that one of these beds lies over, higher by more than the margin.
pub fn Bed.slabs_under(self, others: [Frozen<Bed>], margin: Int) -> List<Slab> {
  above = others.filter(other => other.highest - @lowest > margin and other.bounds.touches(@bounds))
  @slabs.filter(slab => {
    above.any(other => other.any_slab_near(slab.bounds(), upper => slab.is_under(upper, margin)))
  })
}

pub fn Bed.is_raised(self) -> Bool { @ends.any(end => end.point.z > 0) }

pub fn Bed.has_end_at(self, point: Point) -> Bool { @ends.any(end => end.point == point) }

// One of the bed's slabs is on a route to the end with this number, and within the slack of that
// end.
pub spec fn lies_at(bed: Bed, slab: Slab, number: Int, slack: Slack) -> Bool {
  opaque

  bed.ends.get(number) is some(end)
    and (is_around_end(slab.from, end, slack) or is_around_end(slab.to, end, slack))
    and ((every route in bed.shape.routes() { route.has_end(number) })
      or any route in bed.shape.routes() {
        route.has_end(number)
          and route.points(bed.ends).has(slab.from)
          and route.points(bed.ends).has(slab.to)
      })
}

spec fn is_around_end(point: Point, end: Pose, slack: Slack) -> Bool {
  (point.x - end.point.x).abs() <= slack.position
    and (point.y - end.point.y).abs() <= slack.position
}

fn Bed.is_at_end(self, slab: Slab, number: Size, slack: Slack) -> Bool {
  claim result == lies_at(self, slab, number, slack)

  around_end = Bounds.around(@ends[number].point).grown(slack.position)
  if not (around_end.touches(Bounds.around(slab.from))
      or around_end.touches(Bounds.around(slab.to))) {
    return false
  }

  routes = @shape.routes()
  routes.all(route => route.has_end(number))
    or routes.any(route => route.has_end(number) and @is_on_route(slab, route))
}

// One corner isn't enough to tell, since routes may meet.
fn Bed.is_on_route(self, slab: Slab, route: Route) -> Bool {
  points = route.points(@ends)
  points.has(slab.from) and points.has(slab.to)
}

pub data Limits { headroom: Length, slack: Slack }

// This slab of a bed crosses an earlier one without enough headroom. Two pieces touch at a joint
// between them, and may overlap there by the slack, so that's no crossing.
spec fn needs_mark(
  bed: Bed,
  slab: Slab,
  joints: [Joint],
  earlier: Int,
  other: Bed,
  limits: Limits,
) -> Bool {
  any crossed in other.slabs {
    cross_too_low(slab, crossed, limits.headroom) and not any joint in joints {
      joint.partner.piece == earlier
        and lies_at(bed, slab, joint.own.number, limits.slack)
        and lies_at(other, crossed, joint.partner.number, limits.slack)
    }
  }
}

spec fn crowds(slab: Slab, other: Bed, headroom: Int) -> Bool {
  any near in other.slabs { are_close(slab, near) and are_level(slab, near, headroom) }
}

fn runs_into(
  bed: Bed,
  slab: Slab,
  joints: [Joint],
  earlier: Size,
  other: Bed,
  limits: Limits,
) -> Bool {
  claim if needs_mark(bed, slab, joints, earlier, other, limits) { result }
  claim if result { crowds(slab, other, limits.headroom) }

  prove every crossed in other.slabs {
    if cross_too_low(slab, crossed, limits.headroom) { are_abreast(slab, crossed) }
  } by {
    crossing_slabs_overlap(slab, crossed, limits.headroom)
  }

  other.any_slab_near(
    slab.bounds(),
    crossed => slab.collides(crossed, limits.headroom)
      and not joints.any(
        joint => joint.partner.piece == earlier
          and bed.is_at_end(slab, joint.own.number, limits.slack)
          and other.is_at_end(crossed, joint.partner.number, limits.slack)
      ),
  )
}

// `marks` has, for each bed, its slabs that run into an earlier bed, and `joints` has its joints
// with those. A search copies this for each run that it tries, so what's large is shared.
pub type Clearance {
  pub readonly limits: Limits,
  pub readonly beds: List<Frozen<Bed>> = [],
  pub readonly marks: List<Frozen<List<Slab>>> = [],
  pub readonly joints: ProofOnly<List<List<Joint>>>,
}
  claim @marks.size == @joints.size == @beds.size
  // Tracks that cross without enough headroom are always marked.
  claim every later in 0..@beds.size, earlier in 0..later, slab in @beds[later].slabs {
    if needs_mark(
      @beds[later].value,
      slab,
      @joints[later],
      earlier,
      @beds[earlier].value,
      @limits,
    ) {
      @marks[later].has(slab)
    }
  }
  // A mark is on its own piece, and near an earlier piece that's less than the headroom from it.
  claim every later in 0..@beds.size, slab in @marks[later] {
    @beds[later].slabs.has(slab)
      and any earlier in 0..later { crowds(slab, @beds[earlier].value, @limits.headroom) }
  }

pub fn Clearance.new(limits: Limits) -> Clearance { Clearance { limits, joints: proof_only([]) } }

pub fn Clearance.add(edit self, take bed: Bed, joints: List<Joint>) {
  claim @limits == old @limits and @beds == old @beds + [Frozen.of(bed)]
  claim @joints == old @joints + [joints]

  @marks.push(Frozen.of(marks_for(bed, joints, @beds, @limits)))
  @joints = proof_only(@joints + [joints])
  @beds.push(Frozen.of(bed))
}

fn marks_for(bed: Bed, joints: [Joint], others: [Frozen<Bed>], limits: Limits) -> List<Slab> {
  claim every earlier, other in others, slab in bed.slabs {
    if needs_mark(bed, slab, joints, earlier, other.value, limits) { result.has(slab) }
  }

  claim every slab in result {
    bed.slabs.has(slab) and any other in others { crowds(slab, other.value, limits.headroom) }
  }

  prove every other in others, slab in bed.slabs, crossed in other.slabs {
    if cross_too_low(slab, crossed, limits.headroom) {
      are_abreast(slab, crossed) and are_level(slab, crossed, limits.headroom)
    }
  } by {
    crossing_slabs_overlap(slab, crossed, limits.headroom)
  }

  var nearby = List<Size>()
  for at, other in others {
    invariant every earlier in 0..at {
      if bed.may_collide(others[earlier].value, limits.headroom) {
        any near in nearby { near == earlier }
      }
    }

    if bed.may_collide(other.value, limits.headroom) { nearby.push(at) }
  }

  bed.slabs.filter(
    slab => nearby.any(at => runs_into(bed, slab, joints, at, others[at].value, limits))
  )
}
