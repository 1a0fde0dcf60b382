import ./geometry { Heading, Point, heading_of, no_step }
import ./plan { Part, Piece }
import ./samples {
  lay_only, lay_run, plan_of, plan_with_box, plan_with_parts, pose, square_crossing, survey_of,
}
import ./shapes { Course, CurvedSwitch, Route, Shape, Slip, max_length }
import ./units { degree, micrometer, millimeter, nearest, radians }

fn marked(survey: Survey) -> Int { survey.count_pieces(piece => survey.lacks_headroom(piece)) }

fn off_table(survey: Survey) -> Int { survey.count_pieces(piece => survey.is_off_table(piece)) }

fn with_width(width: Int) -> Settings { Settings { track_width: width * millimeter } }

test "an oval closes by itself, even with no slack" {
  var plan = plan_of("SLLLLSLLLL")
  plan.settings.slack = joints.Slack { position: 0, heading: 0, height: 0 }
  survey = Survey.of(plan)
  expect survey.open_ends().is_empty() and marked(survey) == 0 and off_table(survey) == 0
  expect survey.partner(EndId { piece: 0, number: 0 }) == EndId { piece: 9, number: 1 }
}

test "an oval that comes back at another height stays open" {
  expect Survey.of(plan_of("ULLLLSLLLL")).open_ends().size == 2
  expect Survey.of(plan_of("ULLLLDLLLL")).open_ends().is_empty()
}

test "the slack decides whether a near miss is joined" {
  var plan = plan_of("S")
  _ = lay_run(edit plan, pose(1203, 200), "S")
  expect Survey.of(plan).open_ends().size == 4

  plan.settings.slack.position = 3 * millimeter
  expect Survey.of(plan).open_ends().size == 2
}

test "each end of a switch is open until a piece is laid on it" {
  var plan = plan_of("W")
  ends = Survey.of(plan).open_ends()
  expect ends == List.filled_by(3, number => EndId { piece: 0, number })

  taken = ends[each(0..3)]
  _ = lay_run(edit plan, Survey.of(plan).pose(taken), "S")
  survey = Survey.of(plan)
  expect survey.partner(taken) == EndId { piece: 1, number: 0 }
  expect survey.open_ends() == ends.filter(end => end != taken) + [EndId { piece: 1, number: 1 }]
}

test "a run takes in a switch's branches, but not track that only crosses it" {
  var plan = plan_of("SWS")
  _ = lay_run(edit plan, pose(1100, 100, 0, 90), "S")
  _ = lay_run(edit plan, Survey.of(plan).pose(EndId { piece: 1, number: 2 }), "L")
  survey = Survey.of(plan)
  expect survey.run_of(each(0, 1, 2, 4)) == Set.of([0, 1, 2, 4])
  expect survey.run_of(3) == Set.of([3])
  expect marked(survey) == 1 and survey.lacks_headroom(3)
}

test "a loop that loses one piece is still one run, and with two gone it's two" {
  var plan = plan_of("LLLLLLLL")
  plan.take_up(5)
  expect Survey.of(plan).run_of(each(0, 4, 5)).size == 7

  plan.take_up(2)
  survey = Survey.of(plan)
  expect survey.run_of(1) == Set.of([0, 1, 4, 5]) and survey.run_of(2) == Set.of([2, 3])
}

test "two ramps let a loop cross itself, and one doesn't" {
  expect marked(Survey.of(plan_of("SSSSSSLLLLSSLLSSS"))) > 0
  expect marked(Survey.of(plan_of("SSSSSSLLLLUSLLSSS"))) > 0
  expect marked(Survey.of(plan_of("SSSSSSLLLLUULLSSS"))) == 0

  // Here the lower track has begun to climb by the time that it passes under.
  expect marked(Survey.of(plan_of("SSSUULLLLLLSSS"))) > 0
}

test "the headroom that's chosen decides what's marked" {
  var plan = plan_of("SSSSSSLLLLUULLSSS")
  plan.settings.headroom = 61 * millimeter
  expect marked(Survey.of(plan)) > 0
}

test "the track's width decides whether tracks side by side are marked" {
  var plan = plan_of("S")
  _ = lay_run(edit plan, pose(1000, 230), "S")
  plan.settings.track_width = 29 * millimeter
  expect Survey.of(plan).marked_slabs().is_empty()

  plan.settings.track_width = 31 * millimeter
  survey = Survey.of(plan)
  expect survey.marked_slabs() == survey.bed(1).slabs
}

test "a piece is off the table if it's over the edge or under the top" {
  expect off_table(Survey.of(plan_of("SSSSSSSS"))) == 1
  expect off_table(Survey.of(plan_of("SDS"))) == 2
}

test "the track's width decides whether curves side by side are marked" {
  pieces = [
    (Shape.curve(360 * millimeter, 30 * degree), pose(1000, 230)),
    (Shape.curve(390 * millimeter, 30 * degree), pose(1000, 200)),
  ]

  (narrow, wide) = (survey_of(pieces, with_width(29)), survey_of(pieces, with_width(31)))
  expect marked(narrow) == 0 and off_table(narrow) == 0
  expect marked(wide) == 1 and off_table(wide) == 0
}

test "the track's width decides whether a switch is off the table" {
  pieces = [
    (Shape.switch(168 * millimeter, 438 * millimeter, 45 * degree / 2, :left), pose(1000, 20)),
  ]
  (narrow, wide) = (survey_of(pieces, with_width(38)), survey_of(pieces, with_width(42)))
  expect marked(narrow) == 0 and off_table(narrow) == 0
  expect marked(wide) == 0 and off_table(wide) == 1
}

test "track over a crossing's second route needs headroom" {
  height = each(59, 60)
  survey = survey_of([
    (square_crossing, pose(500, 500)),
    (Shape.straight(100 * millimeter), pose(540, 570, height)),
  ])
  expect marked(survey) == if height == 59 { 1 } else { 0 }
  expect off_table(survey) == 0
}

test "a crossing's second route can hang over the table's edge" {
  expect off_table(survey_of([(square_crossing, pose(500, 89))])) == 1
  expect off_table(survey_of([(square_crossing, pose(500, 91))])) == 0
}

test "track across a slip's curve is marked, where a plain crossing has no track" {
  across = (Shape.straight(20 * millimeter), pose(767, 555))
  slip = Shape.double_slip(Slip { length: 600 * millimeter, angle: 45 * degree })
  plain = Shape.crossing(600 * millimeter, 600 * millimeter, 45 * degree, :left)
  expect marked(survey_of([(slip, pose(500, 500)), across])) == 1
  expect marked(survey_of([(plain, pose(500, 500)), across])) == 0
}

type Width = Int where 5 <= it <= 50

// Each piece's routes are well apart over their last fifth, except for the slip's. Each fits on the
// table whichever way it faces from the middle.
const every_kind: List<Shape> = [
  :straight(400 * millimeter),
  :curve(400 * millimeter, 60 * degree),
  :switch(400 * millimeter, 400 * millimeter, 60 * degree, :left),
  :switch(400 * millimeter, 400 * millimeter, 60 * degree, :right),
  :ramp(400 * millimeter, 30 * millimeter),
  :curved_ramp(400 * millimeter, 60 * degree, 30 * millimeter, :left),
  :curved_ramp(400 * millimeter, 60 * degree, 30 * millimeter, :right),
  :crossing(400 * millimeter, 500 * millimeter, 60 * degree, :left),
  :crossing(500 * millimeter, 400 * millimeter, 90 * degree, :right),
  :double_slip(Slip { length: 400 * millimeter, angle: 45 * degree }),
  :curved_switch(wide_legs),
  :curved_switch(CurvedSwitch { ..wide_legs, lead: 0, hand: :right }),
]

const wide_legs = CurvedSwitch {
  inner_radius: 300 * millimeter,
  inner_angle: 90 * degree,
  lead: 100 * millimeter,
  outer_radius: 600 * millimeter,
  outer_angle: 45 * degree,
  hand: :left,
}

// This one's four routes are well apart just past their middles.
const long_slip = Shape.double_slip(Slip { length: 2400 * millimeter, angle: 45 * degree })

// The place that's this far along the true route, and this far to its left. It uses no chords.
fn beside(route: Route, ends: [Pose], permille: Int, offset: Int) -> Pose {
  start = ends[route.from].reversed()
  aside = Pose { point: Point { x: 0, y: offset } }
  if permille == 0 { return start.then(aside) }

  course: Course = match route.course {
    :line(length) => :line(length * permille / 1000)
    :arc(radius, angle, hand) => :arc(radius, angle * permille / 1000, hand)
  }

  Route { lead: route.lead, course, rise: route.rise * permille / 1000 }.end(start).then(aside)
}

test "every route of every kind of piece needs headroom out to the chosen width, and no further" (
  width: Width,
  heading: Heading,
) {
  (kind, origin) = (each(every_kind), Pose { ..no_step, heading })
  (shape, permille) = if kind is :double_slip(_) { (long_slip, 600) } else { (kind, 900) }
  (side, margin) = (each(-1, 1), each(-1, 1))
  for route in shape.routes() {
    place = beside(route, shape.ends(origin), permille, side * (width + margin) * millimeter)
    pieces = [(shape, origin), (Shape.straight(5 * millimeter), place)]
    expect survey_of(pieces, with_width(width)).lacks_headroom(1) == (margin < 0)
    expect survey_of(pieces.reversed(), with_width(width)).lacks_headroom(1) == (margin < 0)
  }
}

test "a curved switch's lead has the chosen width too" (width: Width) {
  shape = Shape.curved_switch(CurvedSwitch { ..wide_legs, lead: 800 * millimeter })
  margin = each(-1, 1)
  beside_lead = (Shape.straight(5 * millimeter), pose(600, each(-1, 1) * (width + margin)))
  expect survey_of([(shape, no_step), beside_lead], with_width(width)).lacks_headroom(1)
    == (margin < 0)
}

// Returns a rectangle around both edges of each of the piece's routes, to within 2 micrometers.
fn true_bounds(shape: Shape, origin: Pose, width: Int) -> Bounds {
  ends = shape.ends(origin)
  var bounds = Bounds.around(origin.point)
  for route in shape.routes() {
    for permille in 0..=1000 by 4 {
      for side in [-1, 1] {
        edge = beside(route, ends, permille, side * width * millimeter / 2)
        bounds = bounds.union(Bounds.around(edge.point))
      }
    }
  }

  bounds
}

test "every kind of piece is off the table just when the chosen width hangs over an edge" (
  width: Width,
  heading: Heading,
) {
  shape = each(every_kind)
  reach = true_bounds(shape, Pose { ..no_step, heading }, width)
  for overhang in [-millimeter, 0, 10 * micrometer, millimeter] {
    for point in against_each_edge(reach.grown(-overhang)) {
      survey = survey_of([(shape, Pose { point, heading })], with_width(width))
      expect survey.is_off_table(0) == (overhang > 0)
    }
  }
}

// Returns how far to slide the rectangle for it to touch each of the table's edges from inside.
fn against_each_edge(reach: Bounds) -> [Point; 4] {
  top = Settings {}.tabletop()
  [
    Point { ..top.center(), x: top.left - reach.left },
    Point { ..top.center(), x: top.right - reach.right },
    Point { ..top.center(), y: top.near - reach.near },
    Point { ..top.center(), y: top.far - reach.far },
  ]
}

type Radius = Int where 20 * millimeter <= it <= 40 * millimeter
type Bend = Int where 5 * degree <= it <= 45 * degree
type Pairs = Int where 1 <= it <= 1000

// Each piece that's snapped on rounds a little. Where the run truly ends takes just one product.
test "a long run that ends on any edge is on the table, and a hundredth further it's off" (
  radius: Radius,
  angle: Bend,
  pairs: Pairs,
) {
  (top, heading) = (Settings {}.tabletop(), each(0..4) * 90 * degree)
  edge = [
    Point { ..top.center(), x: top.right },
    Point { ..top.center(), y: top.far },
    Point { ..top.center(), x: top.left },
    Point { ..top.center(), y: top.near },
  ][heading / (90 * degree)]

  (span, turn) = (F64(2 * pairs * radius), radians(F64(angle)))
  way = Point { x: nearest(span * turn.sin()), y: nearest(span * (1.0 - turn.cos())) }
  overhang = each(0, 10 * micrometer)
  goal = Pose { point: edge, heading }.locate(Point { x: overhang, y: 0 })

  // The curves turn left and right in turn.
  shape = Shape.curve(radius, angle)
  var end = Pose { point: goal.minus(way.rotated(heading)), heading }, origin = end
  for at in 0..2 * pairs {
    origin = shape.origin_against(at % 2, end)
    end = shape.ends(origin)[1 - at % 2]
  }

  expect survey_of([(shape, origin)], with_width(5)).is_off_table(0) == (overhang > 0)
}

type Move = left | right | ahead | up | down

// Where the middle lines of two chords cross, by the textbook formula. Returns the height between
// them.
fn height_at_crossing(a: Slab, b: Slab) -> F64? {
  (r, s, d) = (a.to.minus(a.from), b.to.minus(b.from), b.from.minus(a.from))
  divisor = F64(r.x) * F64(s.y) - F64(r.y) * F64(s.x)
  along_a = (F64(d.x) * F64(s.y) - F64(d.y) * F64(s.x)) / divisor
  along_b = (F64(d.x) * F64(r.y) - F64(d.y) * F64(r.x)) / divisor
  if not (0.001 < along_a < 0.999 and 0.001 < along_b < 0.999) { return none }
  (F64(d.z) + along_b * F64(s.z) - along_a * F64(r.z)).abs()
}

test "every low crossing of a winding run is marked" (moves: [Move; 8]) {
  var plan = plan_with_box(30, 30, 0, 30), end = pose(0, 0)
  for move in moves {
    end = lay_run(edit plan, end, match move {
      :left => "LLL"
      :right => "R"
      :ahead => "S"
      :up => "U"
      :down => "LD"
    })
  }

  survey = Survey.of(plan)
  for later in 0..survey.piece_count() {
    for earlier in 0..later {
      if not survey.bed(later).bounds.touches(survey.bed(earlier).bounds) { continue }
      for slab in survey.bed(later).slabs {
        is_low = survey.bed(earlier).slabs.any(
          other => height_at_crossing(slab, other) is some(height)
            and height < F64(plan.settings.headroom - 1)
        )
        expect not is_low or survey.clearance.marks[later].has(slab)
      }
    }
  }
}

test "the widest track can cross itself" {
  var plan = plan_of("SSSLLLLLLSSS")
  plan.settings.track_width = max_length
  expect marked(Survey.of(plan)) > 0
}

test "no piece marks itself, and each kind is marked if it's laid twice in one place" {
  piece = (each(every_kind), pose(1000, 600))
  expect marked(survey_of([piece])) == 0 and marked(survey_of([piece, piece])) == 1
}

test "any piece that's laid twice in one place is marked, whatever the settings" (
  shape: Shape,
  settings: Settings,
  corner: (Bool, Bool),
) {
  var plan = plan_with_parts([(shape, 2)])
  plan.settings = settings
  origin =
    pose(if corner.0 { 1_000_000 } else { -1_000_000 }, if corner.1 { 1_000_000 } else { 0 }, 0, 37)
  plan.lay([Piece.at(1, origin), Piece.at(1, origin)])

  // A piece that's no longer than the slack may count as joined to its twin.
  survey = Survey.of(plan)
  expect survey.lacks_headroom(1) or survey.run_of(0).size == 2
}

// The third piece crosses the second 30 mm from the joint, and stops just beyond it.
test "an open end that crosses a track beside its joint is marked, however loose the slack" {
  var plan = plan_of("SS")
  _ = lay_run(edit plan, pose(1087, 80, 0, 40), "S")
  plan.settings.slack = joints.Slack { position: 50 * millimeter, heading: 45 * degree }
  survey = Survey.of(plan)
  expect survey.run_of(2).size == 1
  expect survey.lacks_headroom(2)
}
