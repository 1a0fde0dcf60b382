import ./geometry { Bounds, Heading, Point, Pose }
import ./plan { Part, Piece, Plan, Settings }
import ./samples {
  crossing, curved_switch, h0_plan, lay_only, lay_pieces, plan_of, plan_with_crossings, pose, slip,
  straight, straights,
}
import ./shapes { Angle, Hand, Shape }
import ./survey { Survey }
import ./units { degree, millimeter, parse_length }

fn page_of(plan: Plan) -> Text { html("Attic", Layout.of(plan)).into_text() }

// Returns the point as it's written in a path, where y runs down the page.
fn coordinates(point: Point) -> Text { "{measured_text(point.x)},{measured_text(-point.y)}" }

test "each piece has the number of its line in the parts list" {
  page = page_of(plan_of("SUS"))
  expect page.contains("<tr><td>1</td><td>Straight 200</td><td>2</td><td>18</td></tr>")
  expect page.contains("<tr><td>2</td><td>Ramp 200 +30</td><td>1</td><td>3</td></tr>")
  expect page.count(">1</text>") == 2 and page.count(">2</text>") == 1
  expect page.contains("M1200,-200 1220,-200") and page.count("<circle") == 2
}

const routes_by_shape: List<(Shape, List<(Size, Size)>)> = [
  (crossing, [(0, 2), (1, 3)]),
  (slip, [(0, 2), (1, 3), (0, 3), (1, 2)]),
  (curved_switch, [(0, 1), (0, 2)]),
]

test "every route of a crossing, a slip or a curved switch is drawn, and it's listed once" {
  (shape, routes) = each(routes_by_shape)
  var plan = Plan.new()
  lay_only(edit plan, shape, pose(500, 500))
  page = page_of(plan)
  expect page.contains("<tr><td>1</td><td>{shape.label()}</td><td>1</td><td>0</td></tr>")
  expect page.count(">1</text>") == 1 and page.count("<circle") == shape.end_count()

  ends = shape.ends(pose(500, 500)).map(end => coordinates(end.point))
  path = page.cut_text(`<path d="M`).1?.cut('"').0 else panic("it's drawn")
  strokes = path.split('M').list()
  expect strokes.size == routes.size
  for (from, to) in routes {
    expect strokes.any(stroke => stroke.starts_with(ends[from]) and stroke.ends_with(ends[to]))
  }
}

test "heights are written beside raised ends" {
  expect page_of(plan_of("SUS")).count(">+30</text>") == 2
}

test "track below the tabletop has its heights and a warning, and is drawn in pink" {
  page = page_of(h0_plan("SDS"))
  expect page.count(">-20</text>") == 2 and page.contains("! 2 pieces off the table")

  // Each path gives its start, and the ramp starts at its foot.
  pink = page.lines().filter(line => line.contains(`stroke="#f9c"`))
  expect pink.map(line => copy between(line, `d="M`, " ")) == ["836,-500", "836,-500"]
  expect page.lines()
      .filter(line => line.contains(`stroke="#ddd"`))
      .map(line => copy between(line, `d="M`, " "))
    == ["500,-500"]
}

test "a low crossing is marked, and a bridge isn't" {
  low = page_of(plan_of("SSSLLLLLLSSS"))
  expect low.contains("class='low'") and low.contains("2 pieces without headroom")
  expect not page_of(plan_of("SSSSSSLLLLUULLSSS")).contains("class='low'")
}

// An X is drawn from its top left corner, which is 30 mm from its middle each way.
test "each of several crossings is marked where it is, over all else" {
  page = page_of(plan_with_crossings([1125, 1425, 1875]))
  marks = page.cut_text("</svg>").0.lines().last_items(3).map(line => copy line.cut_text(" l").0)
  expect marks == [1095, 1395, 1845].map(x => "<path class='low' d='M{x},-230")
  expect page.count("class='low'") == 3
}

test "a part's name can't add markup" {
  var named = plan_of("S")
  named.change_part(straights, Part { shape: straight, owned: 1, name: "<b>" })
  expect page_of(named).contains("&lt;b&gt; Straight")
}

// Some lettering in the drawing, and the room that it takes in a wide typeface.
data Writing { text: Text, center: Point, area: Bounds, is_height: Bool }

fn between(text: Str, start: Str, end: Str) -> Str {
  rest = text.cut_text(start).1 else panic("there's no {start} in {text}")
  rest.cut_text(end).0
}

fn length_in(text: Str) -> Int { parse_length(text) else panic("{text} isn't a length") }

fn letter_of(page: Str) -> Int { length_in(between(page, `font-size="`, `"`)) }

// Returns them in the order that they're drawn.
fn writings_in(markup: Str, letter: Int) -> List<Writing> {
  markup.split_text("<text").list()[1..].map(element => {
    (x, y) = (length_in(between(element, "x='", "'")), -length_in(between(element, " y='", "'")))
    text = between(element, ">", "<")
    reach = letter * (32 * text.size + 10) / 100
    area = Bounds { left: x - reach, right: x + reach, near: y - letter / 2, far: y + letter / 2 }
    is_height = between(element, "fill='", "'") == "#06c"
    Writing { text, center: Point { x, y }, area, is_height }
  })
}

fn writings_of(page: Str) -> List<Writing> { writings_in(page, letter_of(page)) }

// No height is on top of another or of a number, or outside the drawing.
fn expect_readable_heights(page: Str) {
  [left, top, width, depth] = between(page, `viewBox="`, `"`).words().map(word => length_in(word))
    else panic("it has four numbers")
  frame = Bounds { left, right: left + width, near: -top - depth, far: -top }
  writings = writings_of(page)
  for height in writings.filter(writing => writing.is_height) {
    expect writings.count(other => other.area.touches(height.area)) == 1
    expect frame.contains(height.area)
  }
}

fn curved_ramp(rise: Int) -> Shape {
  :curved_ramp(360 * millimeter, 30 * degree, rise * millimeter, :left)
}

// Adds a part to the box, and lays all of its pieces by their end `entry`.
fn lay_ramps(edit plan: Plan, shape: Shape, count: Int, start: Pose, entry: Size) -> Pose {
  part = plan.add_part(Part { shape, owned: count })
  lay_pieces(edit plan, start, List.filled(count, (part, entry)))
}

test "each of a helix's heights can be read, beside its joint" {
  count = each(24, 36)
  var plan = Plan.new()
  _ = lay_ramps(edit plan, curved_ramp(7), count, pose(1200, 150), 0)
  page = page_of(plan)
  expect_readable_heights(page)

  heights = writings_of(page).filter(writing => writing.is_height)
  expect heights.size == count
  joints = Survey.of(plan).clearance.beds.map(bed => bed.ends[1].point)
  expect coordinates(joints[0]) == "1380,-198.23"
  for at, joint in joints {
    height = heights.first_where(it => it.text == "+{7 * (at + 1)}") else panic("it's there")
    distance = height.center.distance_to(joint)
    expect distance < 150 * millimeter
    expect joints.all(other => height.center.distance_to(other) >= distance - millimeter)
  }
}

// Returns the number that's drawn last at this place, which hides any others.
fn number_at(page: Str, place: Point) -> Text? {
  writings_of(page)
    .last_where(it => not it.is_height and it.area.touches(Bounds.around(place)))?.text
}

test "a helix that was laid going down shows the top turn's numbers" {
  var plan = Plan.new()
  end = lay_ramps(edit plan, curved_ramp(7), 12, pose(1200, 1000, 180), 1)
  _ = lay_ramps(edit plan, curved_ramp(8), 12, end, 1)
  (page, survey) = (page_of(plan), Survey.of(plan))
  for piece in 0..12 { expect number_at(page, survey.bed(piece).middle()) == "1" }
}

test "the number of a piece that's under a bridge moves out from under it" {
  var plan = plan_of("S")
  lay_only(edit plan, straight, pose(1100, 50, 60, 90))
  numbers = writings_of(page_of(plan)).filter(writing => not writing.is_height)
  expect numbers.map(it => (it.text, it.center))
    == [("1", pose(1050, 200).point), ("2", pose(1100, 150).point)]
}

test "a height with room is beside its end, and a stack is in a box with a line, highest first" {
  expect page_of(plan_of("U"))
    .lines()
    .has("<text x='1200' y='-261.5' dy='0.35em' fill='#06c'>+30</text>")

  var plan = Plan.new()
  _ = lay_ramps(edit plan, curved_ramp(7), 25, pose(1200, 150), 0)
  page = page_of(plan)
  stack = page.lines().first_where(line => line.contains(">+7<")) else panic("it's there")
  expect stack.starts_with("<path class='leader' d='M1380,-198.23 ")
  writings = writings_in(stack, letter_of(page)).sorted_by(writing => -writing.center.y)
  expect writings.map(writing => writing.text) == ["+175", "+91", "+7"]
}

test "heights that the drawing has no room for are listed below it" {
  var plan = Plan.new()
  _ = lay_ramps(
    edit plan,
    :curved_ramp(360 * millimeter, 29 * degree, 7 * millimeter, :left),
    250,
    pose(1200, 150),
    0,
  )
  page = page_of(plan)
  expect page.cut_text("</svg>").1?.contains("<li>At (") == true
  expect_readable_heights(page)
  expect Survey.of(plan).clearance.beds.all(bed => has_height_for(page, bed.ends[1].point))
}

type Radius = Int where 250 <= it <= 600
type Turns = Int where 1 <= it <= 3

// With some of these, a turn's joints are between those of the next, or only nearly above them.
table Bend | angle: Angle {
  short    | 15 * degree
  odd      | 24_300
  usual    | 30 * degree
  nearly   | 29_900
  long     | 45 * degree
}

table Room | width: Int {
  module   | 1300 * millimeter
  attic    | 2400 * millimeter
  garden   | 8000 * millimeter
}

// Each level is some turns of another part. They climb 84 mm or so each, or descend to the table.
data Helix {
  radius: Radius,
  levels: [(Bend, Turns); 2],
  hand: Hand,
  is_descending: Bool,
  heading: Heading,
  room: Room,
}

fn Helix.plan(self) -> Plan {
  var plan = Plan.new()
  plan.settings.table_width = @room.width
  var end = Pose { ..pose(650, 600, if @is_descending { 600 } else { 0 }), heading: @heading }
  for (bend, turns) in @levels {
    count = 360 * degree / bend.angle
    shape = Shape.curved_ramp(@radius * millimeter, bend.angle, 84 / count * millimeter, @hand)
    end = lay_ramps(edit plan, shape, turns * count, end, if @is_descending { 1 } else { 0 })
  }

  plan
}

// The height is right beside the place, or has a line that leads there, or is listed by it.
fn has_height_for(page: Str, place: Point) -> Bool {
  (letter, text) = (letter_of(page), "+{measured_text(place.z)}")
  width = Settings {}.track_width
  page.lines().filter(line => line.contains(text)).any(line => {
    if line.starts_with("<li>") {
      (x, y) = (length_in(between(line, "(", ",")), length_in(between(line, ", ", ")")))
      return place.distance_to(Point { x, y }) <= width
        and between(line, ": ", "<").split_text(", ").has(text)
    }

    writing = writings_in(line, letter).first_where(it => it.text == text) else return false
    if not line.contains("class='leader'") {
      return writing.center.distance_to(place) <= width + 2 * letter
    }

    (x, y) = between(line, "d='M", " ").cut(',')
    place.distance_to(Point { x: length_in(x), y: -length_in(y else "") }) <= width
  })
}

test "every height of any helix can be read, and is tied to its place" (helix: Helix) {
  plan = helix.plan()
  page = page_of(plan)
  expect_readable_heights(page)
  if helix.room != :garden and helix.levels.all(((bend, _)) => bend == :usual) {
    expect not page.contains("<li>")
  }

  for end in Survey.of(plan).joints.ends {
    expect end.pose.point.z == 0 or has_height_for(page, end.pose.point)
  }
}

// Returns the highest piece whose center line passes within 11 mm, as its chords' middles show.
fn top_piece_at(survey: Survey, place: Point) -> Size? {
  List
    .filled_by(survey.piece_count(), at => at)
    .filter(
      at => survey.bed(at).slabs.any(slab => slab.middle().distance_to(place) <= 11 * millimeter)
    )
    .max_by(at => survey.bed(at).middle().z)
}

test "on any helix, each number is the top piece's, and the top turn has its numbers" (
  helix: Helix,
) {
  plan = helix.plan()
  (page, survey) = (page_of(plan), Survey.of(plan))
  numbers = writings_of(page).filter(writing => not writing.is_height)
  for number in numbers {
    top = top_piece_at(survey, number.center) else panic("it's on the track")
    expect number.text == "{plan.pieces[top].part}"
  }

  for at in 0..plan.pieces.size {
    bed = survey.bed(at)
    if bed.ends.all(end => top_piece_at(survey, end.point) is some(top) and (top - at).abs() <= 1) {
      expect numbers.any(number => number.center.distance_to(bed.middle()) < millimeter)
    }
  }
}
