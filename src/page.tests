import ./geometry { Bounds }
import ./plan { Part, Piece }
import ./samples {
  crossing, curved_switch, lay_only, plan_of, plan_with_crossings, pose, slip, straight, straights,
}
import ./shapes { Shape }
import ./units { degree, millimeter, parse_length }

fn page_of(plan: Plan) -> Text { html("Attic", plan, Survey.of(plan)).into_text() }

test "each piece has the number of its line in the parts list" {
  page = page_of(plan_of("SUS"))
  expect page.contains("<tr><td>1</td><td>Straight 200</td><td>2</td><td>18</td></tr>")
  expect page.contains("<tr><td>2</td><td>Ramp 200 +30</td><td>1</td><td>3</td></tr>")
  expect page.count(">1</text>") == 2 and page.count(">2</text>") == 1
  expect page.contains("M1200,-200 1220,-200") and page.count("<circle") == 2
}

const routes_by_shape: List<(Shape, List<(Size, Size)>)> = [
  (crossing, [(0, 2), (1, 3)]),
  (slip, [(0, 2), (1, 3), (0, 3), (1, 2)]),
  (curved_switch, [(0, 1), (0, 2)]),
]

test "every route of a crossing, a slip or a curved switch is drawn, and it's listed once" {
  (shape, routes) = each(routes_by_shape)
  var plan = Plan.new()
  lay_only(edit plan, shape, pose(500, 500))
  page = page_of(plan)
  expect page.contains("<tr><td>1</td><td>{shape.label()}</td><td>1</td><td>0</td></tr>")
  expect page.count(">1</text>") == 1 and page.count("<circle") == shape.end_count()

  ends = shape.ends(pose(500, 500)).map(end => "{x(end.point)},{y(end.point)}")
  path = page.cut_text(`<path d="M`).1?.cut('"').0 else panic("it's drawn")
  strokes = path.split('M').list()
  expect strokes.size == routes.size
  for (from, to) in routes {
    expect strokes.any(stroke => stroke.starts_with(ends[from]) and stroke.ends_with(ends[to]))
  }
}

test "heights are written beside raised ends" {
  expect page_of(plan_of("SUS")).count(">+30</text>") == 2
}

test "a low crossing is marked, and a bridge isn't" {
  low = page_of(plan_of("SSSLLLLLLSSS"))
  expect low.contains("class='low'") and low.contains("2 pieces without headroom")
  expect not page_of(plan_of("SSSSSSLLLLUULLSSS")).contains("class='low'")
}

// An X is drawn from its top left corner, which is 30 mm from its middle each way.
test "each of several crossings is marked where it is, over all else" {
  page = page_of(plan_with_crossings([1125, 1425, 1875]))
  marks = page.cut_text("</svg>").0.lines().last_items(3).map(line => copy line.cut_text(" l").0)
  expect marks == [1095, 1395, 1845].map(x => "<path class='low' d='M{x},-230")
  expect page.count("class='low'") == 3
}

test "a part's name can't add markup" {
  var named = plan_of("S")
  named.change_part(straights, Part { shape: straight, owned: 1, name: "<b>" })
  expect page_of(named).contains("&lt;b&gt; Straight")
}

// Some lettering in the drawing, and the room that it takes in a wide typeface.
data Writing { text: Text, center: Point, area: Bounds, is_height: Bool }

fn between(text: Str, start: Str, end: Str) -> Str {
  rest = text.cut_text(start).1 else panic("there's no {start} in {text}")
  rest.cut_text(end).0
}

fn length_in(text: Str) -> Int { parse_length(text) else panic("{text} isn't a length") }

fn letter_of(page: Str) -> Int { length_in(between(page, `font-size="`, `"`)) }

// Returns them in the order that they're drawn.
fn writings_in(markup: Str, letter: Int) -> List<Writing> {
  markup.split_text("<text").list()[1..].map(element => {
    (x, y) = (length_in(between(element, "x='", "'")), -length_in(between(element, " y='", "'")))
    text = between(element, ">", "<")
    reach = letter * (32 * text.size + 10) / 100
    area = Bounds { left: x - reach, right: x + reach, near: y - letter / 2, far: y + letter / 2 }
    is_height = between(element, "fill='", "'") == "#06c"
    Writing { text, center: Point { x, y }, area, is_height }
  })
}

fn writings_of(page: Str) -> List<Writing> { writings_in(page, letter_of(page)) }

// No height is on top of another or of a number, or outside the drawing.
fn expect_readable_heights(page: Str) {
  [left, top, width, depth] = between(page, `viewBox="`, `"`).words().map(word => length_in(word))
    else panic("it has four numbers")
  frame = Bounds { left, right: left + width, near: -top - depth, far: -top }
  writings = writings_of(page)
  for height in writings.filter(writing => writing.is_height) {
    expect writings.count(other => other.area.touches(height.area)) == 1
    expect frame.contains(height.area)
  }
}

fn curved_ramp(rise: Int) -> Shape {
  :curved_ramp(360 * millimeter, 30 * degree, rise * millimeter, :left)
}

// Snaps on this many pieces by their end `entry`, and returns the far end.
fn lay_ramps(edit plan: Plan, shape: Shape, count: Int, start: Pose, entry: Size) -> Pose {
  part = plan.add_part(Part { shape, owned: count })
  var end = start
  for _ in 0..count {
    origin = shape.origin_against(entry, end)
    plan.lay([Piece.at(part, origin)])
    end = shape.ends(origin)[1 - entry]
  }

  end
}

test "each of a helix's heights can be read, beside its joint" {
  count = each(24, 36)
  var plan = Plan.new()
  _ = lay_ramps(edit plan, curved_ramp(7), count, pose(1200, 150), 0)
  page = page_of(plan)
  expect_readable_heights(page)

  heights = writings_of(page).filter(writing => writing.is_height)
  expect heights.size == count
  joints = Survey.of(plan).clearance.beds.map(bed => bed.ends[1].point)
  expect (x(joints[0]), y(joints[0])) == ("1380", "-198.23")
  for at, joint in joints {
    height = heights.first_where(it => it.text == "+{7 * (at + 1)}") else panic("it's there")
    distance = height.center.distance_to(joint)
    expect distance < 150 * millimeter
    expect joints.all(other => height.center.distance_to(other) >= distance - millimeter)
  }
}

// Returns the number that's drawn last at this place, which hides any others.
fn number_at(page: Str, place: Point) -> Text? {
  writings_of(page)
    .last_where(it => not it.is_height and it.area.touches(Bounds.around(place)))?.text
}

test "a helix that was laid going down shows the top turn's numbers" {
  var plan = Plan.new()
  end = lay_ramps(edit plan, curved_ramp(7), 12, pose(1200, 1000, 180), 1)
  _ = lay_ramps(edit plan, curved_ramp(8), 12, end, 1)
  (page, survey) = (page_of(plan), Survey.of(plan))
  for piece in 0..12 { expect number_at(page, survey.bed(piece).middle()) == "1" }
}
