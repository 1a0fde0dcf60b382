import ./plan { Part }
import ./samples {
  crossing, curved_switch, lay_only, plan_of, plan_with_crossings, pose, slip, straight, straights,
}
import ./shapes { Shape }

fn page_of(plan: Plan) -> Text { html("Attic", plan, Survey.of(plan)).into_text() }

test "each piece has the number of its line in the parts list" {
  page = page_of(plan_of("SUS"))
  expect page.contains("<tr><td>1</td><td>Straight 200</td><td>2</td><td>18</td></tr>")
  expect page.contains("<tr><td>2</td><td>Ramp 200 +30</td><td>1</td><td>3</td></tr>")
  expect page.count(">1</text>") == 2 and page.count(">2</text>") == 1
  expect page.contains("M1200,-200 1220,-200") and page.count("<circle") == 2
}

const routes_by_shape: List<(Shape, List<(Size, Size)>)> = [
  (crossing, [(0, 2), (1, 3)]),
  (slip, [(0, 2), (1, 3), (0, 3), (1, 2)]),
  (curved_switch, [(0, 1), (0, 2)]),
]

test "every route of a crossing, a slip or a curved switch is drawn, and it's listed once" {
  (shape, routes) = each(routes_by_shape)
  var plan = Plan.new()
  lay_only(edit plan, shape, pose(500, 500))
  page = page_of(plan)
  expect page.contains("<tr><td>1</td><td>{shape.label()}</td><td>1</td><td>0</td></tr>")
  expect page.count(">1</text>") == 1 and page.count("<circle") == shape.end_count()

  ends = shape.ends(pose(500, 500)).map(end => "{x(end.point)},{y(end.point)}")
  path = page.cut_text(`<path d="M`).1?.cut('"').0 else panic("it's drawn")
  strokes = path.split('M').list()
  expect strokes.size == routes.size
  for (from, to) in routes {
    expect strokes.any(stroke => stroke.starts_with(ends[from]) and stroke.ends_with(ends[to]))
  }
}

test "heights are written beside raised ends" {
  expect page_of(plan_of("SUS")).count(">+30</text>") == 2
}

test "a low crossing is marked, and a bridge isn't" {
  low = page_of(plan_of("SSSLLLLLLSSS"))
  expect low.contains("class='low'") and low.contains("2 pieces without headroom")
  expect not page_of(plan_of("SSSSSSLLLLUULLSSS")).contains("class='low'")
}

// An X is drawn from its top left corner, which is 30 mm from its middle each way.
test "each of several crossings is marked where it is, over all else" {
  page = page_of(plan_with_crossings([1125, 1425, 1875]))
  marks = page.cut_text("</svg>").0.lines().last_items(3).map(line => copy line.cut_text(" l").0)
  expect marks == [1095, 1395, 1845].map(x => "<path class='low' d='M{x},-230")
  expect page.count("class='low'") == 3
}

test "a part's name can't add markup" {
  var named = plan_of("S")
  named.change_part(straights, Part { shape: straight, owned: 1, name: "<b>" })
  expect page_of(named).contains("&lt;b&gt; Straight")
}
