// The plan as a web page to print: a scale drawing, and the parts list that its numbers refer to.
import markup
import ./clearance { Bed }
import ./geometry { Bounds, Point, Pose }
import ./heights { Label, Place, height_text }
import ./layout { Layout }
import ./parts_list { Line }
import ./slabs { Slab }
import ./survey { Survey }
import ./units { measured_text }
import ./wording

const style: Html = embed "page_style.html"

// The drawing's longer side is this many times the height of its lettering.
const letters_across = 80

pub fn html(title: Str, layout: Layout) -> Html {
  (plan, survey) = (layout.plan.value, layout.survey.value)
  lines = parts_list.of(plan)
  var warnings = List<Html>(), rows = List<Html>()
  for warning in wording.warnings(survey) { warnings.push("<p class='warning'>{warning}</p>\n") }
  for at, line in lines {
    (part, spare) = (plan.part(line.part).title(), plan.spare(line.part))
    rows.push("<tr><td>{at + 1}</td><td>{part}</td><td>{line.count}</td><td>{spare}</td></tr>\n")
  }

  """
    <!doctype html><meta charset="utf-8"><title>{title}</title>{style}
    <h1>{title}</h1>
    {drawing(layout, lines)}
    {warnings}
    <p>{wording.table_size(plan.settings)}. {wording.totals(survey)}. {wording.rules(plan.settings)}
    A ring is an open end, and +30 is a height in mm.</p>
    <h2>Parts list</h2>
    <table><tr><th>No.</th><th>Part</th><th>Count</th><th>Spare</th></tr>
    {rows}</table>

    """
}

// The drawing is in millimeters, and its y runs down the page.
fn x(point: Point) -> Text { measured_text(point.x) }
fn y(point: Point) -> Text { measured_text(-point.y) }

fn drawing(layout: Layout, lines: [Line]) -> Html {
  (plan, survey) = (layout.plan.value, layout.survey.value)
  extent = survey.extent()
  letter = max(extent.right - extent.left, extent.far - extent.near) / letters_across
  (top, width) = (plan.settings.tabletop(), plan.settings.track_width)

  // Higher track is drawn later, so that a bridge covers what's under it.
  order = List.filled_by(plan.pieces.size, at => at).sorted_by(at => survey.bed(at).middle().z)
  var layers = order.map(at => track(survey.bed(at), survey.is_off_table(at)))
  for end in survey.ends_and_joints() {
    layers.push(end_mark(end.pose, survey.is_open(end.id), width))
  }

  (numbers, low) = (number_places(survey, letter), survey.marked_slabs())
  patches = numbers.map(((_, center)) => patch_at(center, letter))
  crosses = low.map(slab => Bounds.around(slab.middle()).grown(letter))
  placement = heights.lay_out(survey, patches + crosses, letter)
  var frame = extent.grown(3 * letter)
  for label in placement.labels {
    layers.push(height_label(label, letter))
    frame = frame.union(label.area.grown(letter / 4))
  }

  for (at, center) in numbers {
    part = plan.pieces[at].part
    number = lines.find_where(line => line.part == part) else panic("every piece is listed")
    layers.push(badge(center, number + 1, letter))
  }

  // These come last, so that nothing can hide one.
  for slab in low { layers.push(low_crossing(slab, letter)) }

  corner = Point { x: frame.left, y: frame.far }
  size = "{measured_text(frame.right - frame.left)} {measured_text(frame.far - frame.near)}"
  """
    <svg viewBox="{x(corner)} {y(corner)} {size}" fill="none" stroke-width="{measured_text(letter / 12)}"
    font-size="{measured_text(letter)}" text-anchor="middle">
    <rect x="0" y="{measured_text(-top.far)}" width="{measured_text(top.right)}" height="{measured_text(top.far)}" stroke="#888"/>
    {layers}</svg>{height_list(placement.left_over)}
    """
}

// Each route is a dark line with a lighter one on top, which leaves two rails.
fn track(bed: Bed, is_off_table: Bool) -> Html {
  var path = ""
  for route in bed.shape.routes() {
    path.add("M" + route.points(bed.ends).map(point => "{x(point)},{y(point)}").join(" "))
  }

  width = bed.width
  color = if is_off_table { "#f9c" } else { "#ddd" }
  """
    <path d="{path}" stroke="#444" stroke-width="{measured_text(width)}"/>
    <path d="{path}" stroke="{color}" stroke-width="{measured_text(width * 3 / 4)}"/>

    """
}

fn end_mark(end: Pose, is_open: Bool, width: Int) -> Html {
  (left, right) = (end.locate(Point { x: 0, y: width }), end.locate(Point { x: 0, y: -width }))
  if is_open {
    "<circle cx='{x(end.point)}' cy='{y(end.point)}' r='{measured_text(width)}' stroke='#000'/>\n"
  } else {
    "<path d='M{x(left)},{y(left)} {x(right)},{y(right)}' stroke='#000'/>\n"
  }
}

fn height_label(label: Label, letter: Int) -> Html {
  var parts = List<Html>()
  if label.leader_end is some(end) {
    start = label.place.pose.point
    parts.push("<path class='leader' d='M{x(start)},{y(start)} {x(end)},{y(end)}' stroke='#06c'/>")
    parts.push(
      "<ellipse cx='{x(start)}' cy='{y(start)}' rx='{measured_text(letter / 6)}' ry='{measured_text(letter / 6)}' fill='#06c'/>"
    )
    parts.push(rectangle(label.area, "none", "#06c"))
  }

  for (text, center) in label.writings(letter) { parts.push(lettering(center, text, "#06c")) }
  "{parts}\n"
}

fn height_list(places: [Place]) -> Html {
  if places.is_empty() { return "" }

  var items = List<Html>()
  for place in places {
    (point, texts) = (place.pose.point, place.heights.map(height => height_text(height)))
    items.push("<li>At ({x(point)}, {measured_text(point.y)}): {texts.join(", ")}</li>\n")
  }

  "\n<p>The drawing has no room for these heights. Places are in mm from the table's near left corner.</p>\n<ul>\n{items}</ul>"
}

// Returns each piece that has room for its number, and where. A number on track that's covered
// would be taken for the upper piece's. The highest come last, so that a lower one can't hide them.
fn number_places(survey: Survey, letter: Int) -> List<(Size, Point)> {
  beds = survey.clearance.beds
  floor = beds.min_by(bed => bed.lowest)?.lowest else return []
  raised = beds.filter(bed => bed.highest > floor)

  var places = List<(Size, Point)>()
  for at, bed in beds {
    covered = bed.slabs_under(raised, survey.settings.slack.height).map(slab => slab.bounds())
    middle = bed.middle()
    spots =
      [middle] + bed.slabs.map(slab => slab.middle()).sorted_by(spot => spot.distance_to(middle))
    if spots.first_where(spot => not covered.any(area => area.touches(patch_at(spot, letter))))
        is some(spot) {
      places.push((at, spot))
    }
  }

  places.sorted_by(((_, spot)) => spot.z)
}

fn patch_at(center: Point, letter: Int) -> Bounds { Bounds.around(center).grown(letter * 3 / 5) }

// A white patch keeps the rails from running through the number.
fn badge(center: Point, number: Int, letter: Int) -> Html {
  "{rectangle(patch_at(center, letter), "#fff", "#888")}{lettering(center, "{number}", "#000")}\n"
}

fn rectangle(area: Bounds, fill: Str, stroke: Str) -> Html {
  corner = Point { x: area.left, y: area.far }
  (width, height) = (measured_text(area.right - area.left), measured_text(area.far - area.near))
  "<rect x='{x(corner)}' y='{y(corner)}' width='{width}' height='{height}' fill='{fill}' stroke='{stroke}'/>"
}

fn lettering(center: Point, text: Str, color: Str) -> Html {
  "<text x='{x(center)}' y='{y(center)}' dy='0.35em' fill='{color}'>{text}</text>"
}

// Draws an X, which still shows on a printer without color.
fn low_crossing(slab: Slab, letter: Int) -> Html {
  corner = slab.middle().plus(Point { x: -letter, y: letter })
  side = measured_text(2 * letter)
  strokes = "M{x(corner)},{y(corner)} l{side},{side} m0,-{side} l-{side},{side}"
  "<path class='low' d='{strokes}' stroke='#c00' stroke-width='{measured_text(letter / 4)}'/>\n"
}
