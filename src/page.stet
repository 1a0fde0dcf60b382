// The plan as a web page to print: a scale drawing, and the parts list that its numbers refer to.
import markup
import ./clearance { Bed }
import ./geometry { Bounds, Point, Pose }
import ./heights { Label, Place, height_text }
import ./layout { Layout }
import ./lettering { Lettering }
import ./parts_list { Line }
import ./survey { Survey }
import ./units { measured_text }
import ./wording

const style: Html = embed "page_style.html"

pub fn html(title: Str, layout: Layout) -> Html {
  (plan, survey) = (layout.plan.value, layout.survey.value)
  (lines, lettering) = (parts_list.of(plan), Lettering.of(survey))
  var warnings = List<Html>(), rows = List<Html>()
  for warning in wording.warnings(survey) { warnings.push("<p class='warning'>{warning}</p>\n") }
  for at, line in lines {
    (part, spare) = (plan.part(line.part).title(), plan.spare(line.part))
    rows.push("<tr><td>{at + 1}</td><td>{part}</td><td>{line.count}</td><td>{spare}</td></tr>\n")
  }

  """
    <!doctype html><meta charset="utf-8"><title>{title}</title>{style}
    <h1>{title}</h1>
    {drawing(layout, lettering, lines)}{height_list(lettering.heights.left_over)}
    {warnings}
    <p>{wording.table_size(plan.settings)}. {wording.totals(survey)}. {wording.rules(plan.settings)}
    A ring is an open end, and +30 is a height in mm.</p>
    <h2>Parts list</h2>
    <table><tr><th>No.</th><th>Part</th><th>Count</th><th>Spare</th></tr>
    {rows}</table>

    """
}

// The drawing is in millimeters, and its y runs down the page.
fn x(point: Point) -> Text { measured_text(point.x) }
fn y(point: Point) -> Text { measured_text(-point.y) }

fn drawing(layout: Layout, lettering: Lettering, lines: [Line]) -> Html {
  (plan, survey) = (layout.plan.value, layout.survey.value)
  letter = lettering.letter
  (top, width) = (plan.settings.tabletop(), plan.settings.track_width)

  // Higher track is drawn later, so that a bridge covers what's under it.
  order = List.filled_by(plan.pieces.size, at => at).sorted_by(at => survey.bed(at).middle().z)
  var layers = order.map(at => track(survey.bed(at), survey.is_off_table(at)))
  for end in survey.ends_and_joints() {
    layers.push(end_mark(end.pose, survey.is_open(end.id), width))
  }

  var frame = survey.extent().grown(3 * letter)
  for label in lettering.heights.labels {
    layers.push(height_label(label, letter))
    frame = frame.union(label.area.grown(letter / 4))
  }

  for badge in lettering.badges {
    part = plan.pieces[badge.piece].part
    number = lines.find_where(line => line.part == part) else panic("every piece is listed")
    layers.push(numbered_patch(badge.patch, number + 1))
  }

  // These come last, so that nothing can hide one.
  for square in lettering.x_marks { layers.push(x_mark(square, letter)) }

  corner = Point { x: frame.left, y: frame.far }
  size = "{measured_text(frame.right - frame.left)} {measured_text(frame.far - frame.near)}"
  """
    <svg viewBox="{x(corner)} {y(corner)} {size}" fill="none" stroke-width="{measured_text(letter / 12)}"
    font-size="{measured_text(letter)}" text-anchor="middle">
    <rect x="0" y="{measured_text(-top.far)}" width="{measured_text(top.right)}" height="{measured_text(top.far)}" stroke="#888"/>
    {layers}</svg>
    """
}

// Each route is a dark line with a lighter one on top, which leaves two rails.
fn track(bed: Bed, is_off_table: Bool) -> Html {
  var path = ""
  for route in bed.shape.routes() {
    path.add("M" + route.points(bed.ends).map(point => "{x(point)},{y(point)}").join(" "))
  }

  width = bed.width
  color = if is_off_table { "#f9c" } else { "#ddd" }
  """
    <path d="{path}" stroke="#444" stroke-width="{measured_text(width)}"/>
    <path d="{path}" stroke="{color}" stroke-width="{measured_text(width * 3 / 4)}"/>

    """
}

fn end_mark(end: Pose, is_open: Bool, width: Int) -> Html {
  (left, right) = (end.locate(Point { x: 0, y: width }), end.locate(Point { x: 0, y: -width }))
  if is_open {
    "<circle cx='{x(end.point)}' cy='{y(end.point)}' r='{measured_text(width)}' stroke='#000'/>\n"
  } else {
    "<path d='M{x(left)},{y(left)} {x(right)},{y(right)}' stroke='#000'/>\n"
  }
}

fn height_label(label: Label, letter: Int) -> Html {
  var parts = List<Html>()
  if label.leader_end is some(end) {
    start = label.place.pose.point
    parts.push("<path class='leader' d='M{x(start)},{y(start)} {x(end)},{y(end)}' stroke='#06c'/>")
    parts.push(disk(label.place.dot, "#06c"))
    parts.push(rectangle(label.area, "none", "#06c"))
  }

  for (text, center) in label.writings(letter) { parts.push(writing(center, text, "#06c")) }
  "{parts}\n"
}

fn height_list(places: [Place]) -> Html {
  if places.is_empty() { return "" }

  var items = List<Html>()
  for place in places {
    (point, texts) = (place.pose.point, place.heights.map(height => height_text(height)))
    items.push("<li>At ({x(point)}, {measured_text(point.y)}): {texts.join(", ")}</li>\n")
  }

  "\n<p>The drawing has no room for these heights. Places are in mm from the table's near left corner.</p>\n<ul>\n{items}</ul>"
}

// A white patch keeps the rails from running through the number.
fn numbered_patch(patch: Bounds, number: Int) -> Html {
  "{rectangle(patch, "#fff", "#888")}{writing(patch.center(), "{number}", "#000")}\n"
}

fn rectangle(area: Bounds, fill: Str, stroke: Str) -> Html {
  corner = Point { x: area.left, y: area.far }
  (width, height) = (measured_text(area.right - area.left), measured_text(area.far - area.near))
  "<rect x='{x(corner)}' y='{y(corner)}' width='{width}' height='{height}' fill='{fill}' stroke='{stroke}'/>"
}

fn disk(square: Bounds, fill: Str) -> Html {
  (center, radius) = (square.center(), measured_text((square.right - square.left) / 2))
  "<ellipse cx='{x(center)}' cy='{y(center)}' rx='{radius}' ry='{radius}' fill='{fill}'/>"
}

fn writing(center: Point, text: Str, color: Str) -> Html {
  "<text x='{x(center)}' y='{y(center)}' dy='0.35em' fill='{color}'>{text}</text>"
}

// Draws an X, which still shows on a printer without color.
fn x_mark(square: Bounds, letter: Int) -> Html {
  corner = Point { x: square.left, y: square.far }
  side = measured_text(square.right - square.left)
  strokes = "M{x(corner)},{y(corner)} l{side},{side} m0,-{side} l-{side},{side}"
  "<path class='low' d='{strokes}' stroke='#c00' stroke-width='{measured_text(letter / 4)}'/>\n"
}
