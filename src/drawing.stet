// The page's scale drawing, as SVG.
import markup
import ./clearance { Bed }
import ./geometry { Bounds, Point, Pose }
import ./heights { Label }
import ./layout { Layout }
import ./lettering { Lettering }
import ./numbers { Badge }
import ./parts_list { Line }
import ./plan { Plan }
import ./survey { Survey }
import ./units { measured_text }

// The drawing is in millimeters, and its y runs down the page.
fn x(point: Point) -> Text { measured_text(point.x) }
fn y(point: Point) -> Text { measured_text(-point.y) }

// Each piece gets the number of its line in `lines`.
pub fn svg(layout: Layout, lettering: Lettering, lines: [Line]) -> Html {
  (plan, survey, letter) = (layout.plan.value, layout.survey.value, lettering.letter)
  width = plan.settings.track_width
  ends = survey.ends_and_joints().map(end => end_symbol(end.pose, survey.is_open(end.id), width))
  labels = lettering.heights.labels.map(label => height_label(label, letter))
  badges = lettering.badges.map(badge => piece_number(badge, plan, lines))
  x_marks = lettering.x_marks.map(square => x_mark(square, letter))

  // Each layer covers the ones before it, so nothing can hide an X.
  """
    <svg viewBox="{view_box(frame_around(survey, lettering))}" fill="none" stroke-width="{measured_text(letter / 12)}"
    font-size="{measured_text(letter)}" text-anchor="middle">
    {tabletop(plan.settings.tabletop())}
    {tracks(survey)}{ends}{labels}{badges}{x_marks}</svg>
    """
}

// The frame has a margin around the table and the track, and takes in any height that's beyond it.
fn frame_around(survey: Survey, lettering: Lettering) -> Bounds {
  letter = lettering.letter
  var frame = survey.extent().grown(3 * letter)
  for label in lettering.heights.labels { frame = frame.union(label.area.grown(letter / 4)) }
  frame
}

fn view_box(frame: Bounds) -> Text {
  corner = Point { x: frame.left, y: frame.far }
  size = "{measured_text(frame.right - frame.left)} {measured_text(frame.far - frame.near)}"
  "{x(corner)} {y(corner)} {size}"
}

fn tabletop(top: Bounds) -> Html {
  """
    <rect x="0" y="{measured_text(-top.far)}" width="{measured_text(top.right)}" height="{measured_text(top.far)}" stroke="#888"/>
    """
}

// Higher track is drawn later, so that a bridge covers what's under it.
fn tracks(survey: Survey) -> List<Html> {
  order = List.filled_by(survey.piece_count(), at => at).sorted_by(at => survey.bed(at).middle().z)
  order.map(at => track(survey.bed(at), survey.is_off_table(at)))
}

// Each route is a dark line with a lighter one on top, which leaves two rails.
fn track(bed: Bed, is_off_table: Bool) -> Html {
  var path = ""
  for route in bed.shape.routes() {
    path.add("M" + route.points(bed.ends).map(point => "{x(point)},{y(point)}").join(" "))
  }

  width = bed.width
  color = if is_off_table { "#f9c" } else { "#ddd" }
  """
    <path d="{path}" stroke="#444" stroke-width="{measured_text(width)}"/>
    <path d="{path}" stroke="{color}" stroke-width="{measured_text(width * 3 / 4)}"/>

    """
}

fn end_symbol(end: Pose, is_open: Bool, width: Int) -> Html {
  (left, right) = (end.locate(Point { x: 0, y: width }), end.locate(Point { x: 0, y: -width }))
  if is_open {
    "<circle cx='{x(end.point)}' cy='{y(end.point)}' r='{measured_text(width)}' stroke='#000'/>\n"
  } else {
    "<path d='M{x(left)},{y(left)} {x(right)},{y(right)}' stroke='#000'/>\n"
  }
}

fn height_label(label: Label, letter: Int) -> Html {
  var parts = List<Html>()
  if label.leader_end is some(end) {
    start = label.place.pose.point
    parts.push("<path class='leader' d='M{x(start)},{y(start)} {x(end)},{y(end)}' stroke='#06c'/>")
    parts.push(disk(label.place.dot, "#06c"))
    parts.push(rectangle(label.area, "none", "#06c"))
  }

  for (text, center) in label.writings(letter) { parts.push(writing(center, text, "#06c")) }
  "{parts}\n"
}

// A white patch keeps the rails from running through the number.
fn piece_number(badge: Badge, plan: Plan, lines: [Line]) -> Html {
  (patch, part) = (badge.patch, plan.pieces[badge.piece].part)
  number = 1 + (lines.find_where(line => line.part == part) else panic("every piece is listed"))
  "{rectangle(patch, "#fff", "#888")}{writing(patch.center(), "{number}", "#000")}\n"
}

// Draws an X, which still shows on a printer without color.
fn x_mark(square: Bounds, letter: Int) -> Html {
  corner = Point { x: square.left, y: square.far }
  side = measured_text(square.right - square.left)
  strokes = "M{x(corner)},{y(corner)} l{side},{side} m0,-{side} l-{side},{side}"
  "<path class='low' d='{strokes}' stroke='#c00' stroke-width='{measured_text(letter / 4)}'/>\n"
}

fn rectangle(area: Bounds, fill: Str, stroke: Str) -> Html {
  corner = Point { x: area.left, y: area.far }
  (width, height) = (measured_text(area.right - area.left), measured_text(area.far - area.near))
  "<rect x='{x(corner)}' y='{y(corner)}' width='{width}' height='{height}' fill='{fill}' stroke='{stroke}'/>"
}

fn disk(square: Bounds, fill: Str) -> Html {
  (center, radius) = (square.center(), measured_text((square.right - square.left) / 2))
  "<ellipse cx='{x(center)}' cy='{y(center)}' rx='{radius}' ry='{radius}' fill='{fill}'/>"
}

fn writing(center: Point, text: Str, color: Str) -> Html {
  "<text x='{x(center)}' y='{y(center)}' dy='0.35em' fill='{color}'>{text}</text>"
}
