// Phrases about a plan, for the screen and for print.
import ./geometry { Pose }
import ./plan { Settings }
import ./shapes { Shape }
import ./survey { Survey }
import ./units { angle_text, length_text, measured_text }

pub fn piece_count(count: Int) -> Text { count.with_noun("piece", "pieces") }

pub fn table_size(settings: Settings) -> Text {
  "Table {length_text(settings.table_width)} × {length_text(settings.table_depth)} mm"
}

pub fn rules(settings: Settings) -> Text {
  slack = settings.slack
  "Slack {length_text(slack.position)} mm, {angle_text(slack.heading)}°"
    + " and {length_text(slack.height)} mm in height. Headroom {length_text(settings.headroom)} mm."
}

pub fn totals(survey: Survey) -> Text {
  open_ends = survey.open_ends().size.with_noun("open end", "open ends")
  "{piece_count(survey.piece_count())}, {open_ends}"
}

// Each begins with its mark on the map.
pub fn warnings(survey: Survey) -> List<Text> {
  var lines = List<Text>()
  low = survey.count_pieces(piece => survey.lacks_headroom(piece))
  if low > 0 { lines.push("X {piece_count(low)} without headroom") }
  astray = survey.count_pieces(piece => survey.is_off_table(piece))
  if astray > 0 { lines.push("! {piece_count(astray)} off the table") }
  lines
}

pub fn place(pose: Pose) -> Text {
  (x, y, z) =
    (measured_text(pose.point.x), measured_text(pose.point.y), measured_text(pose.point.z))
  "({x}, {y}), height {z}, facing {angle_text(pose.heading)}°"
}

// Says where a piece leads if it's laid by this end.
pub table direction(shape: Shape, entry: Size) -> Str {
  :straight(_)                  | _ => "straight on"
  :curve(_, _)                  | 0 => "turning left"
  :curve(_, _)                  | _ => "turning right"
  :switch(_, _, _, _)           | 0 => "points first"
  :switch(_, _, _, _)           | 1 => "straight leg first"
  :switch(_, _, _, _)           | _ => "curved leg first"
  :ramp(_, _)                   | 0 => "going up"
  :ramp(_, _)                   | _ => "going down"
  :curved_ramp(_, _, _, :left)  | 0 => "up to the left"
  :curved_ramp(_, _, _, :left)  | _ => "down to the right"
  :curved_ramp(_, _, _, :right) | 0 => "up to the right"
  :curved_ramp(_, _, _, :right) | _ => "down to the left"
  :crossing(_, _, _, _)         | 0 => "by its first route"
  :crossing(_, _, _, _)         | _ => "by its second route"
  :double_slip(_)               | 0 => "crossing to the left"
  :double_slip(_)               | _ => "crossing to the right"
  :curved_switch(_)             | 0 => "points first"
  :curved_switch(_)             | 1 => "inner leg first"
  :curved_switch(_)             | _ => "outer leg first"
}
