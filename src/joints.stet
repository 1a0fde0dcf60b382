// Which ends are joined. That's never stored: it follows from where the ends are, and the slack.
import ./geometry { Pose, angle_between }
import ./units { degree, full_turn, half_turn, millimeter }

pub const max_slack_distance = 50 * millimeter
pub const max_slack_angle = 45 * degree

pub type SlackDistance = Int where 0 <= it <= max_slack_distance
pub type SlackAngle = Int where 0 <= it <= max_slack_angle

// How far apart two ends may be, and still join.
pub data Slack {
  position: SlackDistance = 2 * millimeter,
  heading: SlackAngle = degree,
  height: SlackDistance = millimeter,
}

// Positions come from rounded sines. Without this half of a micrometer, a gap of exactly the slack
// would join at some headings and not at others.
pub const rounding_allowance = 500

// The rule for a joint, as the spec gives it.
pub spec fn within_slack(a: Pose, b: Pose, slack: Slack) -> Bool {
  (dx, dy) = (a.point.x - b.point.x, a.point.y - b.point.y)
  reach = slack.position + rounding_allowance
  kink = a.heading + half_turn - b.heading

  dx * dx + dy * dy <= reach * reach
    and -slack.height <= a.point.z - b.point.z <= slack.height
    and (-slack.heading <= kink <= slack.heading
      or -slack.heading <= kink - full_turn <= slack.heading)
}

// Returns whether two ends face each other from the same place and height.
pub fn Slack.allows(self, a: Pose, b: Pose) -> Bool {
  claim result == within_slack(a, b, self)

  offset = a.point.minus(b.point)
  reach = @position + rounding_allowance

  // Ends that are far apart would overflow the squares.
  if offset.x.abs() > reach or offset.y.abs() > reach { return false }

  offset.x * offset.x + offset.y * offset.y <= reach * reach
    and offset.z.abs() <= @height
    and angle_between(a.reversed().heading, b.heading) <= @heading
}

// One end of one of the pieces on the table, by its number in that piece's shape.
pub data EndId { piece: Size, number: Size }

pub data End { id: EndId, pose: Pose }

// An end of a piece, and the end that it's joined to.
pub data Joint { own: EndId, partner: EndId }

spec fn may_join(a: End, b: End, slack: Slack) -> Bool {
  a.id.piece != b.id.piece and within_slack(a.pose, b.pose, slack)
}

spec fn squared_gap(a: End, b: End) -> Int {
  (dx, dy) = (a.pose.point.x - b.pose.point.x, a.pose.point.y - b.pose.point.y)
  dx * dx + dy * dy
}

// Of two joints that need the same end, the one with the lower rank is made. That's the one whose
// pieces were laid first, then the one whose ends are nearer, and then the one with earlier ends.
spec fn rank(ends: [End], a: Int, b: Int) -> (Int, Int, Int, Int) {
  require 0 <= a < ends.size, 0 <= b < ends.size

  (later, earlier) = (max(a, b), min(a, b))
  (ends[later].id.piece, squared_gap(ends[later], ends[earlier]), later, earlier)
}

// End `a` is joined to `b`, or else by a joint of a lower rank.
spec fn has_as_good(ends: [End], partners: [Size?], a: Int, b: Int) -> Bool {
  require 0 <= a < ends.size, 0 <= b < ends.size

  partners.get(a) is some(some(partner))
    and partner < ends.size
    and rank(ends, a, partner) <= rank(ends, a, b)
}

// Of the first `count` ends, this is the nearest to `end` that's open and agrees with it. The
// earliest wins a tie.
spec fn nearest_open(ends: [End], partners: [Int?], end: End, slack: Slack, count: Int) -> Int? {
  require count <= ends.size, count <= partners.size
  claim if result is some(at) { 0 <= at < count }

  if count <= 0 { return none }
  (last, earlier) = (count - 1, nearest_open(ends, partners, end, slack, count - 1))
  if partners[last] is not none or not may_join(end, ends[last], slack) { return earlier }
  if earlier is some(at) and squared_gap(end, ends[at]) <= squared_gap(end, ends[last]) {
    at
  } else {
    last
  }
}

// The partners that these ends get if each in turn joins the nearest open one that agrees.
pub spec fn pairing(ends: [End], slack: Slack) -> [Int?] {
  claim result.size == ends.size

  last = ends.last() else return []
  earlier = ends[..ends.size - 1]
  partners = pairing(earlier, slack)
  other = nearest_open(earlier, partners, last, slack, earlier.size) else return partners + [none]
  partners.with_item_at(other, earlier.size) + [other]
}

// `partners` has the position of the end that each end is joined to.
pub type Joints {
  pub readonly slack: Slack,
  pub readonly ends: List<End> = [],
  pub readonly partners: List<Size?> = [],
}
  claim @partners.size == @ends.size
  // Ends join in pairs, so no end ever has two others on it.
  claim every at in 0..@ends.size {
    if @partners[at] is some(other) {
      other != at and other < @ends.size and @partners[other] == at
    }
  }
  // Ends join only when position, heading and height agree within the slack.
  claim every at in 0..@ends.size, other in 0..at {
    if @partners[at] == other { may_join(@ends[at], @ends[other], @slack) }
  }
  // Two ends that agree are never both left open.
  claim every at in 0..@ends.size, other in 0..at {
    if @partners[at] is none and @partners[other] is none {
      not may_join(@ends[at], @ends[other], @slack)
    }
  }
  // Two ends that agree are only passed over for a better joint.
  claim every at in 0..@ends.size, other in 0..at {
    if may_join(@ends[at], @ends[other], @slack) {
      has_as_good(@ends, @partners, at, other) or has_as_good(@ends, @partners, other, at)
    }
  }
  // The joints follow from the ends and the slack alone, so a plan always has the same ones.
  claim @partners == pairing(@ends, @slack)

pub fn Joints.new(slack: Slack) -> Joints { Joints { slack } }

// Adds each of a piece's ends.
pub fn Joints.add_piece(edit self, piece: Size, poses: [Pose]) {
  proved require every end in @ends { end.id.piece < piece }
  claim @slack == old @slack
  claim @ends.size == old @ends.size + poses.size and (old @ends).is_prefix_of(@ends)
  claim every at in old @ends.size..@ends.size {
    number = at - old @ends.size
    @ends[at] == End { id: EndId { piece, number }, pose: poses[number] }
  }

  claim every at, partner in old @partners { partner is none or @partners[at] == partner }

  for number, pose in poses { @add(End { id: EndId { piece, number }, pose }) }
}

// Returns the joints of the ends from this position on.
pub fn Joints.since(self, first: Size) -> List<Joint> {
  claim every joint in result {
    any at in first..@ends.size {
      @ends[at].id == joint.own
        and @partners[at] is some(other)
        and @ends[other].id == joint.partner
    }
  }

  var found = List<Joint>()
  for at in first..@ends.size {
    if @partners[at] is some(other) {
      found.push(Joint { own: @ends[at].id, partner: @ends[other].id })
    }
  }

  found
}

// Adds an end, and joins it to the nearest open end that agrees with it.
pub fn Joints.add(edit self, end: End) {
  proved require every earlier in @ends { earlier.id.piece <= end.id.piece }
  claim @ends == old @ends + [end] and @slack == old @slack

  // A new end never takes the place of one that's already joined.
  claim every at, partner in old @partners { partner is none or @partners[at] == partner }

  partner = @nearest_match(end)
  if partner is some(other) { @partners[other] = @ends.size }
  @partners.push(partner)
  @ends.push(end)
}

fn Joints.nearest_match(self, end: End) -> Size? {
  claim if result is some(at) {
    at < @ends.size and @partners[at] is none and may_join(end, @ends[at], @slack)
  } else {
    every at in 0..@ends.size {
      @partners[at] is not none or not may_join(end, @ends[at], @slack)
    }
  }

  claim result == nearest_open(@ends, @partners, end, @slack, @ends.size)

  var nearest: Size? = none, shortest = 0
  for at, other in @ends {
    invariant nearest == nearest_open(@ends, @partners, end, @slack, at)
    invariant if nearest is some(best) { shortest == squared_gap(end, @ends[best]) }

    if @partners[at] is not none or other.id.piece == end.id.piece { continue }
    if not @slack.allows(end.pose, other.pose) { continue }

    offset = end.pose.point.minus(other.pose.point)
    squared = offset.x * offset.x + offset.y * offset.y
    if nearest is none or squared < shortest { (nearest, shortest) = (at, squared) }
  }

  nearest
}

// The same ends give the same joints, and more ends after them neither break nor add one among
// those.
pub proof fn pairing_only_grows(ends: [End], more: [End], slack: Slack) {
  require ends.is_prefix_of(more)
  claim every at, partner in pairing(ends, slack) {
    partner is none or pairing(more, slack)[at] == partner
  }

  claim every at, partner in pairing(ends, slack) {
    if pairing(more, slack)[at] is some(other) and other < ends.size { partner == other }
  }

  if ends.size < more.size { pairing_only_grows(ends, more[..more.size - 1], slack) }
}
