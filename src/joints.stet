// Which ends are joined. That's never stored: it follows from where the ends are, and the slack.
import ./geometry { Pose, angle_between }
import ./units { degree, full_turn, half_turn, micrometer, millimeter }

pub const max_slack_distance = 50 * millimeter
pub const max_slack_angle = 45 * degree

pub type SlackDistance = Int where 0 <= it <= max_slack_distance
pub type SlackAngle = Int where 0 <= it <= max_slack_angle

// How far apart two ends may be, and still join.
pub data Slack {
  position: SlackDistance = 2 * millimeter,
  heading: SlackAngle = degree,
  height: SlackDistance = millimeter,
}

// Positions come from rounded sines. Without this half of a micrometer, ends that are just the
// slack apart would join at some headings and not at others.
pub const rounding_allowance = 500

// The rule for a joint, as the spec gives it.
pub spec fn within_slack(a: Pose, b: Pose, slack: Slack) -> Bool {
  (dx, dy) = (a.point.x - b.point.x, a.point.y - b.point.y)
  reach = slack.position + rounding_allowance
  kink = a.heading + half_turn - b.heading

  dx * dx + dy * dy <= reach * reach
    and -slack.height <= a.point.z - b.point.z <= slack.height
    and (-slack.heading <= kink <= slack.heading
      or -slack.heading <= kink - full_turn <= slack.heading)
}

// Returns whether two ends face each other from the same place and height.
pub fn Slack.allows(self, a: Pose, b: Pose) -> Bool {
  claim result == within_slack(a, b, self)

  offset = a.point.minus(b.point)
  reach = @position + rounding_allowance

  // Ends that are far apart would overflow the squares.
  if offset.x.abs() > reach or offset.y.abs() > reach { return false }

  offset.x * offset.x + offset.y * offset.y <= reach * reach
    and offset.z.abs() <= @height
    and angle_between(a.reversed().heading, b.heading) <= @heading
}

// One end of one of the pieces on the table, by its number in that piece's shape.
pub data EndId { piece: Size, number: Size }

pub data End { id: EndId, pose: Pose }

// An end of a piece, and the end that it's joined to.
pub data Joint { own: EndId, partner: EndId }

spec fn may_join(a: End, b: End, slack: Slack) -> Bool {
  a.id.piece != b.id.piece and within_slack(a.pose, b.pose, slack)
}

// The distance between two ends to the nearest micrometer, so that ends which are equally near
// are still tied after a turn has rounded them differently.
spec fn separation(a: End, b: End) -> Int {
  opaque

  claim result >= 0

  (dx, dy) = (a.pose.point.x - b.pose.point.x, a.pose.point.y - b.pose.point.y)
  (min(dx * dx + dy * dy, Int.max_value()).isqrt() + micrometer / 2) / micrometer
}

fn End.separation_from(self, other: End) -> Int {
  claim result == separation(self, other)

  offset = @pose.point.minus(other.pose.point)
  ((offset.x * offset.x + offset.y * offset.y).isqrt() + micrometer / 2) / micrometer
}

// Of two joints that need the same end, the one with the lower rank is made. That's the one whose
// pieces were laid first, then the one whose ends are nearer, and then the one with earlier ends.
spec fn rank(ends: [End], a: Int, b: Int) -> (Int, Int, Int, Int) {
  require 0 <= a < ends.size, 0 <= b < ends.size

  (later, earlier) = (max(a, b), min(a, b))
  (ends[later].id.piece, separation(ends[later], ends[earlier]), later, earlier)
}

// End `a` is joined to `b`, or else by a joint of a lower rank.
spec fn has_as_good(ends: [End], partners: [Size?], a: Int, b: Int) -> Bool {
  require 0 <= a < ends.size, 0 <= b < ends.size

  partners.get(a) is some(some(partner))
    and partner < ends.size
    and rank(ends, a, partner) <= rank(ends, a, b)
}

// `partners` has the position of the end that each end is joined to.
pub type Joints {
  pub readonly slack: Slack,
  pub readonly ends: List<End> = [],
  pub readonly partners: List<Size?> = [],
}
  claim @partners.size == @ends.size
  // Ends join in pairs, so no end ever has two others on it.
  claim every at in 0..@ends.size {
    if @partners[at] is some(other) {
      other != at and other < @ends.size and @partners[other] == at
    }
  }
  // Ends join only when position, heading and height agree within the slack.
  claim every at in 0..@ends.size, other in 0..at {
    if @partners[at] == other { may_join(@ends[at], @ends[other], @slack) }
  }
  // Two ends that agree are never both left open.
  claim every at in 0..@ends.size, other in 0..at {
    if @partners[at] is none and @partners[other] is none {
      not may_join(@ends[at], @ends[other], @slack)
    }
  }
  // Two ends that agree are only passed over for a better joint.
  claim every at in 0..@ends.size, other in 0..at {
    if may_join(@ends[at], @ends[other], @slack) {
      has_as_good(@ends, @partners, at, other) or has_as_good(@ends, @partners, other, at)
    }
  }

pub fn Joints.new(slack: Slack) -> Joints { Joints { slack } }

// Adds each of a piece's ends, and joins them to open ends that agree, the nearest pair first.
pub fn Joints.add_piece(edit self, piece: Size, poses: [Pose]) {
  proved require every end in @ends { end.id.piece < piece }
  claim @slack == old @slack
  claim @ends.size == old @ends.size + poses.size and (old @ends).is_prefix_of(@ends)
  claim every at in old @ends.size..@ends.size {
    number = at - old @ends.size
    @ends[at] == End { id: EndId { piece, number }, pose: poses[number] }
  }

  // A new end never takes the place of one that's already joined.
  claim every at, partner in old @partners { partner is none or @partners[at] == partner }

  first = @ends.size
  for number, pose in poses {
    invariant @ends.size == @partners.size == first + number
    invariant (old @ends).is_prefix_of(@ends) and (old @partners).is_prefix_of(@partners)

    @ends.push(End { id: EndId { piece, number }, pose })
    @partners.push(none)
  }

  matches = matches_of(@ends, @partners, first, @slack).sorted()
  for done, (_, later, earlier) in matches {
    invariant every at, partner in old @partners { partner is none or @partners[at] == partner }
    invariant every at in 0..@ends.size {
      if @partners[at] is some(other) {
        other != at and other < @ends.size and @partners[other] == at
      }
    }

    // Each joint that's been made ranks before all of the matches that are left.
    invariant every at in first..@ends.size {
      if @partners[at] is some(other) {
        other < first
          and may_join(@ends[at], @ends[other], @slack)
          and every rest in done..matches.size {
            (separation(@ends[at], @ends[other]), at, other) <= matches[rest]
          }
      }
    }

    invariant every tried in 0..done {
      (_, a, b) = matches[tried]
      has_as_good(@ends, @partners, a, b) or has_as_good(@ends, @partners, b, a)
    }

    if @partners[later] is none and @partners[earlier] is none {
      @partners[later] = earlier
      @partners[earlier] = later
    }
  }
}

// Returns each way to join an end from `first` on to an open one before it, as their separation and
// their two positions.
fn matches_of(
  ends: [End],
  partners: [Size?],
  first: Size,
  slack: Slack,
) -> List<(Int, Size, Size)> {
  require first <= ends.size, partners.size == ends.size
  claim every (distance, later, earlier) in result {
    earlier < first <= later < ends.size
      and partners[earlier] is none
      and within_slack(ends[later].pose, ends[earlier].pose, slack)
      and distance == separation(ends[later], ends[earlier])
  }

  claim every later in first..ends.size, earlier in 0..first {
    if partners[earlier] is none and within_slack(ends[later].pose, ends[earlier].pose, slack) {
      any found in result { found.1 == later and found.2 == earlier }
    }
  }

  var matches = List<(Int, Size, Size)>()
  for earlier in 0..first {
    if partners[earlier] is not none { continue }
    for later in first..ends.size {
      if not slack.allows(ends[later].pose, ends[earlier].pose) { continue }
      matches.push((ends[later].separation_from(ends[earlier]), later, earlier))
    }
  }

  matches
}

// Returns the joints of the ends from this position on.
pub fn Joints.since(self, first: Size) -> List<Joint> {
  claim every joint in result {
    any at in first..@ends.size {
      @ends[at].id == joint.own
        and @partners[at] is some(other)
        and @ends[other].id == joint.partner
    }
  }

  var found = List<Joint>()
  for at in first..@ends.size {
    if @partners[at] is some(other) {
      found.push(Joint { own: @ends[at].id, partner: @ends[other].id })
    }
  }

  found
}

// The second has the same slack and the same ends, and any more are of later pieces.
pub spec fn is_continuation(before: Joints, after: Joints) -> Bool {
  before.slack == after.slack
    and before.ends.is_prefix_of(after.ends)
    and every end in before.ends, at in before.ends.size..after.ends.size {
      end.id.piece < after.ends[at].id.piece
    }
}

// The same ends give the same joints, and more pieces after them neither break nor add one among
// those.
pub proof fn joints_only_grow(before: Joints, after: Joints) {
  require is_continuation(before, after)
  claim every a in 0..before.ends.size, b in 0..before.ends.size {
    (before.partners[a] == b) == (after.partners[a] == b)
  } by {
    same_joint(before, after, a, b)
  }
}

// If just one of them had this joint, the other would have a better one that the first lacks, and
// so on forever.
proof fn same_joint(before: Joints, after: Joints, a: Int, b: Int) {
  require is_continuation(before, after), 0 <= a < before.ends.size, 0 <= b < before.ends.size
  claim (before.partners[a] == b) == (after.partners[a] == b)
  decreases (rank(before.ends, a, b).0, rank(before.ends, a, b).1, max(a, b), min(a, b))

  // Any better joint is in the one that lacks this joint.
  partners = if before.partners[a] == b { after.partners } else { before.partners }
  if partners[a] is some(other)
      and other < before.ends.size
      and rank(before.ends, a, other) < rank(before.ends, a, b) {
    same_joint(before, after, a, other)
  }

  if partners[b] is some(other)
      and other < before.ends.size
      and rank(before.ends, b, other) < rank(before.ends, a, b) {
    same_joint(before, after, b, other)
  }
}
