// Looks for short runs of spare pieces between two open ends.
//
// It tries the runs that are snapped onto the first end, shortest first. If none fits, it does the
// same from the second end, since a kink at one end can throw a run out of the slack at the other.
// From each end it goes on until it has enough runs, reaches `max_run_length`, or gives up as
// effort.stet says.
//
// A run is split into a head and a tail. Each head is laid on the end that's searched from, and the
// tails that would lead from there to the other end are looked up by where they end. So a run of 12
// pieces costs about as much as listing the chains of 6.
import tasks
import ./chains {
  Chain, Chains, Link, can_build, end_of, halves_can_be_built, is_affordable, is_link_of, is_within,
}
import ./closing {
  Fit, closes, closes_either_way, fits, is_fit, is_journey, is_snapped, trial_holds,
}
import ./effort {
  Effort, GaveUp, lookups_per_pause, pause, work_per_tail, work_to_check, work_to_survey,
}
import ./geometry { Pose, angle_between }
import ./joints { EndId, Slack }
import ./layout { Layout }
import ./plan { Origin, PartId, Piece, has_spares }
import ./survey { Survey, joints_are_found_again, keeps_joints, partner_of, starts_alike, surveys }
import ./units { full_turn }

pub const max_run_length = 12
const max_suggestions = 9

// Once there's a run without trouble, it's worth looking this many pieces further for a choice.
const extra_length = 2

// Looking a tail up rounds differently from laying it, by far less than this many nanometers.
const lookup_margin = 2000

// `miss` is the distance that's left at the last joint. `troubled` counts the pieces that would
// lack headroom or be off the table, and `loose_ends` the ends of crossings and slips that would be
// left open.
pub data Suggestion {
  pieces: List<Piece>,
  miss: Int,
  troubled: Int,
  loose_ends: Int,
  switches: Int,
}

// This chooses between runs of the same parts. A crossing fits a gap either way round, and only one
// of those meets the tracks that its other route should join.
fn Suggestion.flaws(self) -> (Int, Int) { (@troubled, @loose_ends) }

// The best suggestion is first. Every run of up to `tried_length` pieces was considered.
pub data Outcome { suggestions: List<Suggestion>, tried_length: Int }

// Worked out as a head and a tail, the run ends within the slack and the margin of its goal. That's
// true of every run that fits, but it rests on sines and cosines, so it's only tested.
spec fn adds_up(run: [Link], goal: Pose, slack: Slack) -> Bool {
  cut = run.size - run.size / 2
  is_in_reach(end_of(run[cut..]), end_of(run[..cut]).step_to(goal), slack)
}

spec fn is_in_reach(end: Pose, goal: Pose, slack: Slack) -> Bool {
  claim if result {
    is_within(end.point, goal.point, slack.position + lookup_margin)
  }

  (dx, dy) = (end.point.x - goal.point.x, end.point.y - goal.point.y)
  (reach, kink) = (slack.position + lookup_margin, (end.heading - goal.heading).abs())

  dx * dx + dy * dy <= reach * reach
    and (end.point.z - goal.point.z).abs() <= slack.height
    and (kink <= slack.heading or full_turn - kink <= slack.heading)
}

// The run is made of spare pieces, and would close the gap.
spec fn is_answer(layout: Layout, from: EndId, to: EndId, run: [Link]) -> Bool {
  (plan, survey) = (layout.plan.value, layout.survey.value)

  (every link in run { is_link_of(plan, link) })
    and is_affordable(run)
    and fits(survey, run, from, to)
    and adds_up(run, survey.pose(from).step_to(survey.pose(to).reversed()), plan.settings.slack)
}

// The chains are made of just the plan's spare pieces, passed through in every way.
spec fn has_links_of(chains: Chains, layout: Layout) -> Bool {
  every link: Link {
    chains.links.has(link) == is_link_of(layout.plan.value, link)
  }
}

// A search for runs that are snapped onto `from`. `best` has the best run so far for each choice of
// parts, so that the suggestions really differ.
type Search {
  layout: Layout,
  from: EndId,
  to: EndId,
  effort: Effort,
  work_done: Int = 0,
  // The last length that was finished.
  tried_length: Int = 0,
  best: Map<List<PartId>, Suggestion> = Map(),
}
  claim every _, run in @best {
    has_spares(@layout.plan.value, run.pieces)
      and closes(@layout.plan.value, run.pieces, @from, @to)
  }
  // If a run of a length that was finished would close the gap, then some run has been found.
  claim every run: List<Link> {
    if 1 <= run.size <= @tried_length and is_answer(@layout, @from, @to, run) { @best.size > 0 }
  }
  claim every method { identical((@layout, @from, @to), old (@layout, @from, @to)) }
  claim every method { @best.size >= old @best.size }

// `from` and `to` are two of the plan's open ends. The runs are snapped onto the first, or if none
// fits there, onto the second. It gives up at once if its task is canceled.
pub fn close_gap(layout: Layout, from: EndId, to: EndId, effort: Effort = Effort {}) -> Outcome {
  // A suggested run never uses more pieces than remain in the box.
  claim every suggestion in result.suggestions { has_spares(layout.plan.value, suggestion.pieces) }

  // A suggested run really closes the gap between the two ends that were picked.
  claim every suggestion in result.suggestions {
    closes_either_way(layout.plan.value, suggestion.pieces, from, to)
  }

  // If it suggests nothing, no run of the lengths that it tried fits when it's snapped onto either
  // end. This takes `adds_up` for granted.
  claim every run: List<Link> {
    if 1 <= run.size <= result.tried_length
        and (is_answer(layout, from, to, run) or is_answer(layout, to, from, run)) {
      not result.suggestions.is_empty()
    }
  }

  var chains = Chains.new(layout.plan.value)
  first = search_from(layout, from, to, edit chains, effort)
  if not first.suggestions.is_empty() { return first }

  // Finding nothing only covers the lengths that both ends finished, so the second has to keep up.
  second_effort = Effort { ..effort, min_length: first.tried_length }
  second = search_from(layout, to, from, edit chains, second_effort)
  if not second.suggestions.is_empty() { return second }

  Outcome { suggestions: [], tried_length: min(first.tried_length, second.tried_length) }
}

// Suggests the runs that fit when they're snapped onto `from`.
fn search_from(
  layout: Layout,
  from: EndId,
  to: EndId,
  edit chains: Chains,
  effort: Effort,
) -> Outcome {
  proved require has_links_of(chains, layout)
  claim identical(chains.links, old chains.links)
  claim every suggestion in result.suggestions {
    has_spares(layout.plan.value, suggestion.pieces)
      and closes(layout.plan.value, suggestion.pieces, from, to)
  }

  claim every run: List<Link> {
    if 1 <= run.size <= result.tried_length and is_answer(layout, from, to, run) {
      not result.suggestions.is_empty()
    }
  }

  var search = Search { layout, from, to, effort }
  tasks.limit_waits(effort.max_time, () => search.try_lengths(edit chains))

  ranked = search.best.values()
    .sorted_by(run => (run.troubled > 0, run.pieces.size, run.switches, run.miss))
  Outcome {
    suggestions: copy ranked.first_items(max_suggestions),
    tried_length: search.tried_length,
  }
}

// Tries longer and longer runs.
fn Search.try_lengths(edit self, edit chains: Chains) {
  proved require has_links_of(chains, @layout)
  claim identical(chains.links, old chains.links)

  while @tried_length < max_run_length {
    length = @tried_length + 1
    if @has_enough(length) { return }
    if 2 * chains.longest() < length and not chains.grow(@effort.max_chains) { return }
    @try_length(chains, length) catch GaveUp(_) { return }
    @tried_length = length
  }
}

fn Search.has_enough(self, next_length: Int) -> Bool {
  @best.count((_, run) => run.troubled == 0) >= max_suggestions
    or @best.any((_, run) => run.troubled == 0 and run.pieces.size + extra_length < next_length)
}

fn Search.spend(edit self, work: Int) {
  @work_done += work
  if @effort.is_used_up(@work_done, @tried_length, has_run: not @best.is_empty()) { fail GaveUp {} }
}

fn Search.try_length(edit self, chains: Chains, length: Size) {
  require length <= 2 * chains.longest()
  proved require has_links_of(chains, @layout)
  claim every run: List<Link> {
    if succeeds and run.size == length and is_answer(@layout, @from, @to, run) { @best.size > 0 }
  }

  tail_length = length / 2
  head_length = length - tail_length
  slack = @layout.survey.settings.slack
  tails = chains.index_ends(tail_length, slack.position + lookup_margin)
  goal = @layout.survey.pose(@from).step_to(@layout.survey.pose(@to).reversed())

  spec heads = chains.by_length[head_length]
  spec all_tails = chains.by_length[tail_length]
  for head in 0..chains.count(head_length) {
    invariant every done in 0..head, tail in all_tails { is_settled(self, heads[done], tail, goal) }

    if head % lookups_per_pause == 0 { pause() }
    rest = chains.end(head_length, head).step_to(goal)
    nearby = tails.near(rest.point)
    for at, tail in nearby {
      invariant every done in 0..head, other in all_tails {
        is_settled(self, heads[done], other, goal)
      }

      invariant every done in nearby[..at] {
        done < all_tails.size and is_settled(self, heads[head], all_tails[done], goal)
      }

      if (at + 1) % lookups_per_pause == 0 { pause() }
      @spend(work_per_tail)
      if may_reach(chains.end(tail_length, tail), rest, slack) {
        @consider(chains.links_of(head_length, head) + chains.links_of(tail_length, tail))
      }
    }
  }

  // Every run of this length is one of the heads, followed by one of the tails.
  prove every run: List<Link> {
    if run.size == length and is_answer(@layout, @from, @to, run) { @best.size > 0 }
  } by {
    halves_can_be_built(chains.links, run, head_length)
    prove run == run[..head_length] + run[head_length..]
    prove any head in heads { head.run == run[..head_length] }
    prove any tail in all_tails { tail.run == run[head_length..] }
  }
}

// Either this head and tail don't close the gap, or the search has found some run that does.
spec fn is_settled(search: Search, head: Chain, tail: Chain, goal: Pose) -> Bool {
  search.best.size > 0
    or not is_in_reach(tail.end, head.end.step_to(goal), search.layout.plan.settings.slack)
    or not is_affordable(head.run + tail.run)
    or not fits(search.layout.survey.value, head.run + tail.run, search.from, search.to)
}

// A quick test that passes every tail that would join. `try_on_table` has the last word.
fn may_reach(end: Pose, goal: Pose, slack: Slack) -> Bool {
  claim result == is_in_reach(end, goal, slack)

  // A lookup only gives ends that are near the goal, so the squares don't overflow.
  (offset, reach) = (end.point.minus(goal.point), slack.position + lookup_margin)
  angle_between(end.heading, goal.heading) <= slack.heading
    and offset.z.abs() <= slack.height
    and offset.x * offset.x + offset.y * offset.y <= reach * reach
}

fn Search.consider(edit self, links: [Link]) {
  proved require every link in links { is_link_of(@layout.plan.value, link) }
  claim if succeeds and is_affordable(links) and fits(@layout.survey.value, links, @from, @to) {
    @best.size > 0
  }

  @spend(work_to_check(links.size))
  if links.any(link => links.count(other => other.part == link.part) > link.spare) { return }

  parts = links.map(link => link.part).sorted()
  fewest_flaws = @best.get(parts)?.flaws()
  if fewest_flaws == (0, 0) { return }

  run = @try_on_table(links) else return
  if fewest_flaws is some(fewest) and fewest <= run.flaws() { return }

  // The run has the links' parts, so the box can supply it.
  prove every at, link in links {
    run.pieces[at].part == link.part
      and run.pieces.count(piece => piece.part == link.part)
        == links.count(other => other.part == link.part)
  }

  @best[parts] = run
}

// Lays the run on a copy of the survey. Returns none unless every one of its joints is made there.
fn Search.try_on_table(edit self, links: [Link]) -> Suggestion? {
  proved require every link in links { is_link_of(@layout.plan.value, link) }
  claim identical(@best, old @best)
  claim if succeeds and fits(@layout.survey.value, links, @from, @to) { result is not none }
  claim if succeeds and result is some(run) {
    closes(@layout.plan.value, run.pieces, @from, @to)
      and run.pieces.map(piece => piece.part) == links.map(link => link.part)
  }

  var trial = copy @layout.survey.value, end = @from
  var pieces = List<Piece>(), troubled = 0, run_slabs = 0
  spec var exits: List<EndId> = [@from]
  for at, link in links {
    invariant pieces.map(piece => piece.part) == links[..at].map(each => each.part)
    invariant surveys(trial, @layout.plan.value, @layout.plan.pieces + pieces)
    invariant exits.size == at + 1 and exits[0] == @from and exits[at] == end
    invariant is_journey(trial, @layout.plan.pieces.size, exits)
    invariant every fit: Fit {
      if is_fit(fit, @layout.survey.value, links, @from, @to) {
        starts_alike(trial, fit.laid) and fit.exits[at] == end
      }
    }

    pause()
    piece = trial.piece_count()
    origin = try snap(edit trial, link, end)

    own_slabs = trial.bed(piece).slabs.size
    run_slabs += own_slabs
    @spend(work_to_survey(piece, own_slabs, run_slabs))

    if trial.partner(end) != EndId { piece, number: link.entry } { return none }
    if trial.is_troubled(piece) { troubled += 1 }
    pieces.push(Piece { part: link.part, origin })
    end = EndId { piece, number: link.exit }
    spec exits += [end]
  }

  prove every fit: Fit {
    if is_fit(fit, @layout.survey.value, links, @from, @to) { partner_of(trial, end) == @to }
  } by {
    joints_are_found_again(trial, fit.laid)
  }

  if trial.partner(end) != @to { return none }
  proof trial_holds(trial, @layout.plan.value, pieces, @from, @to)
  Suggestion {
    pieces,
    miss: trial.pose(end).point.distance_to(trial.pose(@to).point),
    troubled,
    loose_ends: count_loose_ends(trial, @layout.survey.piece_count()),
    switches: links.count(link => link.shape.end_count() > 2),
  }
}

// Counts the open ends of the crossings and slips from this piece on.
fn count_loose_ends(survey: Survey, first: Size) -> Int {
  var count = 0
  for piece in first..survey.piece_count() {
    if survey.bed(piece).shape.crosses_itself() {
      count += survey.ends_of(piece).count(end => survey.is_open(end))
    }
  }

  count
}

// Adds the link's piece against this end, and returns its origin.
fn snap(edit trial: Survey, link: Link, end: EndId) -> Origin? {
  spec piece = (old trial).clearance.beds.size
  claim starts_alike(old trial, trial) and keeps_joints(old trial, trial)
  claim if result is some(origin) {
    trial.clearance.beds.size == piece + 1
      and trial.clearance.beds[piece].shape == link.shape
      and trial.clearance.beds[piece].origin == origin
  }

  // If the piece is joined there on a table that has more pieces, it's joined on this one.
  claim every laid: Survey {
    if starts_alike(old trial, laid) and is_snapped(laid, piece, link, end) {
      result is not none
        and starts_alike(trial, laid)
        and partner_of(trial, end) == partner_of(laid, end)
    }
  }

  origin = try link.origin_on(trial.pose(end))
  trial.add(link.shape, origin)
  prove every laid: Survey {
    if starts_alike(old trial, laid) and is_snapped(laid, piece, link, end) {
      starts_alike(trial, laid) and partner_of(trial, end) == partner_of(laid, end)
    }
  } by {
    joints_are_found_again(trial, laid)
  }

  origin
}
