// Every way to put the spare pieces end to end, starting from nowhere in particular.
import ./geometry { Point, Pose, no_step }
import ./plan { Origin, PartId, Plan }
import ./shapes { Shape, can_drive }

// One way to pass through a spare piece. `step` leads from the end that it's laid on to `exit`.
pub data Link { part: PartId, shape: Shape, spare: Int, entry: Size, exit: Size, step: Pose }

// Returns where the piece starts if it's snapped onto this end, unless that's too far away.
pub fn Link.origin_on(self, end: Pose) -> Origin? { Origin.of(@shape.origin_against(@entry, end)) }

// The link is a way for a train to pass through one of the plan's parts, of which some are spare.
pub spec fn is_link_of(plan: Plan, link: Link) -> Bool {
  part = plan.parts.get(link.part) else return false
  spare = part.owned - plan.pieces.count(piece => piece.part == link.part)
  spare > 0 and is_way_through(link, link.part, part.shape, spare)
}

spec fn is_way_through(link: Link, part: PartId, shape: Shape, spare: Int) -> Bool {
  link.part == part
    and link.shape == shape
    and link.spare == spare
    and link.entry < link.shape.entry_count()
    and can_drive(link.shape, link.entry, link.exit)
    and link.shape.ends(link.shape.origin_against(link.entry, no_step)).get(link.exit) == link.step
}

// No part is used more often than it's spare.
pub spec fn is_affordable(run: [Link]) -> Bool {
  every link in run { run.count(other => other.part == link.part) <= link.spare }
}

// Where these links lead, one after another.
pub spec fn end_of(run: [Link]) -> Pose {
  last = run.last() else return no_step
  end_of(run[..run.size - 1]).then(last.step)
}

// A chain is a shorter one with one more link. Both are given by their positions.
pub data Chain { shorter: Size, link: Size, end: Pose, run: ProofOnly<List<Link>> }

// `by_length[n]` has all the chains of n pieces that the box can supply.
pub type Chains { pub readonly links: List<Link>, pub readonly by_length: List<List<Chain>> }
  claim @by_length.size > 0
  claim every length, chains in @by_length, chain in chains {
    chain.run.size == length and chain.end == end_of(chain.run)
  }
  claim every length in 1..@by_length.size, chain in @by_length[length] {
    is_extension(chain, @by_length[length - 1], @links)
  }
  // No run that the box can supply is left out.
  claim every run: List<Link> {
    if run.size < @by_length.size and can_build(@links, run) {
      any chain in @by_length[run.size] { chain.run == run }
    }
  }

spec fn is_extension(chain: Chain, shorter: [Chain], links: [Link]) -> Bool {
  chain.shorter < shorter.size
    and chain.link < links.size
    and chain.run == shorter[chain.shorter].run + [links[chain.link]]
}

pub spec fn can_build(links: [Link], run: [Link]) -> Bool {
  is_affordable(run) and every link in run { links.has(link) }
}

// If a run can be built, then so can each of its halves.
pub proof fn halves_can_be_built(links: [Link], run: [Link], cut: Int) {
  require can_build(links, run), 0 <= cut <= run.size
  claim can_build(links, run[..cut]) and can_build(links, run[cut..])
}

pub fn Chains.new(plan: Plan) -> Chains {
  claim every link: Link { result.links.has(link) == is_link_of(plan, link) }

  var links = List<Link>()
  for part, each in plan.parts {
    invariant every link: Link {
      links.has(link) == (is_link_of(plan, link) and not _rest.has(link.part))
    }

    spare = plan.spare(part)
    if spare > 0 { links.append(links_through(part, each.shape, spare)) }
  }

  Chains { links, by_length: [[Chain { shorter: 0, link: 0, end: no_step, run: proof_only([]) }]] }
}

fn links_through(part: PartId, shape: Shape, spare: Int) -> List<Link> {
  claim every link: Link { result.has(link) == is_way_through(link, part, shape, spare) }

  var links = List<Link>()
  for entry in 0..shape.entry_count() {
    for exit, step in shape.ends(shape.origin_against(entry, no_step)) {
      invariant every link: Link {
        links.has(link)
          == ((link.entry, link.exit) < (entry, exit) and is_way_through(link, part, shape, spare))
      }

      if shape.has_route(entry, exit) { links.push(Link { part, shape, spare, entry, exit, step }) }
    }
  }

  links
}

pub fn Chains.longest(self) -> Int { @by_length.size - 1 }

pub fn Chains.count(self, length: Size) -> Size { @by_length[length].size }

pub fn Chains.end(self, length: Size, at: Size) -> Pose { @by_length[length][at].end }

// Returns a chain's links in the order that they're laid.
pub fn Chains.links_of(self, length: Size, at: Size) -> List<Link> {
  require length < @by_length.size, at < @by_length[length].size
  claim every link in result { @links.has(link) }
  claim result == @by_length[length][at].run

  var links = List<Link>(), position = at
  for level in reverse 0..length {
    invariant @by_length[level][position].run + links.reversed() == @by_length[length][at].run

    chain = @by_length[level + 1][position]
    links.push(@links[chain.link])
    position = chain.shorter
  }

  links.reverse()
  links
}

// If the box has a piece left for this link, one of the chains is the run and then the link.
spec fn is_continued(run: [Link], link: Link, chains: [Chain]) -> Bool {
  run.count(other => other.part == link.part) >= link.spare
    or any chain in chains { chain.run == run + [link] }
}

// Adds the chains that are one piece longer. Returns false, and adds none, if there are too many.
pub fn Chains.grow(edit self, max_count: Int) -> Bool {
  length = @longest()
  var longer = List<Chain>()
  for shorter, chain in @by_length[length] {
    invariant every each in longer {
      is_extension(each, @by_length[length], @links) and each.end == end_of(each.run)
    }

    invariant every earlier in 0..shorter, link in @links {
      is_continued(@by_length[length][earlier].run, link, longer)
    }

    used = @links_of(length, shorter)
    for at, link in @links {
      invariant every each in longer {
        is_extension(each, @by_length[length], @links) and each.end == end_of(each.run)
      }

      invariant every earlier in 0..shorter, next in @links {
        is_continued(@by_length[length][earlier].run, next, longer)
      }

      invariant every next in 0..at { is_continued(used, @links[next], longer) }

      if used.count(other => other.part == link.part) == link.spare { continue }
      longer.push(Chain {
        shorter,
        link: at,
        end: chain.end.then(link.step),
        run: proof_only(chain.run + [link]),
      })
    }

    if longer.size > max_count { return false }
  }

  prove every run: List<Link> {
    if run.size == length + 1 and can_build(@links, run) {
      any chain in longer { chain.run == run }
    }
  } by {
    halves_can_be_built(@links, run, length)
    prove run == run[..length] + [run[length]]
    prove any chain in @by_length[length] { chain.run == run[..length] }
    prove is_continued(run[..length], run[length], longer)
  }

  @by_length.push(longer)
  true
}

// Finds the chains of one length by where they end.
pub type EndIndex {
  pub readonly reach: Reach,
  pub readonly points: ProofOnly<List<Point>>,
  cells: Map<(Int, Int), List<Size>>,
}
  claim every at, point in @points { is_listed(@cells, at, point, @reach) }

pub type Reach = Int where it > 0

// A cell is so wide that a lookup usually needs just one.
fn cell(coordinate: Int, reach: Reach) -> Int { coordinate.floor_div(4 * reach) }

spec fn is_listed(cells: Map<(Int, Int), List<Size>>, at: Int, point: Point, reach: Reach) -> Bool {
  cells.get((cell(point.x, reach), cell(point.y, reach))) is some(listed)
    and any each in listed { each == at }
}

pub spec fn is_within(a: Point, b: Point, reach: Int) -> Bool {
  (a.x - b.x).abs() <= reach and (a.y - b.y).abs() <= reach
}

pub fn Chains.index_ends(self, length: Size, reach: Reach) -> EndIndex {
  require length < @by_length.size
  claim result.reach == reach and result.points == @by_length[length].map(chain => chain.end.point)

  var cells = Map<(Int, Int), List<Size>>()
  for at, chain in @by_length[length] {
    invariant every done in 0..at {
      is_listed(cells, done, @by_length[length][done].end.point, reach)
    }

    point = chain.end.point
    cells.get_or_insert((cell(point.x, reach), cell(point.y, reach)), []).push(at)
  }

  EndIndex { reach, points: proof_only(@by_length[length].map(chain => chain.end.point)), cells }
}

// Returns every chain that ends within reach of the point, and some that end a little farther off.
pub fn EndIndex.near(self, point: Point) -> List<Size> {
  claim every at, end in @points {
    if is_within(end, point, @reach) {
      any each in result { each == at }
    }
  }

  (left, right) = (cell(point.x - @reach, @reach), cell(point.x + @reach, @reach))
  (near, far) = (cell(point.y - @reach, @reach), cell(point.y + @reach, @reach))
  prove every end in @points {
    if is_within(end, point, @reach) {
      left <= cell(end.x, @reach) <= right and near <= cell(end.y, @reach) <= far
    }
  }

  var found = List<Size>()
  for column in left..right + 1 {
    for row in near..far + 1 {
      invariant every at, end in @points {
        if is_within(end, point, @reach)
            and (cell(end.x, @reach), cell(end.y, @reach)) < (column, row) {
          any each in found { each == at }
        }
      }

      if @cells.get((column, row)) is some(chains) { found.extend(chains) }
    }
  }

  found
}
