// Every way to put the spare pieces end to end, starting from nowhere in particular.
import ./geometry { Point, Pose, no_step }
import ./plan { PartId, Plan }
import ./shapes { Shape }

// One way to pass through a spare piece. `step` leads from the end that it's laid on to `exit`.
pub data Link { part: PartId, shape: Shape, spare: Int, entry: Size, exit: Size, step: Pose }

// The link is a way for a train to pass through one of the plan's parts, of which some are spare.
pub spec fn is_link_of(plan: Plan, link: Link) -> Bool {
  plan.parts.get(link.part) is some(part)
    and link.shape == part.shape
    and 0 < link.spare == part.owned - plan.pieces.count(piece => piece.part == link.part)
    and link.entry < link.shape.entry_count()
    and (link.entry == 0) != (link.exit == 0)
    and link.shape.ends(link.shape.origin_against(link.entry, no_step)).get(link.exit) == link.step
}

// A chain is a shorter one with one more link. Both are given by their positions.
data Chain { shorter: Size, link: Size, end: Pose }

// `by_length[n]` has all the chains of n pieces that the box can supply.
pub type Chains { pub readonly links: List<Link>, by_length: List<List<Chain>> }

pub fn Chains.new(plan: Plan) -> Chains {
  claim every link in result.links { is_link_of(plan, link) }

  var links = List<Link>()
  for part, each in plan.parts {
    (shape, spare) = (each.shape, plan.spare(part))
    if spare == 0 { continue }

    for entry in 0..shape.entry_count() {
      for exit, step in shape.ends(shape.origin_against(entry, no_step)) {
        // Every route has end 0 at one end, so a train can't go from one of a switch's exits to the
        // other.
        if (entry == 0) != (exit == 0) {
          links.push(Link { part, shape, spare, entry, exit, step })
        }
      }
    }
  }

  Chains { links, by_length: [[Chain { shorter: 0, link: 0, end: no_step }]] }
}

pub fn Chains.longest(self) -> Int { @by_length.size - 1 }

pub fn Chains.count(self, length: Size) -> Size { @by_length[length].size }

pub fn Chains.end(self, length: Size, at: Size) -> Pose { @by_length[length][at].end }

// Returns a chain's links in the order that they're laid.
pub fn Chains.links_of(self, length: Size, at: Size) -> List<Link> {
  claim every link in result { @links.has(link) }

  var links = List<Link>(), position = at
  for level in reverse 1..=length {
    chain = @by_length[level][position]
    links.push(@links[chain.link])
    position = chain.shorter
  }

  links.reverse()
  links
}

// Adds the chains that are one piece longer. Returns false, and adds none, if there are too many.
pub fn Chains.grow(edit self, max_count: Int) -> Bool {
  length = @longest()
  var longer = List<Chain>()
  for shorter, chain in @by_length[length] {
    used = @links_of(length, shorter)
    for at, link in @links {
      if used.count(other => other.part == link.part) == link.spare { continue }
      longer.push(Chain { shorter, link: at, end: chain.end.then(link.step) })
    }

    if longer.size > max_count { return false }
  }

  @by_length.push(longer)
  true
}

// Finds the chains of one length by where they end.
pub type EndIndex { reach: Int, cells: Map<(Int, Int), List<Size>> }

pub fn Chains.index_ends(self, length: Size, reach: Int) -> EndIndex {
  var index = EndIndex { reach, cells: Map() }
  for at, chain in @by_length[length] {
    cell = (index.cell(chain.end.point.x), index.cell(chain.end.point.y))
    index.cells.get_or_insert(cell, []).push(at)
  }

  index
}

// A cell is so wide that a lookup usually needs just one.
fn EndIndex.cell(self, coordinate: Int) -> Int { coordinate.floor_div(4 * @reach) }

// Visits every chain that ends within reach of the point, and some that end a little farther off.
pub fn EndIndex.each_near<E>(self, point: Point, visit: fn(Size) fails E) {
  for column in @cell(point.x - @reach)..=@cell(point.x + @reach) {
    for row in @cell(point.y - @reach)..=@cell(point.y + @reach) {
      if @cells.get((column, row)) is some(chains) {
        for at in chains { visit(at) }
      }
    }
  }
}
