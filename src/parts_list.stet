// What it takes to build a plan.
import ./plan { PartId, Plan }

pub data Line { part: PartId, count: Size }

// Returns a line for each part that's on the table, in the order of the box.
pub fn of(plan: Plan) -> List<Line> {
  // The list counts exactly the pieces that are on the table.
  claim every line in result {
    0 < line.count == plan.pieces.count(piece => piece.part == line.part)
  }

  claim every piece in plan.pieces {
    any line in result { line.part == piece.part }
  }

  claim every at in 0..result.size, earlier in 0..at { result[at].part != result[earlier].part }

  var lines = List<Line>()
  for part, _ in plan.parts {
    invariant every line in lines { not _rest.has(line.part) }
    invariant every piece in plan.pieces {
      _rest.has(piece.part) or any line in lines { line.part == piece.part }
    }

    count = plan.laid(part)
    if count > 0 { lines.push(Line { part, count }) }
  }

  lines
}
