import ./geometry { no_step }
import ./samples { curve, pose, straight }

fn piece_of(part: PartId) -> Piece { Piece { part, origin: no_step } }

// Part 1 is three straights, and two of them are laid.
fn plan_with_one_spare() -> Plan {
  var plan = Plan.new()
  id = plan.add_part(Part { shape: straight, owned: 3 })
  plan.lay([piece_of(id), piece_of(id)])
  plan
}

test "pieces come out of the box, and go back in" {
  var plan = plan_with_one_spare()
  plan.lay([piece_of(1)])
  expect plan.spare(1) == 0
  expect plan.lay([piece_of(1)]) fails :none_left

  plan.take_up(0)
  expect plan.spare(1) == 1
}

test "a run that needs too many, or an unknown part, isn't laid at all" {
  var plan = plan_with_one_spare()
  expect plan.lay([piece_of(1), piece_of(each(1, 2))]) fails :none_left
  expect plan.pieces.size == 2
}

test "a part that's laid can be renamed and counted again, but keeps its shape" {
  var plan = plan_with_one_spare()
  expect plan.change_part(1, Part { shape: straight, owned: 1 }) fails :fewer_than_laid
  expect plan.change_part(1, Part { shape: curve, owned: 3 }) fails :part_in_use
  expect plan.remove_part(1) fails :part_in_use

  plan.change_part(1, Part { shape: straight, owned: 2, name: "G200" })
  expect plan.part(1).title() == "G200 Straight 200" and plan.spare(1) == 0
}

test "removing a part leaves the others as they were" {
  var plan = plan_with_one_spare()
  (second, third) =
    (plan.add_part(Part { shape: curve, owned: 1 }), plan.add_part(Part { shape: curve, owned: 7 }))
  plan.lay([piece_of(third)])
  plan.remove_part(second)
  expect plan.parts.keys() == [1, third] and plan.spare(third) == 6
}

test "a piece can't be laid out of reach" { expect Piece.at(1, pose(1_000_001, 0)) fails :too_far }
