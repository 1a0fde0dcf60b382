// What it means for a run to close a gap. Only claims use this, so none of it is in the program.
import ./chains { Link }
import ./joints { EndId }
import ./plan { Piece, Plan }
import ./shapes { can_drive }
import ./survey { Survey, joints_are_found_again, partner_of, starts_alike, surveys }

// The ends that a train leaves by, one for each piece that it's on.
pub spec data Journey { exits: List<EndId> }

// A train that leaves by `exits[0]` crosses a joint into piece `first`, follows one of its routes
// to `exits[1]`, and carries on like that through the pieces that come after it.
pub spec fn is_journey(survey: Survey, first: Int, exits: [EndId]) -> Bool {
  every at in 1..exits.size {
    partner_of(survey, exits[at - 1]) is some(entry)
      and entry.piece == exits[at].piece == first + at - 1
      and can_drive(survey.clearance.beds[entry.piece].shape, entry.number, exits[at].number)
  }
}

// A train can go from one end to the other, through each of the pieces from `first` on.
pub spec fn connects(survey: Survey, first: Int, from: EndId, to: EndId) -> Bool {
  any journey: Journey {
    exits = journey.exits
    exits.size - 1 == survey.clearance.beds.size - first
      and exits.first() == from
      and is_journey(survey, first, exits)
      and partner_of(survey, exits[exits.size - 1]) == to
  }
}

// Once these pieces are laid on the plan, they connect the two ends.
pub spec fn closes(plan: Plan, pieces: [Piece], from: EndId, to: EndId) -> Bool {
  every laid: Survey {
    if surveys(laid, plan, plan.pieces + pieces) { connects(laid, plan.pieces.size, from, to) }
  }
}

// A run may be laid from either end, and a train can drive it both ways.
pub spec fn closes_either_way(plan: Plan, pieces: [Piece], a: EndId, b: EndId) -> Bool {
  closes(plan, pieces, a, b) or closes(plan, pieces, b, a)
}

pub spec fn connects_either_way(survey: Survey, first: Int, a: EndId, b: EndId) -> Bool {
  connects(survey, first, a, b) or connects(survey, first, b, a)
}

// What holds on the table that a run was tried on holds for any survey of the same pieces.
pub proof fn trial_holds(trial: Survey, plan: Plan, pieces: [Piece], from: EndId, to: EndId) {
  require surveys(trial, plan, plan.pieces + pieces), connects(trial, plan.pieces.size, from, to)
  claim closes(plan, pieces, from, to)

  prove every laid: Survey {
    if surveys(laid, plan, plan.pieces + pieces) { connects(laid, plan.pieces.size, from, to) }
  } by {
    joints_are_found_again(trial, laid)
  }
}

// The piece is this link, snapped onto `end` and joined there.
pub spec fn is_snapped(laid: Survey, piece: Int, link: Link, end: EndId) -> Bool {
  beds = laid.clearance.beds

  partner_of(laid, end) is some(entry)
    and entry.piece == piece
    and entry.number == link.entry
    and beds[piece].shape == link.shape
    and link.origin_on(beds[end.piece].ends[end.number]) == beds[piece].origin
}

// A table with a run on it, and the way through that run.
pub spec data Fit { laid: Survey, exits: List<EndId> }

// The fit is what comes of snapping the run onto `from`, a piece at a time. Every joint is made,
// and the last one is with `to`.
pub spec fn is_fit(fit: Fit, survey: Survey, run: [Link], from: EndId, to: EndId) -> Bool {
  (laid, exits, first) = (fit.laid, fit.exits, survey.clearance.beds.size)

  starts_alike(survey, laid)
    and laid.clearance.beds.size == first + run.size
    and exits.size == run.size + 1
    and exits[0] == from
    and partner_of(laid, exits[run.size]) == to
    and every at, link in run {
      is_snapped(laid, first + at, link, exits[at])
        and exits[at + 1].piece == first + at
        and exits[at + 1].number == link.exit
    }
}

// The modeler could close the gap with this run by hand.
pub spec fn fits(survey: Survey, run: [Link], from: EndId, to: EndId) -> Bool {
  any fit: Fit { is_fit(fit, survey, run, from, to) }
}
