// Whether a built office makes a puzzle, and if so what its par is.
import ./ending { can_end_in, dies_out, takes_just }
import ./plan { Place, Plan }
import ./solver

pub const most_moves = 4

pub type Finding = unwired | nobody_wrote | dies_down | too_hard | par(moves: Size)

// This is the first finding that applies to the plan, in the order of the cases.
pub spec fn is_true_of(finding: Finding, plan: Plan) -> Bool {
  is_wired = every place: Place { not plan.is_at_fault(place) }
  has_begun = any mark in plan.spots { mark.has_written }
  match finding {
    :unwired => not is_wired
    :nobody_wrote => is_wired and not has_begun
    :dies_down => is_wired and has_begun and dies_out(plan.floor().start())
    :too_hard => is_wired
      and has_begun
      and every length in 0..=4 { not can_end_in(plan.floor().start(), length, true) }
    :par(moves) =>
      is_wired and has_begun and 1 <= moves <= 4 and takes_just(plan.floor().start(), moves)
  }
}

// A finding stays with its plan, so one that arrives late can't be taken for another's.
pub type Rating { plan: Plan, finding: Finding }
  claim is_true_of(@finding, @plan)

// This may search a million games or more.
pub fn Rating.new(take plan: Plan) -> Rating {
  claim known(old plan, result) is not none

  finding: Finding = at_a_glance(plan)
    else match solver.shortest(plan.floor().start(), most_moves) {
      none => :too_hard
      some(moves) if moves.is_empty() => :dies_down
      some(moves) => :par(moves.size)
    }

  Rating { plan, finding }
}

// What can be said of a plan without a search. That's none until it has been rated.
pub fn known(plan: Plan, latest: Rating?) -> Finding? {
  claim if result is some(finding) { is_true_of(finding, plan) }

  if latest is some(rating) and rating.plan == plan { rating.finding } else { at_a_glance(plan) }
}

fn at_a_glance(plan: Plan) -> Finding? {
  if not plan.faults().is_empty() { return :unwired }
  if plan.spots.any(mark => mark.has_written) { none } else { :nobody_wrote }
}
