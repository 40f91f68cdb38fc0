// What it means to end a storm, by the rules in office.stet alone. Par and the hints are proved
// against these definitions, and none of them runs.
import ./office { Move, Office }

// A number of rounds that has no upper limit, unlike an Int.
pub spec data Rounds { count: Int }

pub spec fn falls_silent_within(start: Office, rounds: Int) -> Bool {
  start.is_silent() or (rounds > 0 and falls_silent_within(start.after_replies(), rounds - 1))
}

// Left alone, the storm falls silent sooner or later.
pub spec fn dies_out(start: Office) -> Bool {
  any rounds: Rounds { falls_silent_within(start, rounds.count) }
}

// These moves can be made, one in each round, and the storm then dies out.
pub spec fn is_ended_by(start: Office, moves: [Move]) -> Bool {
  first = moves.first() else return dies_out(start)
  start.allows(first)
    and start.after_move(first) returns _
    and is_ended_by(start.after_move(first).after_replies(), moves[1..])
}

// Some run of just this many moves ends the storm. Without `may_write`, they're all removals.
pub spec fn can_end_in(start: Office, length: Int, may_write: Bool) -> Bool {
  if length <= 0 { return dies_out(start) }
  any move: Move {
    (may_write or move is :remove(_, _))
      and start.allows(move)
      and start.after_move(move) returns _
      and can_end_in(start.after_move(move).after_replies(), length - 1, may_write)
  }
}

// It can be done in this many moves, and it can't be done in fewer.
pub spec fn takes_just(start: Office, length: Int) -> Bool {
  can_end_in(start, length, true)
    and every fewer in 0..length { not can_end_in(start, fewer, true) }
}

pub proof fn moves_show_it_can_end(start: Office, moves: [Move]) {
  claim if is_ended_by(start, moves) { can_end_in(start, moves.size, true) }

  if moves.first() is some(first) and is_ended_by(start, moves) {
    moves_show_it_can_end(start.after_move(first).after_replies(), moves[1..])
  }
}
