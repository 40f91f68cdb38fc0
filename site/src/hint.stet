// What to suggest to a player who's stuck.
import ./ending { can_end_in, dies_out, takes_just }
import ./game { Game }
import ./office { Move }
import ./solver

// A deeper search than this could keep the player waiting, so it's only made to reach par.
pub const usual_depth = 3

pub type Hint = make(move: Move, total_moves: Size) | step_away | go_back

pub fn find(game: Game, par: Size) -> Hint {
  spec now = game.office()

  // A move that's hinted can be made, and begins a quickest win from here.
  claim if result is :make(move, total_moves) {
    left = total_moves - game.moves.size
    (game.has_run_alone() or game.can_play(move))
      and takes_just(now, left)
      and can_end_in(now.after_move(move).after_replies(), left - 1, true)
  }

  claim (result == :step_away) == dies_out(now)

  // Nobody is sent back while there's a short win ahead, or one that would still make par.
  claim if result == :go_back {
    every length in 0..=max(usual_depth, par - game.moves.size) {
      not can_end_in(now, length, true)
    }
  }

  // The promise of three moves is written out, so that a shallower search can't lower it too.
  claim if result == :go_back {
    every length in 0..=3 { not can_end_in(now, length, true) }
  }

  moves =
    solver.shortest(game.office(), max(usual_depth, par - game.moves.size)) else return :go_back
  first = moves.first() else return :step_away
  proof ending.moves_show_it_can_end(now.after_move(first).after_replies(), moves[1..])
  :make(first, game.moves.size + moves.size)
}

// A hint stays with the game and par that it was found for, so it can't be taken for another's.
pub type Remembered { game: Game, par: Size, hint: Hint }
  claim @hint == find(@game, @par)

// A search can take seconds, so the last one isn't made again.
pub fn recall_or_find(edit last: Remembered?, game: Game, par: Size) -> Hint {
  claim result == find(game, par)
  claim last is some(kept) and kept.game == game and kept.par == par
  claim if old last is some(kept) and kept.game == game and kept.par == par { find never called }

  if last is some(kept) and kept.game == game and kept.par == par { return kept.hint }
  hint = find(game, par)
  last = Remembered { game, par, hint }
  hint
}
