// What to suggest to a player who's stuck.
import ./game { Game }
import ./office { Move }
import ./solver

// A deeper search than this could keep the player waiting, so it's only made to reach par.
pub const usual_depth = 3

pub type Hint = make(move: Move, total_moves: Size) | step_away | go_back

pub fn find(game: Game, par: Size) -> Hint {
  moves =
    solver.shortest(game.office(), max(usual_depth, par - game.moves.size)) else return :go_back
  first = moves.first() else return :step_away
  :make(first, game.moves.size + moves.size)
}
