// The player's best results.
import json { Json }

// The fewest moves in which each storm has been won, by its number.
pub data Scores { best: Map<Int, Size> = Map() }
Scores is Json

pub fn Scores.record(edit self, storm: Int, moves: Size) {
  // A worse win never replaces a better one, and no other storm's result is touched.
  claim @best.get(storm) == min(moves, (old @best).get(storm) else moves)
  claim every other: Int { other == storm or @best.get(other) == (old @best).get(other) }

  if @best.get(storm) is some(best) and best <= moves { return }
  @best[storm] = moves
}

// A win earns from one to three mugs.
pub fn mugs(moves: Size, par: Size) -> Int {
  claim 1 <= result <= 3
  claim (result == 3) == (moves <= par) and (result == 1) == (moves > par + 2)

  if moves <= par { 3 } else if moves <= par + 2 { 2 } else { 1 }
}

expect [2, 3, 4, 5].map(moves => mugs(moves, 2)) == [3, 2, 2, 1]
