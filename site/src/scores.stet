// The player's best results.
import json { Json }

// The fewest moves in which each storm has been won, by its number or by its marks.
pub data Scores<Id: Key + Copy + Owned> { best: Map<Id, Size> = Map() }
Scores<Id: Json> is Json

// A win that has been recorded, with the best that its storm had until then.
pub type Win<Id> { storm: Id, moves: Size, earlier_best: Size? }

pub fn Scores.record(edit self, storm: Id, moves: Size) -> Win<Id> {
  // A worse win never replaces a better one, and no other storm's result is touched.
  claim @best.get(storm) == min(moves, (old @best).get(storm) else moves)
  claim every other: Id { other == storm or @best.get(other) == (old @best).get(other) }

  // If this win is held back, every storm's best is just what it was before.
  claim every shown: Id { @best_without(result, shown) == (old @best).get(shown) }

  win = Win { storm, moves, earlier_best: @best.get(storm) }
  @best[storm] = min(moves, win.earlier_best else moves)
  win
}

// A storm's best, leaving out a win that's being held back.
pub fn Scores.best_without(self, held_back: Win<Id>?, storm: Id) -> Size? {
  claim if held_back is none { result == @best.get(storm) }

  // What another tab wins meanwhile still shows, if it's another storm or a better result.
  claim if held_back is some(win) and @best.get(storm) is some(saved) {
    if storm != win.storm or saved < win.moves { result == saved }
  }

  best = @best.get(storm)
  if held_back is some(win) and win.storm == storm and best == win.moves {
    win.earlier_best
  } else {
    best
  }
}

// A win earns from one to three mugs.
pub fn mugs(moves: Size, par: Size) -> Int {
  claim 1 <= result <= 3
  claim (result == 3) == (moves <= par) and (result == 1) == (moves > par + 2)

  if moves <= par { 3 } else if moves <= par + 2 { 2 } else { 1 }
}

expect [2, 3, 4, 5].map(moves => mugs(moves, 2)) == [3, 2, 2, 1]
