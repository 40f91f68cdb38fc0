import random
import ./floor { Floor }
import ./game { Game }
import ./office { Colleague }

const list_count = 4

fn random_office(seed: Int) -> Office {
  var rng = random.new(seed), colleagues = List<Colleague>()
  for _ in 0..rng.between(3, 7) {
    var lists = List<Size>()
    for list in 0..list_count {
      if rng.chance(0.4) { lists.push(list) }
    }

    colleagues.push(Colleague {
      habit: if rng.chance(0.4) { :answers_anything } else { :answers_exactly_one },
      lists,
      unread: rng.below(3),
      is_resting: rng.chance(0.25),
    })
  }

  Office { colleagues }
}

// Tries every move through the real rules.
fn can_win(game: Game, moves_left: Int, may_write: Bool) -> Bool {
  var alone = copy game
  while alone.verdict() == :raging { alone.run_alone() }
  if alone.verdict() == :silent { return true }
  if moves_left == 0 { return false }

  var moves = List<Move>()
  for list in 0..list_count {
    if may_write { moves.push(:write(list)) }
    for person in 0..game.office().colleagues.size { moves.push(:remove(person, list)) }
  }

  moves.any(move => {
    var next = copy game
    next.play(move) and can_win(next, moves_left - 1, may_write)
  })
}

test "the solver's moves win, and no fewer would" {
  start = random_office(each(0..150))
  may_write = each(true, false)
  var game = Game(start)
  moves = shortest(start, 2, may_write: may_write) else {
    expect not can_win(game, 2, may_write)
    return
  }

  expect moves.is_empty() or not can_win(game, moves.size - 1, may_write)
  expect may_write or moves.all(move => move is :remove(_, _))
  for move in moves { expect game.play(move) }
  expect can_win(game, 0, may_write)
}

test "a message is preferred to a removal that's just as quick" {
  expect shortest(Floor("A # o\n o o").start(), 3) == [Move.write(0)]
}
