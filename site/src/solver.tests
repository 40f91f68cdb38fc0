import random
import ./floor { Floor }
import ./game { Game }
import ./office { Colleague }
import ./story

// The largest offices that are played.
const most_people = 14
const most_lists = 6

fn random_office(seed: Int, people: Int, list_count: Size) -> Office {
  var rng = random.new(seed), colleagues = List<Colleague>()
  for _ in 0..people {
    var lists = List<Size>()
    for list in 0..list_count {
      if rng.chance(1.6 / F64(list_count)) { lists.push(list) }
    }

    colleagues.push(Colleague {
      habit: if rng.chance(0.4) { :answers_anything } else { :answers_exactly_one },
      lists,
      unread: rng.below(3),
      is_resting: rng.chance(0.25),
    })
  }

  Office { colleagues }
}

// Tries every move through the real rules.
fn can_win(game: Game, moves_left: Int, may_write: Bool) -> Bool {
  var alone = copy game
  while alone.verdict() == :raging { alone.run_alone() }
  if alone.verdict() == :silent { return true }
  if moves_left == 0 { return false }

  var moves = List<Move>()
  for list in 0..most_lists {
    if may_write { moves.push(:write(list)) }
    for person in 0..game.office().colleagues.size { moves.push(:remove(person, list)) }
  }

  moves.any(move => {
    var next = copy game
    next.play(move) and can_win(next, moves_left - 1, may_write)
  })
}

// Compares the solver with trying every run of up to two moves.
fn expect_shortest(start: Office, may_write: Bool) {
  var game = Game(start)
  moves = shortest(start, 2, may_write: may_write) else {
    expect not can_win(game, 2, may_write)
    return
  }

  expect moves.is_empty() or not can_win(game, moves.size - 1, may_write)
  expect may_write or moves.all(move => move is :remove(_, _))
  for move in moves { expect game.play(move) }
  expect can_win(game, 0, may_write)
}

test "the solver's moves win, and no fewer would" {
  seed = each(0..150)
  expect_shortest(random_office(seed, 3 + seed % 5, 4), each(true, false))
}

test "that's so in offices as large as any that's played" {
  set_time_limit(120s)
  expect_shortest(random_office(each(0..60), most_people, most_lists), each(true, false))
}

test "anyone can be the one to remove, from any list" {
  // One person takes turns with two others, so it's no use removing either of those.
  culprit = each(0..most_people)
  list = each(0..most_lists)
  var colleagues = List.filled(most_people - 3, Colleague { habit: :answers_anything, lists: [] })
  for _ in 0..2 {
    colleagues.push(Colleague { habit: :answers_anything, lists: [list], is_resting: true })
  }

  colleagues.insert(culprit, Colleague { habit: :answers_anything, lists: [list], unread: 1 })
  expect shortest(Office { colleagues }, 1) == [Move.remove(culprit, list)]
}

test "any list can be the one to write to" {
  // Three people answer a fourth, and only a second message stops all three.
  list = each(0..most_lists)
  var colleagues =
    List.filled(3, Colleague { habit: :answers_exactly_one, lists: [list], unread: 1 })
  colleagues.push(Colleague { habit: :answers_anything, lists: [list], is_resting: true })
  expect shortest(Office { colleagues }, 1) == [Move.write(list)]
}

test "by the real rules, no storm of the story can be won under par" {
  set_time_limit(3m)
  puzzle = story.storms[each(0..12)]
  expect puzzle.floor.desks.size <= most_people and puzzle.floor.hubs.size <= most_lists
  expect not can_win(Game(puzzle.floor.start()), puzzle.par - 1, true)
}

test "a message is preferred to a removal that's just as quick" {
  expect shortest(Floor("A # o\n o o").start(), 3) == [Move.write(0)]
}
