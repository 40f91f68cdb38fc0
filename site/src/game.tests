import ./office { Colleague, Habit }

// The first of two people on a list answers anything, and has just written.
fn pair(second: Habit) -> Game {
  Game(Office {
    colleagues: [
      Colleague { habit: :answers_anything, lists: [0], is_resting: true },
      Colleague { habit: second, lists: [0], unread: 1 },
    ],
  })
}

test "a storm is endless once its state has come back, and no sooner" {
  var game = pair(:answers_anything)
  game.run_alone()
  expect game.verdict() == :raging
  game.run_alone()
  expect game.verdict() == :endless(0)
  game.run_alone()
  expect game.round() == 2
}

test "a state that comes back while the player is moving isn't called endless" {
  var game = pair(:answers_anything)
  expect game.play(:write(0)) and game.play(:write(0))
  expect game.office() == game.offices[0]
  expect game.verdict() == :raging
}

test "no move can follow silence" {
  var game = pair(:answers_exactly_one)
  expect game.play(:write(0))
  expect game.verdict() == :silent
  expect not game.play(:write(0))
}

test "stepping away can't be used to skip a turn" {
  var game = pair(:answers_anything)
  game.run_alone()
  expect not game.play(:write(0))
  game.rewind(0)
  expect game == pair(:answers_anything)
}

test "nobody can be removed from a list twice" {
  var game = Game(Office {
    colleagues: pair(:answers_anything)
      .office().colleagues
      .map(it => Colleague { ..it, lists: [0, 1] }),
  })

  expect game.play(:remove(0, 1))
  expect game.verdict() == :raging and not game.play(:remove(0, 1))
}
