import test_tabs { css }
import ./game { Game }
import ./helpers { open_storm, press, report }
import ./office { Move }
import ./solver

expect storms.map(it => it.number) == [1, 2, 3, 4, 5, 6, 7, 8, 9, 10, 11, 12]

test "each storm can be won at par, and no sooner" {
  set_time_limit(120s)
  puzzle = storms[each(0..12)]
  var game = Game(puzzle.floor.start())
  moves = solver.shortest(game.office(), puzzle.par) else panic("par is out of reach")
  expect moves.size == puzzle.par
  for move in moves { expect game.play(move) }
  while game.verdict() == :raging { game.run_alone() }
  expect game.verdict() == :silent
}

test "after the first two storms, removals alone can't make par" {
  set_time_limit(120s)
  puzzle = storms[each(2..12)]
  expect solver.shortest(puzzle.floor.start(), puzzle.par, may_write: false) is none
}

test "messages alone win the storms whose advice says so" {
  puzzle = storms[each(1, 3, 4, 6, 8, 11) - 1]
  moves = solver.shortest(puzzle.floor.start(), puzzle.par) else panic("par is out of reach")
  expect moves.all(move => move is :write(_))
}

test "the eighth storm takes twenty rounds to die down, as its advice says" {
  var game = Game(storms[7].floor.start())
  expect game.play(:write(1))
  while game.verdict() == :raging { game.run_alone() }
  expect game.verdict() == :silent and game.round() == 1 + 20
}

test "just one move wins the sixth storm, as its advice says" {
  start = storms[5].floor.start()
  var moves = List<Move>()
  for list in 0..storms[5].floor.hubs.size {
    moves.push(:write(list))
    for person in start.members(list) { moves.push(:remove(person, list)) }
  }

  moves.retain(move => solver.shortest(start.after_move(move).after_replies(), 0) is not none)
  expect moves == [Move.write(0)]
}

test "the second storm's advice names the kitchen list" with test_tabs {
  expect open_storm(2).has_text(css(".advice"), "the kitchen list")
}

test "the tenth storm's advice doesn't point at the desk between the wings" with test_tabs {
  tab = open_storm(10)
  for label in ["Write to legal", "Remove Raj from payroll", "Step away", "Skip ahead"] {
    press(tab, label)
  }

  expect report(tab)[0] == "Total silence, in 2 moves."
  expect not tab.has_text(css(".advice"), "desk")
}
