import test_tabs { css }
import ./game { Game }
import ./helpers { click_and_wait, open_storm, report }
import ./office { Move, Office }
import ./solver
import ./storm { StormId, list_names }

expect storms.map(it => it.id) == List.filled_by(12, at => StormId.numbered(at + 1))

test "each storm can be won at par, and no sooner" {
  set_time_limit(120s)
  puzzle = storms[each(0..12)]
  var game = Game(puzzle.floor.start())
  moves = solver.shortest(game.office(), puzzle.par) else panic("par is out of reach")
  expect moves.size == puzzle.par
  for move in moves { expect game.play(move) }
  while game.verdict() == :raging { game.run_alone() }
  expect game.verdict() == :silent
}

test "after the first two storms, removals alone can't make par" {
  set_time_limit(120s)
  puzzle = storms[each(2..12)]
  expect solver.shortest(puzzle.floor.start(), puzzle.par, may_write: false) is none
}

test "messages alone win the storms whose advice says so" {
  puzzle = storms[each(1, 3, 4, 6, 8, 11) - 1]
  moves = solver.shortest(puzzle.floor.start(), puzzle.par) else panic("par is out of reach")
  expect moves.all(move => move is :write(_))
}

test "the eighth storm takes twenty rounds to die down, as its advice says" {
  var game = Game(storms[7].floor.start())
  expect game.play(:write(1))
  while game.verdict() == :raging { game.run_alone() }
  expect game.verdict() == :silent and game.round() == 1 + 20
}

// Every run of this many moves after which the storm dies down.
fn wins_in(length: Int, office: Office) -> List<List<Move>> {
  if length == 0 {
    return if solver.shortest(office, 0) is none { [] } else { [[]] }
  }

  var wins = List<List<Move>>()
  for list in 0..list_names.size {
    for move in [Move.write(list)] + office.members(list).map(it => Move.remove(it, list)) {
      if not office.allows(move) { continue }
      for rest in wins_in(length - 1, office.after_move(move).after_replies()) {
        wins.push([move] + rest)
      }
    }
  }

  wins
}

test "just one move wins the sixth storm, as its advice says" {
  expect wins_in(1, storms[5].floor.start()) == [[Move.write(0)]]
}

// The moves that advice could be taken to mean, if it says to press or to cut. Where it names no
// list, it could mean any.
fn advised_moves(puzzle: Storm) -> List<Move> {
  var moves = List<Move>()
  names_a_list = list_names.any(name => puzzle.advice.contains(name))
  for list in 0..puzzle.floor.hubs.size {
    if names_a_list and not puzzle.advice.contains(list_names[list]) { continue }
    if puzzle.advice.contains("Press") { moves.push(:write(list)) }
    for person in puzzle.floor.start().members(list) {
      if puzzle.advice.contains("scissors") and puzzle.advice.contains(puzzle.name_of(person)) {
        moves.push(:remove(person, list))
      }
    }
  }

  moves
}

test "advice that gives a move leads to par, however it's read" {
  var followed = List<StormId>(), misleading = List<Text>()
  for puzzle in storms {
    for move in advised_moves(puzzle) {
      followed.push(puzzle.id)
      next = puzzle.floor.start().after_move(move).after_replies()
      if solver.shortest(next, puzzle.par - 1) is none { misleading.push(puzzle.describe(move)) }
    }
  }

  expect misleading == []
  expect followed == [1, 2, 2].map(number => StormId.numbered(number))
}

test "the second storm's advice names the kitchen list" with test_tabs {
  expect open_storm(2).has_text(css(".advice"), "the kitchen list")
}

test "the tenth storm's advice doesn't point at the desk between the wings" with test_tabs {
  tab = open_storm(10)
  for label in ["Write to legal", "Remove Raj from payroll", "Step away", "Skip ahead"] {
    click_and_wait(tab, label)
  }

  expect report(tab)[0] == "Total silence, in 2 moves."
  expect not tab.has_text(css(".advice"), "desk")
}

test "each way to make par in the tenth storm gets a pair in step and then removes one of them" {
  puzzle = storms[9]
  start = puzzle.floor.start()
  wins = wins_in(puzzle.par, start)
  expect wins.map(win => win.map(move => puzzle.describe(move)).join(", "))
    == ["Write to sales, Remove Raj from payroll", "Write to legal, Remove Raj from payroll"]

  // Pam, Raj and Chad are the three that the advice means.
  trio: List<Text> = ["Pam", "Raj", "Chad"]
  typing = ([start] + wins.map(win => start.after_move(win[0]))).map(office => {
    office.provoked().map(it => puzzle.name_of(it)).filter(name => trio.has(name)).join(" ")
  })

  expect typing == ["Raj", "Pam Raj", "Pam Raj"]
}
