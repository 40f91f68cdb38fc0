// What is saved of a win, and which best is then shown.
import random
import test_tabs { css, wait }
import ./helpers {
  Exit, cake, click_and_wait, custom_save_key, inbox_count, inbox_row, leave, open_link, open_storm,
  report, save_key, shown_best, slow_to_die, visit, yogurt,
}
import ./model { Model }
import ./office { Move }
import ./solver

with test_tabs

test "nothing is saved for a storm that's unfinished, or endless" {
  tab = open_storm(1)
  for label in ["Remove Ana from kitchen", "Step away", "Skip ahead"] {
    click_and_wait(tab, label)
    expect tab.stored(:local, save_key) is none
  }

  expect report(tab)[0] == "Left alone, this storm is endless."
}

test "a win is saved at once, before its mail has landed" {
  tab = open_storm(1)
  tab.click("Write to kitchen")
  tab.reload()
  expect inbox_row(tab, 1) == (["best 1, par 1"], 3)
}

test "a win is kept if the player leaves while the storm is still dying down" {
  tab = open_storm(8)
  for label in ["Write to sales", "Step away"] { click_and_wait(tab, label) }
  expect report(tab)[0] == "You're away from your desk."
  tab.reload()
  expect tab.stored(:local, save_key) == `{"best":[[8,1]]}`
}

// Once the moves are over, nothing that the player does can change the result.
test "a finished game is saved just if it's won, however and whenever it's left" {
  set_time_limit(3m)

  // The first is won by its move, the next three die down in 3, 20 and 9 rounds, and the last
  // never.
  (number, is_played_well) = each((1, true), (3, true), (8, true), (10, true), (8, false))
  exit = each(Exit.all)
  var rng = random.new(number * 10 + Int(exit))
  puzzle = story.storms[number - 1]
  best = solver.shortest(puzzle.floor.start(), puzzle.par) else panic("par is out of reach")
  moves: List<Move> = if is_played_well { best } else { [:write(0)] }

  tab = open_storm(number)
  var played = Model(puzzle)
  for move in moves {
    tab.click(puzzle.describe(move))
    played.play(move)
  }

  tab.press("s")
  played.step_away()
  wait(Duration.from_ms(rng.below(5000)))
  leave(tab, exit)

  result: Text? = if played.is_silent() { `{"best":[` + "[{number},{moves.size}]]}" } else { none }
  expect open_storm(12).stored(:local, save_key) == result
}

test "a better win replaces a saved one, and a worse one doesn't" {
  tab = open_storm(1)
  for (leavers, mugs, best) in [
    (["Ana", "Ben", "Mei", "Gary"][..], 1, 4),
    (["Ana", "Gary"][..], 2, 2),
    (["Ana", "Ben", "Gary"][..], 2, 2),
  ] {
    for name in leavers { click_and_wait(tab, "Remove {name} from kitchen") }
    expect tab.attribute(css(".stamp .mugs"), "aria-label") == "{mugs} of 3 mugs"
    expect tab.count(css(".stamp img:not(.missing)")) == mugs
    expect inbox_row(tab, 1) == (["best {best}, par 1"], mugs) and shown_best(tab) == "{best}"
    click_and_wait(tab, "Restart")
  }
}

test "results from an earlier visit are kept, and a daily storm's goes under its whole number" {
  tab = open_storm(20270301)
  tab.store(:local, save_key, `{"best":[[1,3],[20270228,2]]}`)
  for label in ["Write to sales", "Remove Lulu from design"] { click_and_wait(tab, label) }
  if tab.is_visible("Step away") {
    for label in ["Step away", "Skip ahead"] { tab.click(label) }
  }

  expect tab.stored(:local, save_key) == `{"best":[[1,3],[20270228,2],[20270301,2]]}`
  expect inbox_row(tab, 1) == (["best 3, par 1"], 2)
}

test "tabs that win at the same time keep each other's results" {
  (slow, quick, other) = (open_storm(1), open_storm(1), open_storm(2))
  click_and_wait(slow, "Remove Ana from kitchen")
  quick.click("Write to kitchen")
  other.click("Remove Gary from kitchen")
  slow.click("Remove Gary from kitchen")
  wait(1s)
  expect report(slow)[0] == "Total silence, in 2 moves."
  expect slow.stored(:local, save_key) == `{"best":[[1,1],[2,1]]}`
  expect [slow, quick, other].all(tab => inbox_count(tab) == ["10"])
}

test "a win doesn't overwrite a result that this tab hasn't heard of" {
  tab = open_storm(1)
  tab.store(:local, save_key, `{"best":[[2,1]]}`, is_heard: false)
  click_and_wait(tab, "Write to kitchen")
  expect tab.stored(:local, save_key) == `{"best":[[2,1],[1,1]]}`
}

test "once the whole story is won, a visit begins at its first storm" {
  tab = open_storm(5)
  wins = List.filled_by(12, at => "[{at + 1},4]").join(",")
  tab.store(:local, save_key, `{"best":[` + wins + "]}")
  tab.visit("/")
  expect tab.address() == "/?storm=1" and tab.count(css(".waiting")) == 0
}

test "each storm shows its own best from an earlier visit, whole on the narrowest screen" {
  tab = open_storm(5)
  tab.store(:local, save_key, `{"best":[[1,3],[20270228,2]]}`)
  tab.resize(320, 568)
  bests: List<(Int, Text?)> = [(1, "3"), (20270228, "2"), (2, none), (20270227, none)]
  for (number, best) in bests {
    tab.visit("/?storm={number}")
    expect shown_best(tab) == best
    expect not tab.overflows_horizontally(css("html, aside, aside dl, aside dl > *"))
  }
}

test "a save that can't be read shows no best, and is set aside whole by the next win" {
  damaged = `{"best":[[1,3],[2,"mug"]]}`
  tab = open_storm(1)
  tab.store(:local, save_key, damaged)
  tab.reload()
  expect shown_best(tab) is none and inbox_count(tab) == ["12"]
  click_and_wait(tab, "Write to kitchen")
  expect shown_best(tab) == "1" and tab.stored(:local, save_key) == `{"best":[[1,1]]}`
  expect tab.stored(:local, "{save_key}.unread") == damaged
}

test "a custom win is saved under its marks, and counts for no numbered storm" {
  earlier = `{"best":[[1,3],[20270228,2]]}`
  tab = open_storm(5)
  tab.store(:local, save_key, earlier)
  visit(tab, "office={cake}")
  expect shown_best(tab) is none
  click_and_wait(tab, "Write to kitchen")
  expect report(tab)[0] == "Total silence, in 1 move." and shown_best(tab) == "1"
  expect tab.stored(:local, save_key) == earlier
  expect tab.stored(:local, custom_save_key) == `{"best":{"xAoxxx-omoxxx-xooxxx-xxxxxx-xxxxxx":1}}`

  // The last has the same office, one spot to the right.
  bests: List<(Text, Text?)> = [
    ("office={cake}", "1"),
    ("storm=1", "3"),
    ("storm=20270228", "2"),
    ("office={yogurt}", none),
    ("office=xxAoxx-xomoxx-xxooxx-xxxxxx-xxxxxx", none),
  ]
  for (query, best) in bests {
    visit(tab, query)
    expect shown_best(tab) == best and inbox_count(tab) == ["11"]
  }
}

test "tabs that win custom and numbered storms at the same time keep each other's results" {
  (first, second, numbered) =
    (open_link("office={cake}"), open_link("office={slow_to_die}"), open_storm(1))
  second.click("Write to sales")
  numbered.click("Remove Ana from kitchen")
  first.click("Write to kitchen")
  second.click("Step away")
  numbered.click("Remove Gary from kitchen")
  wait(1s)
  expect [first, second, numbered].map(tab => shown_best(tab) else "none") == ["1", "none", "2"]
  expect first.stored(:local, save_key) == `{"best":[[1,2]]}`
  expect first.stored(:local, custom_save_key)
    == `{"best":{"xAoxxx-omoxxx-xooxxx-xxxxxx-xxxxxx":1,"xmamxx-aOooxx-xOmaxx-oOoOxx-xmamxx":1}}`
}

test "a custom save that can't be read is set aside, and costs no numbered result" {
  tab = open_storm(1)
  tab.store(:local, save_key, `{"best":[[1,3]]}`)
  tab.store(:local, custom_save_key, "mug")
  visit(tab, "office={cake}")
  expect shown_best(tab) is none and inbox_count(tab) == ["11"]
  click_and_wait(tab, "Write to kitchen")
  expect shown_best(tab) == "1" and tab.stored(:local, "{custom_save_key}.unread") == "mug"
  expect tab.stored(:local, save_key) == `{"best":[[1,3]]}`
}
