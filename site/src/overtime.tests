import test_tabs { css, open_blank_tab, wait }
import ./game { Game }
import ./helpers { open_storm, press, report }
import ./office

expect time.Date.parse("2027-01-08").map(day => number_for(day)) == 20270108
expect find(0) is none and find(last_number + 1) is none

test "a generated storm is won at par, with at least one message" {
  set_time_limit(120s)
  puzzle = find(each(13, 20270101, last_number - 7) + each(0..8)) else panic("no such storm")
  var game = Game(puzzle.floor.start())
  moves = solver.shortest(game.office(), 3) else panic("par is out of reach")
  expect moves.size == puzzle.par and puzzle.par >= 2
  expect solver.shortest(game.office(), puzzle.par, may_write: false) is none
  for move in moves { expect game.play(move) }
  while game.verdict() == :raging { game.run_alone() }
  expect game.verdict() == :silent
}

test "the story's last storm leads on to overtime" with test_tabs {
  tab = open_storm(12)
  for label in [
    "Write to sales",
    "Remove Chad from legal",
    "Write to design",
    "Remove Chad from payroll",
  ] {
    press(tab, label)
  }

  expect report(tab)[0] == "Total silence, in 4 moves."
  press(tab, "Next storm")
  expect tab.texts(css("aside h2")) == ["RE: The mug is missing again"]
}

test "the inbox opens today's storm, and a random one" with test_tabs {
  tab = open_storm(1)
  tab.click("Inbox")
  press(tab, each("Today's storm", "A random storm"))
  expect tab.count(css("dialog")) == 0 and tab.has_text(css(".advice"), "You're on overtime.")
}

// Links and saved scores go by number, so a change to what a number gives has to be deliberate.
test "storm 13 is the same in a browser as it has always been" with test_tabs {
  tab = open_storm(13)
  puzzle = generate(13)
  for move in [office.Move.write(2), :remove(7, 3), :write(0)] { press(tab, puzzle.describe(move)) }
  if tab.is_visible("Step away") {
    tab.click("Step away")
    wait(1m)
  }

  expect report(tab) == ["Total silence, in 3 moves.", "That's par. It can't be done in fewer."]
}

test "today's storm is numbered by the date" with test_tabs {
  tab = open_blank_tab()
  tab.set_time_zone("UTC")
  tab.visit("/")
  tab.click("Inbox")
  tab.click("Today's storm")
  expect tab.address() == "/?storm={time.date(Clock.now())}".replace("-", "")
}
