import test_tabs { css, wait }
import ./helpers { click_and_wait, open_storm, report }
import ./story

with test_tabs

test "following the hints wins every storm of the story at par" {
  set_time_limit(3m)
  tab = open_storm(1)
  for puzzle in story.storms {
    for _ in 0..puzzle.par {
      tab.click("Hint")
      tab.click(css(".hinted"))
      wait(1s)
    }

    if tab.is_visible("Step away") {
      tab.click("Hint")
      expect report(tab)[0] == "You've done enough."
      tab.click("Step away")
      wait(15s)
    }

    expect report(tab)[0] == "Total silence, in {puzzle.par.with_noun("move", "moves")}."
    click_and_wait(tab, "Next storm")
  }
}

test "a hint counts the moves already made, and goes when the game changes" {
  tab = open_storm(1)
  click_and_wait(tab, "Remove Ana from kitchen")
  tab.click("Hint")
  expect report(tab)
    == ["Remove Gary from kitchen.", "That leads to silence in 2 moves in all. Par is 1."]
  tab.click(each("Undo", "Step away", "Write to kitchen"))
  expect tab.count(css(".hinted")) == 0
}

test "a hint admits when it has found nothing" {
  tab = open_storm(12)
  click_and_wait(tab, "Write to kitchen")
  tab.click("Hint")
  expect report(tab)[0] == "Try Undo or Restart."
}

test "a hint looks as far ahead as par, and otherwise says how far it looked" {
  set_time_limit(1m)
  tab = open_storm(12)
  tab.click("Hint")
  expect report(tab) == ["Write to sales.", "That leads to silence in 4 moves in all. Par is 4."]
  expect tab.attribute(css(".hinted"), "aria-label") == "Write to sales"
  click_and_wait(tab, "Write to kitchen")
  tab.click("Hint")
  expect report(tab)
    == ["Try Undo or Restart.", "From here it would take more than 3 further moves."]
}
