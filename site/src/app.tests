import test_tabs { css, role, wait }

import ./helpers { click_and_wait, open_storm, report }

with test_tabs

test "the first storm shows each person's habit, mail and mood" {
  tab = open_storm(1)
  expect tab.texts(css(".person .name")) == ["Gary", "Ana", "Ben", "Mei", "Omar", "Ines"]
  expect tab.texts(css(".person .habit")) == ["any", "=1", "=1", "=1", "=1", "=1"]
  expect tab.texts(css(".resting .name")) == ["Gary"]
  expect tab.texts(css(".typing .unread")) == ["1", "1", "1", "1", "1"]
  expect tab.count(css(".wire")) == 6
  tab.hover(css(".person.resting"))
  wait(1s)
  expect tab.texts(role(:tooltip))
    == ["Gary answers anything, and has 0 unread. Has just written, and is resting."]
}

test "one message silences the first storm, and Undo brings it back" {
  tab = open_storm(1)
  expect tab.is_disabled("Undo")
  click_and_wait(tab, "Write to kitchen")
  expect report(tab)[0] == "Total silence, in 1 move."
  expect tab.count(css(".typing")) == 0 and tab.is_disabled("Write to kitchen")
  click_and_wait(tab, "Undo")
  expect report(tab)[0] == "5 colleagues are typing…"
}

test "the example in README.md goes as it says" {
  tab = open_storm(3)
  expect report(tab)[0] == "4 colleagues are typing…"
  click_and_wait(tab, "Write to kitchen")
  expect report(tab)[0] == "1 colleague is typing…"
  tab.click("Step away")
  wait(5s)
  expect report(tab)[0] == "Total silence, in 1 move."
}

test "a removal cuts one wire, and the leaver's reply reaches nobody" {
  tab = open_storm(1)
  click_and_wait(tab, "Remove Ana from kitchen")
  expect tab.attribute(css(".wire.cut"), "d") == "M0 0L85 -147"
  expect not tab.is_visible("Remove Ana from kitchen")
  expect tab.texts(css(".unread")) == ["4", "3", "3", "3", "3"]
  expect report(tab)[0] == "1 colleague is typing…"
  click_and_wait(tab, "Restart")
  expect tab.is_visible("Remove Ana from kitchen") and tab.count(css(".wire.cut")) == 0
}

test "the page says endless only once a round has repeated" {
  tab = open_storm(1)
  tab.click("Step away")
  wait(1400ms)
  expect report(tab)[0] == "You're away from your desk."
  expect not tab.screen().lower_ascii().contains("endless")
  expect tab.is_disabled("Write to kitchen")
  wait(1m)
  expect report(tab)
    == ["Left alone, this storm is endless.", "Round 2 is exactly the same as round 0."]
}

test "coming back keeps the moves, and stops the rounds" {
  tab = open_storm(1)
  click_and_wait(tab, "Remove Ana from kitchen")
  tab.click("Step away")
  for label in each(["Undo"][..], ["Skip ahead", "Back to your desk"][..]) { tab.click(label) }
  wait(1m)
  expect report(tab)[0] == "1 colleague is typing…"
  expect tab.count(css(".wire.cut")) == 1
}

test "the shortcuts do what the help says" {
  tab = open_storm(1)
  tab.press("?")
  expect tab.has_text(css("dialog"), "Gary has lost his mug")
  tab.press("s")
  tab.press("escape")
  expect tab.count(css("dialog")) == 0 and tab.is_disabled("Undo")

  tab.press("h")
  expect report(tab)[0] == "Write to kitchen."
  for label in ["Remove Ana from kitchen", "Remove Ben from kitchen"] { click_and_wait(tab, label) }

  // Left where it is, the pointer would forecast Ben's removal as soon as his scissors came back.
  tab.hover(css("h1"))
  tab.press("s")
  expect report(tab)[0] == "You're away from your desk."
  tab.press("z")
  expect tab.count(css(".wire.cut")) == 2
  tab.press("r")
  tab.press("z")
  expect tab.count(css(".wire.cut")) == 0
  tab.press("i")
  expect tab.is_visible("Today's storm")
}

test "the keys are listed in a window that's narrow, or zoomed in" {
  tab = open_storm(1)
  tab.resize(640, 700)
  tab.press("?")
  expect tab.texts(css("dialog kbd kbd")) == ["S", "Z", "R", "H", "I", "?"]
}

test "nothing goes wrong under random use" {
  set_time_limit(2m)
  open_storm(each(2, 7)).run_random_steps(60)
}

test "sound is off until it's asked for, and a round plays out with it on" {
  tab = open_storm(1)
  expect tab.attribute("Sound", "aria-pressed") == "false"
  tab.click("Sound")
  expect tab.attribute("Sound", "aria-pressed") == "true"
  click_and_wait(tab, "Remove Ana from kitchen")
  expect report(tab)[0] == "1 colleague is typing…"
}

test "the keyboard's focus follows the main button as it changes" {
  tab = open_storm(1)
  tab.press_in("Step away", "enter")
  expect tab.is_focused("Skip ahead")
  tab.press("enter")
  expect tab.is_focused("Back to your desk")
}
