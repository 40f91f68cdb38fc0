import test_tabs { css, wait }
import ./helpers { open_storm, report }

with test_tabs

test "the player's message is seen to land before anyone replies" {
  tab = open_storm(1)
  tab.click("Write to kitchen")
  expect tab.count(css(".yours .envelope")) == 6
  expect tab.texts(css(".unread")) == ["1", "2", "2", "2", "2", "2"]
  wait(1s)
  expect tab.count(css(".envelope, .unread")) == 0
}

test "each of five replies flies to five readers" {
  tab = open_storm(1)
  tab.click("Step away")
  expect tab.count(css(".envelope")) == 25 and tab.count(css(".unread")) == 0
  wait(700ms)
  expect tab.texts(css(".unread")) == ["5", "4", "4", "4", "4", "4"]
}

test "Undo clears the air, and a quick second move isn't lost" {
  tab = open_storm(1)
  tab.click("Write to kitchen")
  tab.click("Undo")
  expect tab.count(css(".envelope")) == 0 and report(tab)[0] == "5 colleagues are typing…"
  tab.click("Remove Ana from kitchen")
  tab.click("Remove Gary from kitchen")
  wait(1s)
  expect report(tab)[0] == "Total silence, in 2 moves."
}

test "after a win, the last counts show for a moment and then everyone is calm" {
  tab = open_storm(2)
  tab.click("Remove Gary from kitchen")
  wait(1s)
  expect tab.texts(css(".swamped .unread")) == ["2", "2"]
  wait(2s)
  expect tab.count(css(".person.calm")) == 6
  tab.click("Undo")
  expect tab.texts(css(".typing .name")) == ["Ana", "Ben", "Pam"]
}

test "an envelope goes from its sender, by the list, to its reader" {
  tab = open_storm(1)
  tab.click("Step away")

  // The first is Ana's reply to Gary.
  style = tab.attribute(css(".envelope:first-of-type"), "style") else ""
  expect style.contains("--from: 85px -147px") and style.contains("--to: -85px -147px")
  expect style.contains("--via: 0px 0px")
}
