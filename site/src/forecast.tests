import test_tabs { css, wait }
import ./floor { Floor }
import ./helpers { open_storm, report }

test "a forecast counts the replies that a message prevents and provokes" {
  forecast = Forecast(Floor("o # A\n o a\no # o").start(), :write(1))
  expect forecast.prevented == [2] and forecast.provoked == [4, 5] and forecast.next_wave == [1]
  expect forecast.summary()
    == "Prevents 1 and provokes 2, so 4 replies go out, setting off 1 more (circled)."
}

test "pointing at a move shows what it would do, until the pointer leaves" with test_tabs {
  tab = open_storm(1)
  tab.hover("Write to kitchen")
  expect report(tab) == ["Write to kitchen?", "Prevents 5 and provokes 0, so nobody replies."]
  expect tab.texts(css(".swamped .unread")) == ["2", "2", "2", "2", "2"]

  tab.hover("Remove Ana from kitchen")
  expect report(tab)[1] == "Then 5 replies go out, setting off 1 more (circled)."
  ring = css(".next-wave")
  expect tab.attribute(ring, "cx") == "-85" and tab.attribute(ring, "cy") == "-147"

  tab.hover(css("h1"))
  expect report(tab)[0] == "5 colleagues are typing…" and tab.is_disabled("Undo")
}

test "a finger has to tap the same move twice" with test_tabs {
  tab = open_storm(1)
  tab.tap("Remove Ana from kitchen")
  tab.tap("Write to kitchen")
  wait(1s)
  expect report(tab)[0] == "Write to kitchen?"
  tab.tap("Write to kitchen")
  wait(1s)
  expect report(tab)[0] == "Total silence, in 1 move."
}

test "the keyboard can look at a move, and make it" with test_tabs {
  tab = open_storm(1)
  tab.focus("Write to kitchen")
  expect report(tab)[0] == "Write to kitchen?"
  tab.press(each("enter", "space"))
  wait(1s)
  expect report(tab)[0] == "Total silence, in 1 move."
}
