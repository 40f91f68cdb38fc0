// A win is saved at once, but its tab doesn't show it until it's announced or left.
import test_tabs { BrowserTab, css }
import ./helpers { open_storm, press, report }

with test_tabs

fn count(tab: BrowserTab) -> List<Text> { tab.texts(css(".waiting")) }

// What a storm's row in the Inbox says, and how many mugs it has.
fn row(tab: BrowserTab, number: Int) -> (List<Text>, Int) {
  tab.click("Inbox")
  item = "dialog li:nth-child({number})"
  shown = (tab.texts(css("{item} small")), tab.count(css("{item} img:not(.missing)")))
  tab.click("Close")
  shown
}

test "the Inbox doesn't give the ending away" {
  tab = open_storm(8)
  for label in ["Write to sales", "Step away"] { press(tab, label) }
  expect count(tab) == ["12"] and row(tab, 8) == (["par 1"], 0)
  tab.click("Skip ahead")
  expect report(tab)[0] == "Total silence, in 1 move."
  expect count(tab) == ["11"] and row(tab, 8) == (["best 1, par 1"], 3)
}
