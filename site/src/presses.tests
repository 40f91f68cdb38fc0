// How many moves the player's presses make.
import test_tabs { BrowserTab, css }
import ./helpers { open_storm }

with test_tabs

fn moves(tab: BrowserTab) -> Text { tab.texts(css("aside dd"))[0] }

fn hold(tab: BrowserTab, key: Str, repeats: Int) {
  tab.key_down(key)
  for _ in 0..repeats { tab.key_repeat(key) }
  tab.key_up(key)
}

test "a held key makes one move, and a double click makes two" {
  tab = open_storm(12)
  tab.focus("Write to kitchen")
  hold(tab, "enter", 10)
  expect moves(tab) == "1"
  hold(tab, "space", 10)
  expect moves(tab) == "2"
  tab.click("Restart")
  tab.double_click("Write to kitchen")
  expect moves(tab) == "2"
}
