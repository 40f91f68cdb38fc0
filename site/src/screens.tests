// What a player can see, on screens of each size.
import test_tabs { BrowserTab, css, open_blank_tab, wait }

with test_tabs

// A touch screen has larger buttons than a narrow window does.
fn open_on_touch_screen(number: Int, width: Int, height: Int) -> BrowserTab {
  tab = open_blank_tab()
  tab.add_touch_screen()
  tab.resize(width, height)
  tab.visit("/?storm={number}")
  wait(1s)
  tab
}

// The wait also keeps two taps from counting as a double tap, whose second half is dropped.
fn tap(tab: BrowserTab, label: Str) {
  tab.tap(label)
  wait(1s)
}

fn right_edge(tab: BrowserTab, target: Str) -> F64 {
  box = tab.bounding_box(target)
  box.x + box.width
}

test "the way back from an endless storm isn't cut off on a phone" {
  tab = open_on_touch_screen(10, each(360, 430), 740)
  for label in ["Step away", "Skip ahead"] { tap(tab, label) }
  expect right_edge(tab, "Back to your desk") <= right_edge(tab, css(".stage"))
}
