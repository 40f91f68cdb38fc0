import test_tabs { BrowserTab, css, open_tab, wait }

// Opens a storm, and waits for its first mail to land.
pub fn open_storm(number: Int) -> BrowserTab {
  tab = open_tab("/?storm={number}")
  wait(1s)
  tab
}

// Clicks, and waits for any mail to land.
pub fn press(tab: BrowserTab, label: Str) {
  tab.click(label)
  wait(1s)
}

// The headline under the office, and the sentence that follows it.
pub fn report(tab: BrowserTab) -> List<Text> { tab.texts(css(".report > *")) }

// The number beside "Best", if that's shown.
pub fn shown_best(tab: BrowserTab) -> Text? {
  at = try tab.texts(css("aside dt")).find("Best")
  tab.texts(css("aside dd"))[at]
}
