import test_tabs { BrowserTab, css, wait }

// Clicks, and waits for any mail to land.
pub fn press(tab: BrowserTab, label: Str) {
  tab.click(label)
  wait(1s)
}

// The headline under the office, and the sentence that follows it.
pub fn report(tab: BrowserTab) -> List<Text> { tab.texts(css(".report > *")) }
