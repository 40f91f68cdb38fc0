import test_tabs { BrowserTab, css, open_tab, wait }

// Opens a storm, and waits for its first mail to land.
pub fn open_storm(number: Int) -> BrowserTab {
  tab = open_tab("/?storm={number}")
  wait(1s)
  tab
}

// Clicks, and waits for any mail to land.
pub fn click_and_wait(tab: BrowserTab, label: Str) {
  tab.click(label)
  wait(1s)
}

// The headline under the office, and the sentence that follows it.
pub fn report(tab: BrowserTab) -> List<Text> { tab.texts(css(".report > *")) }

// The number beside "Best", if that's shown.
pub fn shown_best(tab: BrowserTab) -> Text? {
  at = try tab.texts(css("aside dt")).find("Best")
  tab.texts(css("aside dd"))[at]
}

// Opens an address, and waits for its par and for any mail to land.
pub fn open_link(query: Str) -> BrowserTab {
  tab = open_tab("/?{query}")
  wait(1s)
  tab
}

// One of the editor's spots. Rows and spots count from 1, as a link lists them.
pub fn spot(row: Int, across: Int) -> Text { css("[aria-label^='Row {row}, spot {across}:']") }

// The field for the name of whoever is on that spot.
pub fn name_field(row: Int, across: Int) -> Text { "Name in row {row}, spot {across}" }

// Chooses one of the editor's tools, presses each of these spots, and waits for the par.
pub fn put(tab: BrowserTab, tool: Str, spots: [(Int, Int)]) {
  tab.click(tool)
  for (row, across) in spots { tab.click(spot(row, across)) }
  wait(1s)
}

pub fn names(tab: BrowserTab) -> List<Text> { tab.texts(css("main .person .name")) }
