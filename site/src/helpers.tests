// What several files of tests share.
import test_tabs { BrowserTab, css, open_tab, wait }
import ./plan { Plan }

// Offices that the tests come back to. The first has the first storm's floor, and so a par of 1.
pub const cake = "xAoxxx-omoxxx-xooxxx-xxxxxx-xxxxxx"

// This has nine people on three lists, and a par of 2.
pub const yogurt = "omamox-Aaoaxx-xxmxxx-xooxxx-xxxxxx"

// This has as many people and lists as can be built, and a par of 4.
pub const fullest = "xaOaax-amomox-maAmox-omamax-xoxxxx"

// This has the eighth storm's floor, which takes twenty rounds to die down after "Write to sales".
pub const slow_to_die = "xmamxx-aOooxx-xOmaxx-oOoOxx-xmamxx"

pub const empty = "xxxxxx-xxxxxx-xxxxxx-xxxxxx-xxxxxx"

pub fn plan_of(marks: Str) -> Plan { Plan.read(marks) else panic("those marks are damaged") }

// These are written out again, so that a test fails if the page loses track of an old save.
pub const save_key = "please-stop-replying.scores"
pub const custom_save_key = "please-stop-replying.custom-scores"

// Opens an address in a new tab, and waits for its par and for any mail to land.
pub fn open_link(query: Str) -> BrowserTab {
  tab = open_tab("/?{query}")
  wait(1s)
  tab
}

pub fn open_storm(number: Int) -> BrowserTab { open_link("storm={number}") }

// The same as `open_link`, in a tab that's already open.
pub fn visit(tab: BrowserTab, query: Str) {
  tab.visit("/?{query}")
  wait(1s)
}

// The wait is long enough for any mail to land.
pub fn click_and_wait(tab: BrowserTab, label: Str) {
  tab.click(label)
  wait(1s)
}

// The ways to leave a game.
pub type Exit = reload | close | random_storm | undo | restart | last_storm

pub fn leave(tab: BrowserTab, exit: Exit) {
  match exit {
    :reload => tab.reload()
    :close => tab.close()
    :random_storm => for target in ["Inbox", "A random storm"] { tab.click(target) }
    :undo => tab.click("Undo")
    :restart => tab.click("Restart")
    :last_storm => for target in ["Inbox", css("a[href='?storm=12']")] { tab.click(target) }
  }
}

// The headline under the office, and the sentence that follows it.
pub fn report(tab: BrowserTab) -> List<Text> { tab.texts(css(".report > *")) }

pub fn names(tab: BrowserTab) -> List<Text> { tab.texts(css("main .person .name")) }

pub fn shown_title(tab: BrowserTab) -> Text { tab.texts(css(".advice b"))[0] }

pub fn shown_moves(tab: BrowserTab) -> Text { tab.texts(css("aside dd"))[0] }

pub fn shown_par(tab: BrowserTab) -> Text { tab.texts(css("aside dd"))[1] }

// The number beside "Best", if that's shown.
pub fn shown_best(tab: BrowserTab) -> Text? {
  at = try tab.texts(css("aside dt")).find("Best")
  tab.texts(css("aside dd"))[at]
}

// The number on the Inbox button, if that's shown.
pub fn inbox_count(tab: BrowserTab) -> List<Text> { tab.texts(css(".waiting")) }

// Opens the Inbox to see what a storm's row says, and how many mugs it has.
pub fn inbox_row(tab: BrowserTab, number: Int) -> (List<Text>, Int) {
  tab.click("Inbox")
  item = "dialog li:nth-child({number})"
  shown = (tab.texts(css("{item} small")), tab.count(css("{item} img:not(.missing)")))
  tab.click("Close")
  shown
}

// One of the editor's spots. Rows and spots count from 1, as a link lists them.
pub fn spot(row: Int, across: Int) -> Text { css("[aria-label^='Row {row}, spot {across}:']") }

// The field for the name of whoever is on that spot.
pub fn name_field(row: Int, across: Int) -> Text { "Name in row {row}, spot {across}" }

// Chooses one of the editor's tools, presses each of these spots, and waits for the par.
pub fn put(tab: BrowserTab, tool: Str, spots: [(Int, Int)]) {
  tab.click(tool)
  for (row, across) in spots { tab.click(spot(row, across)) }
  wait(1s)
}
