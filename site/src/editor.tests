// The editor's tools, Undo and par. What a full field does is in field.tests.
import sim { always }
import test_tabs { BrowserTab, css, open_tab, wait }
import ./helpers {
  cake, click_and_wait, empty, names, open_link, open_storm, put, report, shown_par, spot, yogurt,
}

with test_tabs

fn refusal(tab: BrowserTab) -> List<Text> { tab.texts(css(".refusal")) }

test "names, habits and wires follow the office as it's built, and a reload keeps it" {
  tab = open_storm(1)
  for label in ["Inbox", "Build a storm"] { click_and_wait(tab, label) }
  expect tab.address() == "/?build={empty}" and tab.count(css(".spot")) == 30 and names(tab) == []

  put(tab, "List", [(3, 2)])
  put(tab, "Answers exactly one", [(3, 3)])
  expect names(tab) == ["Ana"] and tab.texts(css(".hub")) == ["kitchen"]

  put(tab, "List", [(2, 3)])
  put(tab, "Answers exactly one", [(2, 2)])
  put(tab, "Answers anything", [(5, 6)])
  put(tab, "Has just written", [(3, 3)])
  if each(true, false) { tab.reload() }
  expect tab.address() == "/?build=xxxxxx-xomxxx-xmOxxx-xxxxxx-xxxxxa"
  expect names(tab) == ["Ana", "Ben", "Gary"] and tab.texts(css(".habit")) == ["=1", "=1", "any"]
  expect tab.texts(css(".resting .name")) == ["Ben"]
  expect tab.count(css(".list-0 .wire")) == 2 and tab.count(css(".list-1 .wire")) == 2
  expect tab.name_of(spot(3, 2)) == "Row 3, spot 2: the sales list, with 2 people"
  expect tab.name_of(spot(3, 3))
    == "Row 3, spot 3: Ben, answers exactly one, on kitchen and sales, has just written"
}

test "Undo takes back each change in turn, and skips a press that changed nothing" {
  tab = open_link("build={empty}")
  var addresses = List<Text>()
  for tool in ["List", "Answers anything", "Has just written", "Answers exactly one", "Erase"] {
    addresses.push(tab.address())
    put(tab, tool, [(2, 2)])
  }

  put(tab, "Erase", [(2, 2)])
  put(tab, "Has just written", [(2, 2)])
  expect refusal(tab) == ["Only a person can have just written."]
  expect addresses.map(address => address[16..17]).join("") == "xmaAO"
  for address in reverse addresses {
    tab.click("Undo")
    expect tab.address() == address and refusal(tab) == []
  }

  expect tab.is_disabled("Undo")
}

test "changes add nothing to the history, and Undo never brings back another office" {
  tab = open_storm(3)
  for label in ["Inbox", "Build a storm"] { click_and_wait(tab, label) }
  put(tab, "List", [(1, 1), (1, 3), (1, 5)])
  for label in ["Inbox", "Build a storm"] { click_and_wait(tab, label) }
  expect tab.address() == "/?build={empty}" and tab.is_disabled("Undo")
  put(tab, "List", [(5, 1)])
  tab.back()
  expect tab.texts(css(".hub")) == ["kitchen", "sales", "design"] and tab.is_disabled("Undo")
  tab.back()
  expect tab.texts(css(".advice b")) == ["Storm 3"]
}

test "a fifteenth person and a seventh list are refused, with the reason" {
  full = "build=xoaaax-amamox-maamax-amamax-xaxxxx"
  tab = open_link(full)
  put(tab, "List", [(1, 1)])
  expect refusal(tab) == ["An office has room for only 6 lists."]
  put(tab, each("Answers exactly one", "Answers anything"), [(1, 1)])
  expect refusal(tab) == ["An office has room for only 14 people."]
  expect tab.address() == "/?{full}" and tab.is_disabled("Undo")
}

test "the storm that was left for the editor stops, and its keys do nothing" {
  tab = open_storm(8)
  for label in ["Write to sales", "Inbox", "Build a storm"] { click_and_wait(tab, label) }
  tab.press("s")
  wait(1m)
  expect tab.stored_keys(:local) == []
  tab.click("Inbox")
  expect tab.count(css("dialog [aria-current]")) == 0
}

fn status(tab: BrowserTab) -> Text { report(tab)[0] }

fn is_at_fault(tab: BrowserTab, row: Int, across: Int) -> Bool {
  tab.count(css(".fault[aria-label^='Row {row}, spot {across}:']")) == 1
}

test "the editor says the first thing that applies, as the first storm is built from nothing" {
  tab = open_storm(5)
  for label in ["Inbox", "Build a storm"] { click_and_wait(tab, label) }
  expect status(tab) == "Nobody has just written."
  put(tab, "List", [(2, 2)])
  expect status(tab) == "Everyone needs a list, and every list needs someone."
  expect tab.count(css(".fault")) == 1 and is_at_fault(tab, 2, 2)
  put(tab, "Answers exactly one", [(1, 2), (1, 3), (3, 2), (3, 3), (2, 1), (2, 3)])
  expect status(tab) == "Nobody has just written." and tab.count(css(".fault")) == 0
  put(tab, "Has just written", [(1, 2)])
  expect status(tab) == "This dies down by itself." and tab.is_disabled("Play")
  put(tab, "Answers anything", [(1, 2)])
  expect status(tab) == "Par 1" and tab.is_enabled("Play")
  tab.reload()
  wait(1s)
  expect status(tab) == "Par 1" and names(tab) == ["Gary", "Ana", "Ben", "Mei", "Omar", "Ines"]

  put(tab, "Answers anything", [(1, 1)])
  expect status(tab) == "Everyone needs a list, and every list needs someone."
  expect tab.count(css(".fault")) == 1 and is_at_fault(tab, 1, 1)
}

// This is as full as an office can be, and no four moves end its storm.
const too_hard = "xoaaax-amamox-maAmax-amamax-xaxxxx"

// A test's worker takes no real time, so this doesn't time the search.
test "the fullest office takes more than four moves" {
  set_time_limit(2m)
  tab = open_tab("/?build={too_hard}")
  expect status(tab) == "Working out par…"
  wait(3s)
  expect status(tab) == "This takes more than 4 moves."
}

test "a search that's overtaken by a change is never heard from" {
  set_time_limit(2m)
  tab = open_tab("/?build={too_hard}")
  for target in ["Has just written", spot(3, 3)] { tab.click(target) }
  always(() => status(tab) == "Nobody has just written.", () => wait(5s))
}

test "the last office's par goes at once, and isn't shown for the next" {
  tab = open_link("build={yogurt}")
  expect status(tab) == "Par 2"
  for target in ["Answers anything", spot(4, 3)] { tab.click(target) }
  expect status(tab) == "Working out par…" and tab.is_disabled("Play")
  tab.click("Undo")
  always(() => status(tab) != "Par 3", () => wait(1s))
  expect status(tab) == "Par 2"
}

test "an office can be built by the keys alone" {
  tab = open_link("build={empty}")
  tab.focus("Inbox")

  // Some of these arrows are at an edge, where they do nothing.
  for key in "tab left up enter right 3 space 4 enter left down 2 enter 5 enter z".words() {
    tab.press(key)
  }

  expect tab.address() == "/?build=mAxxxx-oxxxxx-xxxxxx-xxxxxx-xxxxxx"
  for key in "down down down down right right right right right right right".words() {
    tab.press(key)
  }

  expect tab.is_focused(spot(5, 6))
  tab.press("tab")
  expect tab.is_focused("List")
  tab.press("shift+tab")
  expect tab.is_focused(spot(5, 6))
  tab.press("?")
  expect tab.texts(css("dialog kbd kbd")) == ["1", "2", "3", "4", "5", "Z", "I", "?"]
}

test "the subject is kept by a reload and by Undo, and typing it presses no shortcut" {
  tab = open_link("build={empty}")
  put(tab, "List", [(1, 1), (1, 2)])
  subject = " 2 zebras + I: 100% <b>sure</b>? #1 & build=x é🦓 "
  tab.type("Subject", subject)
  expect tab.count(css(".hub")) == 2 and tab.attribute("List", "aria-pressed") == "true"
  tab.click("Undo")
  tab.reload()
  expect tab.value("Subject") == subject and tab.count(css(".hub")) == 1
}

test "a copy is of the storm as it began, and has room for one more person" {
  set_time_limit(2m)
  tab = open_storm(12)
  for label in ["Remove Gary from legal", "Edit a copy"] { click_and_wait(tab, label) }
  expect names(tab).size == 13 and tab.count(css(".hub")) == 6 and tab.is_disabled("Undo")
  expect tab.name_of(spot(2, 4)) == "Row 2, spot 4: Gary, answers anything, on sales and legal"
  expect tab.value("Subject") == "FOUND IT" and status(tab) == "Par 4"
  put(tab, "List", [(1, 6)])
  expect refusal(tab) == ["An office has room for only 6 lists."]
  put(tab, "Answers exactly one", [(3, 1)])
  expect names(tab).size == 14 and status(tab) == "Par 4" and refusal(tab) == []
  put(tab, "Answers exactly one", [(1, 6)])
  expect names(tab).size == 14 and refusal(tab) == ["An office has room for only 14 people."]
}

test "a copy of any storm has its people, subject and par" {
  set_time_limit(3m)
  tab = open_storm(each(1..=21))
  (people, subject) = (names(tab), tab.texts(css("aside h2"))[0])
  par = shown_par(tab)
  click_and_wait(tab, "Edit a copy")
  expect names(tab) == people and "RE: {tab.value("Subject")}" == subject
  expect status(tab) == "Par {par}"
}

test "the editor says what to do next, and labels the spots that are at fault" {
  tab = open_link("build={empty}")
  expect report(tab)[1] == "Someone has to send the first email."
  put(tab, "List", [(1, 1)])
  put(tab, "Answers anything", [(5, 6)])
  expect report(tab)[1] == "The spots at fault are red."
  expect tab.name_of(spot(1, 1)) == "Row 1, spot 1: the kitchen list, with 0 people"
  expect tab.name_of(spot(5, 6)) == "Row 5, spot 6: Gary, answers anything, on no list"

  put(tab, "List", [(5, 5)])
  for tool in ["Answers exactly one", "Has just written"] { put(tab, tool, [(1, 2)]) }
  expect report(tab) == ["This dies down by itself.", "Try more people who answer anything."]
  expect tab.name_of(spot(1, 1)) == "Row 1, spot 1: the kitchen list, with 1 person"
}

test "coming back from Play starts the tool, the refusal and Undo afresh" {
  tab = open_link("build={cake}")
  put(tab, "Has just written", [(2, 1), (2, 1), (2, 2)])
  expect report(tab) == ["Par 1", "Only a person can have just written."] and tab.is_enabled("Undo")
  click_and_wait(tab, "Play")
  tab.back()
  wait(1s)
  expect report(tab) == ["Par 1", "Play it, or dare a colleague to end it."]
  expect tab.attribute("List", "aria-pressed") == "true" and tab.is_disabled("Undo")
}
