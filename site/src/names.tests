// The names of a built office's people, on the page.
import test_tabs { BrowserTab, css, wait }
import ./helpers { names, open_link, press, put, report, shown_best, spot }

with test_tabs

const yogurt = "omamox-Aaoaxx-xxmxxx-xooxxx-xxxxxx"
const cake = "xAoxxx-omoxxx-xooxxx-xxxxxx-xxxxxx"

fn cast(tab: BrowserTab) -> Text { names(tab).join(" ") }

fn visit(tab: BrowserTab, query: Str) {
  tab.visit("/?{query}")
  wait(1s)
}

test "a link's names are in its hints, forecasts and thread, and its best belongs to its marks" {
  tab = open_link("office={yogurt}&names=-Jo--Priya")
  expect tab.texts(css(".typing .name")) == ["Ana", "Jo", "Raj"]
  for label in ["Write to sales", "Hint"] { press(tab, label) }
  expect report(tab)[0] == "Remove Priya from kitchen."
  tab.hover("Remove Priya from kitchen")
  expect report(tab)[0] == "Remove Priya from kitchen?"
  press(tab, "Remove Priya from kitchen")
  expect tab.is_visible("You removed Priya from kitchen.")
  expect report(tab)[0] == "Total silence, in 2 moves." and shown_best(tab) == "2"

  visit(tab, "office={yogurt}")
  expect cast(tab) == "Ana Gary Ben Pam Raj Mei Deb Omar Ines" and shown_best(tab) == "2"
}

test "a name is plain text, and two people may share one" {
  tab = open_link("office={cake}&subject=Cake&names=Mohammed-Zo%C3%AB-%3Cb%3EAl")
  expect cast(tab) == "Mohammed Zoë <b>Al Mei Omar Ines" and tab.texts(css("aside dd"))[1] == "1"

  visit(tab, "office={cake}&names=Al-Al-Mei---Gary")
  expect cast(tab) == "Al Al Mei Mei Omar Gary"
}

test "the editor has a link's names, from Edit a copy or for want of a par" {
  tab = open_link("office={cake}&subject=Cake&names=-Jo")
  press(tab, "Edit a copy")
  expect tab.address() == "/?build={cake}&subject=Cake&names=-Jo"
  expect cast(tab) == "Gary Jo Ben Mei Omar Ines"
  expect tab.name_of(spot(1, 3)) == "Row 1, spot 3: Jo, answers exactly one, on kitchen"

  visit(tab, "office=amaxxx-xxxxxx-xxxxxx-xxxxxx-xxxxxx&names=-Al")
  expect tab.address() == "/?build=amaxxx-xxxxxx-xxxxxx-xxxxxx-xxxxxx&names=-Al"
  expect cast(tab) == "Gary Al"
}

test "names don't change what people say, and don't follow the player to a numbered storm" {
  usual = open_link("office={yogurt}")
  tab = open_link("office={yogurt}&names=Gary-Jo-Gary-Gary")
  for each_tab in [usual, tab] { press(each_tab, "Write to sales") }
  expect tab.texts(css("article p")) == usual.texts(css("article p"))

  for label in ["Inbox", css("a[href='?storm=1']")] { press(tab, label) }
  expect cast(tab) == "Gary Ana Ben Mei Omar Ines"
}

test "names stay with their people as others come and go, and Undo brings back an erased one" {
  tab = open_link("office={yogurt}&names=-Jo--Priya")
  press(tab, "Edit a copy")
  put(tab, "Erase", [(1, 1)])
  expect cast(tab) == "Jo Ana Priya Raj Ben Deb Mei Omar"
  expect tab.address().ends_with("&names=Jo--Priya")
  tab.click("Undo")
  expect tab.address() == "/?build={yogurt}&names=-Jo--Priya"

  put(tab, each("Erase", "List"), [(1, 3)])
  put(tab, "Answers anything", [(1, 3)])
  expect cast(tab) == "Ana Gary Ben Priya Raj Mei Deb Omar Ines"
  for _ in 0..2 { tab.click("Undo") }
  expect cast(tab) == "Ana Jo Ben Priya Raj Mei Deb Omar Ines" and tab.is_disabled("Undo")
}
