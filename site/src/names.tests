// The names of a built office's people, on the page.
import test_tabs { BrowserTab, css, wait }
import ./helpers {
  cake, click_and_wait, fullest, name_field, names, open_link, put, report, shown_best, shown_par,
  spot, visit, yogurt,
}

with test_tabs

fn cast(tab: BrowserTab) -> Text { names(tab).join(" ") }

test "a link's names are in its hints, forecasts and thread, and its best belongs to its marks" {
  tab = open_link("office={yogurt}&names=-Jo--Priya")
  expect tab.texts(css(".typing .name")) == ["Ana", "Jo", "Raj"]
  for label in ["Write to sales", "Hint"] { click_and_wait(tab, label) }
  expect report(tab)[0] == "Remove Priya from kitchen."
  tab.hover("Remove Priya from kitchen")
  expect report(tab)[0] == "Remove Priya from kitchen?"
  click_and_wait(tab, "Remove Priya from kitchen")
  expect tab.is_visible("You removed Priya from kitchen.")
  expect report(tab)[0] == "Total silence, in 2 moves." and shown_best(tab) == "2"

  visit(tab, "office={yogurt}")
  expect cast(tab) == "Ana Gary Ben Pam Raj Mei Deb Omar Ines" and shown_best(tab) == "2"
}

test "a name is plain text, and two people may share one" {
  tab = open_link("office={cake}&subject=Cake&names=Mohammed-Zo%C3%AB-%3Cb%3EAl")
  expect cast(tab) == "Mohammed Zoë <b>Al Mei Omar Ines" and shown_par(tab) == "1"

  visit(tab, "office={cake}&names=Al-Al-Mei---Gary")
  expect cast(tab) == "Al Al Mei Mei Omar Gary"
}

test "the editor has a link's names, from Edit a copy or for want of a par" {
  tab = open_link("office={cake}&subject=Cake&names=-Jo")
  click_and_wait(tab, "Edit a copy")
  expect tab.address() == "/?build={cake}&subject=Cake&names=-Jo"
  expect cast(tab) == "Gary Jo Ben Mei Omar Ines"
  expect tab.name_of(spot(1, 3)) == "Row 1, spot 3: Jo, answers exactly one, on kitchen"

  visit(tab, "office=amaxxx-xxxxxx-xxxxxx-xxxxxx-xxxxxx&names=-Al")
  expect tab.address() == "/?build=amaxxx-xxxxxx-xxxxxx-xxxxxx-xxxxxx&names=-Al"
  expect cast(tab) == "Gary Al"
}

test "names don't change what people say, and don't follow the player to a numbered storm" {
  usual = open_link("office={yogurt}")
  tab = open_link("office={yogurt}&names=Gary-Jo-Gary-Gary")
  for each_tab in [usual, tab] { click_and_wait(each_tab, "Write to sales") }
  expect tab.texts(css("article p")) == usual.texts(css("article p"))

  for label in ["Inbox", css("a[href='?storm=1']")] { click_and_wait(tab, label) }
  expect cast(tab) == "Gary Ana Ben Mei Omar Ines"
}

test "names stay with their people as others come and go, and Undo brings back an erased one" {
  tab = open_link("office={yogurt}&names=-Jo--Priya")
  click_and_wait(tab, "Edit a copy")
  put(tab, "Erase", [(1, 1)])
  expect cast(tab) == "Jo Ana Priya Raj Ben Deb Mei Omar"
  expect tab.address().ends_with("&names=Jo--Priya")
  tab.click("Undo")
  expect tab.address() == "/?build={yogurt}&names=-Jo--Priya"

  put(tab, each("Erase", "List"), [(1, 3)])
  put(tab, "Answers anything", [(1, 3)])
  expect cast(tab) == "Ana Gary Ben Priya Raj Mei Deb Omar Ines"
  for _ in 0..2 { tab.click("Undo") }
  expect cast(tab) == "Ana Jo Ben Priya Raj Mei Deb Omar Ines" and tab.is_disabled("Undo")
}

test "names that are typed are in the link and survive a reload, but aren't steps for Undo" {
  tab = open_link("build={yogurt}")
  expect tab.count(css(".names input")) == 9
  expect tab.attribute(name_field(1, 3), "placeholder") == "Gary"
  tab.type(name_field(1, 3), "Jo")
  tab.type(name_field(2, 1), " Priya ")
  expect cast(tab) == "Ana Jo Ben Priya Raj Mei Deb Omar Ines"
  expect report(tab)[0] == "Par 2" and tab.is_disabled("Undo")
  click_and_wait(tab, "Copy link")
  expect (tab.copied() else "").ends_with("/?office={yogurt}&names=-Jo--Priya")
  if each(true, false) { tab.reload() }
  expect cast(tab) == "Ana Jo Ben Priya Raj Mei Deb Omar Ines"
  expect tab.value(name_field(2, 1)) == "Priya" and tab.value(name_field(1, 1)) == ""
}

test "a name stays through a change of habit, and clearing it brings back the usual one" {
  tab = open_link("build={yogurt}&names=-Jo--Priya")
  put(tab, "Answers exactly one", [(2, 1)])
  expect cast(tab) == "Ana Jo Ben Priya Pam Omar Raj Ines Kofi" and report(tab)[0] == "Par 1"
  tab.type(name_field(2, 1), "")
  expect names(tab)[3] == "Mei" and tab.address().ends_with("&names=-Jo")
  tab.type(name_field(1, 3), each("", "  "))
  expect tab.address() == "/?build=omamox-Oaoaxx-xxmxxx-xooxxx-xxxxxx"
}

test "Undo keeps the names that were typed after the change that it takes back" {
  tab = open_link("build={cake}&names=Al-Bo-Cy")
  put(tab, "Answers exactly one", [(1, 2)])
  tab.type(name_field(1, 2), "Alma")
  put(tab, "Erase", [(1, 2)])
  tab.type(name_field(1, 3), "Bea")
  tab.type(name_field(2, 1), "")
  for _ in 0..2 { tab.click("Undo") }
  expect tab.address() == "/?build={cake}&names=Alma-Bea"
  expect tab.value(name_field(1, 2)) == "Alma"
}

// Looks in what's spoken and in tooltips too.
fn mentions(tab: BrowserTab, name: Str) -> Bool {
  tab.screen().contains(name)
    or ["aria-label", "data-tip", "placeholder"].any(it => tab.count(css("[{it}*='{name}']")) > 0)
}

test "someone who has been named is never called by their usual name" {
  set_time_limit(2m)
  (query, name, other) = each(("", "Pam", "Priya"), ("&names=---Priya", "Priya", "Pam"))
  tab = open_link("build={yogurt}{query}")
  for label in ["Copy link", "Play", "Write to sales", "Hint", "Remove {name} from kitchen"] {
    click_and_wait(tab, label)
    expect mentions(tab, name) and not mentions(tab, other)
  }
}

test "the fullest office keeps the longest subject and names, however fast they're typed" {
  set_time_limit(3m)
  tab = open_link("build={fullest}")
  typed = List.filled_by(14, person => "🦓".repeat(6) + person.zero_pad(2))
  tab.type("Subject", "🦓".repeat(60))
  for person, name in typed {
    tab.type(css(".names label:nth-of-type({person + 1}) input"), name)
  }

  click_and_wait(tab, "Play")
  tab.reload()
  wait(3s)
  expect names(tab) == typed and shown_par(tab) == "4"
}

test "the same hint has the new name, once its person has been renamed" {
  tab = open_link("office={yogurt}&names=---Priya")
  for label in ["Write to sales", "Hint"] { click_and_wait(tab, label) }
  expect report(tab)[0] == "Remove Priya from kitchen."
  click_and_wait(tab, "Edit a copy")
  tab.type(name_field(2, 1), "Jo")
  for label in ["Play", "Write to sales", "Hint"] { click_and_wait(tab, label) }
  expect report(tab)[0] == "Remove Jo from kitchen."
}
