// What each kind of address opens.
import test_tabs { BrowserTab, css, open_tab, wait }
import ./helpers {
  cake, click_and_wait, empty, names, open_link, open_storm, put, report, save_key, shown_best,
  shown_par, shown_title, spot, visit, yogurt,
}

with test_tabs

test "a damaged link says so, shows no office, and offers the Inbox" {
  set_time_limit(2m)
  query = each(
    "office=xAoxxx-omoxxx-xooxxx-xxxxxx-xxxxx",
    "office=xAoxxx-omoxxx-xooxxx-xxxxxx-xxxxxz",
    "office=AmaAma-xxxxxx-AmaAma-mxxxxx-AmaAma",
    "office={cake}&subject={"e".repeat(61)}",
    "office",
    "office=%E0%A4%&build={cake}",
    "build=oooooo-oooooo-oooxxx-xxxxxx-xxxxxx",
    "build=",
    "build=mug&storm=2",
    "office={cake}&names=Alexandra",
    "office={cake}&names=A-B-C-D-E-F-G",
    "build={cake}&names=-Alexandra",
    "build={empty}&names=Jo",
    "build={cake}&subject={"e".repeat(61)}",
  )
  tab = open_link(query)
  expect tab.is_visible("This link is damaged.") and tab.address() == "/?{query}"
  expect tab.count(css(".person, .hub, .spot, .advice, aside")) == 0
  for target in ["Open the Inbox", css("a[href='?storm=2']")] { click_and_wait(tab, target) }
  expect tab.texts(css(".advice b")) == ["Storm 2"]
}

test "a bad address or a damaged save leads to the first storm" {
  tab = open_storm(5)
  tab.store(:local, save_key, "mug")
  tab.visit("/?storm={each("0", "-3", "mug", "999999999999")}")
  expect shown_title(tab) == "Storm 1"
}

fn heading(tab: BrowserTab) -> List<Text> { tab.texts(css(".advice b, aside h2")) }

test "a link's storm plays by the usual rules, and its best belongs to its marks alone" {
  tab = open_link("office={yogurt}&subject=Who%20ate%20my%20%3Cb%3Eyogurt%3C%2Fb%3E%20%26%20why%3F")
  expect heading(tab) == ["Custom storm", "RE: Who ate my <b>yogurt</b> & why?"]
  expect shown_par(tab) == "2" and tab.texts(css(".typing .name")) == ["Ana", "Gary", "Raj"]
  for label in ["Step away", "Skip ahead"] { click_and_wait(tab, label) }
  expect report(tab)[1] == "Round 3 is exactly the same as round 1."
  for label in ["Restart", "Hint"] { click_and_wait(tab, label) }
  expect report(tab)[0] == "Write to sales."
  for label in ["Write to sales", "Remove Pam from kitchen"] { click_and_wait(tab, label) }
  expect report(tab)[0] == "Total silence, in 2 moves." and not tab.is_visible("Next storm")
  expect tab.attribute(css(".stamp .mugs"), "aria-label") == "3 of 3 mugs"
  expect tab.is_focused("Edit a copy")

  visit(tab, "office={yogurt}" + each("", "&subject=", "&subject=%20%C2%A0"))
  expect heading(tab) == ["Custom storm", "RE: (no subject)"] and shown_best(tab) == "2"

  click_and_wait(tab, "Edit a copy")
  expect tab.value("Subject") != "(no subject)"
  for (target, name, par) in [
    ("Answers anything", "Chad", 3), ("Undo", "Ines", 2), ("Answers anything", "Chad", 3),
  ] {
    if target == "Undo" { click_and_wait(tab, target) } else { put(tab, target, [(4, 3)]) }
    expect names(tab).last() == name and report(tab)[0] == "Par {par}"
  }

  click_and_wait(tab, "Play")
  expect shown_par(tab) == "3" and shown_best(tab) is none
}

test "a link shows no storm until its par is known" {
  tab = open_tab("/?office={cake}")
  expect tab.is_visible("Working out par…") and tab.count(css(".person")) == 0
  for pressed in ["s", "h", "r"] { tab.press(pressed) }
  wait(1s)
  expect report(tab)[0] == "5 colleagues are typing…" and shown_par(tab) == "1"
}

test "a link without a par opens in the editor, which says why, and Back leaves it" {
  (marks, reason) = each(
    ("xAoxxx-omoxxx-xooxxx-xxxxxx-xxxxxm", "Everyone needs a list, and every list needs someone."),
    (empty, "Nobody has just written."),
    ("xOoxxx-omoxxx-xooxxx-xxxxxx-xxxxxx", "This dies down by itself."),
    ("AmaAma-xxxxxx-AmaAma-xxxxxx-Amaxxx", "This takes more than 4 moves."),
  )
  tab = open_storm(3)
  visit(tab, "office={marks}&subject=Hello")
  expect report(tab)[0] == reason and tab.is_disabled("Play")
  expect tab.address() == "/?build={marks}&subject=Hello" and tab.value("Subject") == "Hello"
  tab.back()
  expect tab.address() == "/?storm=3"
}

test "an office that's too hard can be mended and played, and Back returns to the editor" {
  tab = open_link("office=AmaAma-xxxxxx-AmaAma-xxxxxx-Amaxxx")
  expect tab.name_of(spot(5, 3)).contains("Gigi")
  put(tab, "Has just written", [(5, 3)])
  expect report(tab)[0] == "Par 4"
  tab.click("Play")
  expect heading(tab)[0] == "Custom storm" and shown_par(tab) == "4"
  expect tab.address() == "/?office=AmaAma-xxxxxx-AmaAma-xxxxxx-AmAxxx"
  tab.back()
  expect report(tab)[0] == "Par 4"
}

test "an office comes before an editor, and that before a numbered storm" {
  tab = open_link("storm=3&build={yogurt}")
  expect report(tab) == ["Par 2", "Play it, or dare a colleague to end it."]
  visit(tab, "storm=3&build={yogurt}&office={cake}")
  expect names(tab).size == 6
    and tab.texts(css(".advice > *"))
      == ["Custom storm", "Somebody built this office, and dares you to end its storm in 1 move."]
}
