// Playing a storm that someone has built.
import sim { always }
import test_tabs { BrowserTab, css, open_tab, wait }
import ./helpers {
  cake, click_and_wait, custom_save_key, empty, inbox_count, names, open_link, open_storm, put,
  report, save_key, shown_best, shown_par, spot, visit, yogurt,
}

with test_tabs

fn heading(tab: BrowserTab) -> List<Text> { tab.texts(css(".advice b, aside h2")) }

test "a custom win is saved under its marks, and counts for no numbered storm" {
  earlier = `{"best":[[1,3],[20270228,2]]}`
  tab = open_storm(5)
  tab.store(:local, save_key, earlier)
  visit(tab, "office={cake}")
  expect shown_best(tab) is none
  click_and_wait(tab, "Write to kitchen")
  expect report(tab)[0] == "Total silence, in 1 move." and shown_best(tab) == "1"
  expect tab.stored(:local, save_key) == earlier
  expect tab.stored(:local, custom_save_key) == `{"best":{"xAoxxx-omoxxx-xooxxx-xxxxxx-xxxxxx":1}}`

  // The last has the same office, one spot to the right.
  bests: List<(Text, Text?)> = [
    ("office={cake}", "1"),
    ("storm=1", "3"),
    ("storm=20270228", "2"),
    ("office={yogurt}", none),
    ("office=xxAoxx-xomoxx-xxooxx-xxxxxx-xxxxxx", none),
  ]
  for (query, best) in bests {
    visit(tab, query)
    expect shown_best(tab) == best and inbox_count(tab) == ["11"]
  }
}

test "a link's storm plays by the old rules, and its best belongs to its marks alone" {
  tab = open_link("office={yogurt}&subject=Who%20ate%20my%20%3Cb%3Eyogurt%3C%2Fb%3E%20%26%20why%3F")
  expect heading(tab) == ["Custom storm", "RE: Who ate my <b>yogurt</b> & why?"]
  expect shown_par(tab) == "2" and tab.texts(css(".typing .name")) == ["Ana", "Gary", "Raj"]
  for label in ["Step away", "Skip ahead"] { click_and_wait(tab, label) }
  expect report(tab)[1] == "Round 3 is exactly the same as round 1."
  for label in ["Restart", "Hint"] { click_and_wait(tab, label) }
  expect report(tab)[0] == "Write to sales."
  for label in ["Write to sales", "Remove Pam from kitchen"] { click_and_wait(tab, label) }
  expect report(tab)[0] == "Total silence, in 2 moves." and not tab.is_visible("Next storm")
  expect tab.attribute(css(".stamp .mugs"), "aria-label") == "3 of 3 mugs"
  expect tab.is_focused("Edit a copy")

  visit(tab, "office={yogurt}" + each("", "&subject=", "&subject=%20%C2%A0"))
  expect heading(tab) == ["Custom storm", "RE: (no subject)"] and shown_best(tab) == "2"

  click_and_wait(tab, "Edit a copy")
  expect tab.value("Subject") != "(no subject)"
  for (target, name, par) in [
    ("Answers anything", "Chad", 3), ("Undo", "Ines", 2), ("Answers anything", "Chad", 3),
  ] {
    if target == "Undo" { click_and_wait(tab, target) } else { put(tab, target, [(4, 3)]) }
    expect names(tab).last() == name and report(tab)[0] == "Par {par}"
  }

  click_and_wait(tab, "Play")
  expect shown_par(tab) == "3" and shown_best(tab) is none
}

test "a link shows no storm until its par is known" {
  tab = open_tab("/?office={cake}")
  expect tab.is_visible("Working out par…") and tab.count(css(".person")) == 0
  for pressed in ["s", "h", "r"] { tab.press(pressed) }
  wait(1s)
  expect report(tab)[0] == "5 colleagues are typing…" and shown_par(tab) == "1"
}

test "a link without a par opens in the editor, which says why, and Back leaves it" {
  (marks, reason) = each(
    ("xAoxxx-omoxxx-xooxxx-xxxxxx-xxxxxm", "Everyone needs a list, and every list needs someone."),
    (empty, "Nobody has just written."),
    ("xOoxxx-omoxxx-xooxxx-xxxxxx-xxxxxx", "This dies down by itself."),
    ("AmaAma-xxxxxx-AmaAma-xxxxxx-Amaxxx", "This takes more than 4 moves."),
  )
  tab = open_storm(3)
  visit(tab, "office={marks}&subject=Hello")
  expect report(tab)[0] == reason and tab.is_disabled("Play")
  expect tab.address() == "/?build={marks}&subject=Hello" and tab.value("Subject") == "Hello"
  tab.back()
  expect tab.address() == "/?storm=3"
}

test "an office that's too hard can be mended and played, and Back returns to the editor" {
  tab = open_link("office=AmaAma-xxxxxx-AmaAma-xxxxxx-Amaxxx")
  expect tab.name_of(spot(5, 3)).contains("Gigi")
  put(tab, "Has just written", [(5, 3)])
  expect report(tab)[0] == "Par 4"
  tab.click("Play")
  expect heading(tab)[0] == "Custom storm" and shown_par(tab) == "4"
  expect tab.address() == "/?office=AmaAma-xxxxxx-AmaAma-xxxxxx-AmAxxx"
  tab.back()
  expect report(tab)[0] == "Par 4"
}

// This has the eighth storm's floor, which dies down in twenty rounds.
const slow = "office=xmamxx-aOooxx-xOmaxx-oOoOxx-xmamxx"

test "a custom win is saved at once, and held back until it's announced or left" {
  set_time_limit(2m)
  tab = open_link(slow)
  for label in ["Write to sales", "Step away"] { tab.click(label) }
  expect tab.stored(:local, custom_save_key) is not none and shown_best(tab) is none
  if each(true, false) {
    always(() => (shown_best(tab) == "1") == (tab.count(css(".won")) == 1), () => wait(20s))
  } else {
    tab.click("Undo")
  }

  expect shown_best(tab) == "1"
}

test "tabs that win custom and numbered storms at the same time keep each other's results" {
  (first, second, numbered) = (open_link("office={cake}"), open_link(slow), open_storm(1))
  second.click("Write to sales")
  numbered.click("Remove Ana from kitchen")
  first.click("Write to kitchen")
  second.click("Step away")
  numbered.click("Remove Gary from kitchen")
  wait(1s)
  expect [first, second, numbered].map(tab => shown_best(tab) else "none") == ["1", "none", "2"]
  expect first.stored(:local, save_key) == `{"best":[[1,2]]}`
  expect first.stored(:local, custom_save_key)
    == `{"best":{"xAoxxx-omoxxx-xooxxx-xxxxxx-xxxxxx":1,"xmamxx-aOooxx-xOmaxx-oOoOxx-xmamxx":1}}`
}

test "leaving an ending for the editor shows its win" {
  tab = open_storm(8)
  for label in ["Write to sales", "Step away"] { tab.click(label) }
  expect inbox_count(tab) == ["12"]
  tab.click("Edit a copy")
  expect inbox_count(tab) == ["11"]
}

test "a custom save that can't be read is set aside, and costs no numbered result" {
  tab = open_storm(1)
  tab.store(:local, save_key, `{"best":[[1,3]]}`)
  tab.store(:local, custom_save_key, "mug")
  visit(tab, "office={cake}")
  expect shown_best(tab) is none and inbox_count(tab) == ["11"]
  click_and_wait(tab, "Write to kitchen")
  expect shown_best(tab) == "1" and tab.stored(:local, "{custom_save_key}.unread") == "mug"
  expect tab.stored(:local, save_key) == `{"best":[[1,3]]}`
}
