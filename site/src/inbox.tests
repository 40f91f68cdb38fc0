import test_tabs { BrowserTab, css, open_tab, wait }
import ./helpers { open_storm, press, report }

with test_tabs

fn title(tab: BrowserTab) -> Text { tab.texts(css(".advice b"))[0] }

test "a win leads on to the next storm, where a later visit begins" {
  tab = open_storm(1)
  press(tab, "Write to kitchen")
  expect report(tab)[1] == "That's par. It can't be done in fewer."
  press(tab, "Next storm")
  expect title(tab) == "Storm 2" and tab.is_disabled("Undo")
  tab.back()
  expect title(tab) == "Storm 1"

  later = open_tab("/")
  expect title(later) == "Storm 2" and later.texts(css(".waiting")) == ["11"]
}

test "the inbox shows the best win, even one that came while the player was away" {
  tab = open_storm(1)
  for label in ["Remove Gary from kitchen", "Restart"] { press(tab, label) }
  for label in ["Remove Ana from kitchen", "Remove Gary from kitchen"] { press(tab, label) }
  expect tab.attribute(css(".stamp .mugs"), "aria-label") == "2 of 3 mugs"
  expect report(tab)[1] == "Peace at last, though it can be done in 1."

  tab.visit("/?storm=3")
  press(tab, "Write to kitchen")
  tab.click("Step away")
  if each(true, false) { tab.click("Skip ahead") } else { wait(10s) }
  tab.reload()
  tab.click("Inbox")
  expect tab.texts(css("dialog li small"))[..4]
    == ["best 1, par 1", "par 1", "best 1, par 1", "par 2"]
  expect tab.count(css("dialog img:not(.missing)")) == 6
}

test "choosing a storm while another runs starts it afresh" {
  tab = open_storm(12)
  tab.click("Step away")
  tab.click("Inbox")
  tab.click(css("a[href='?storm=2']"))
  wait(1m)
  expect title(tab) == "Storm 2" and tab.count(css("dialog")) == 0
  expect tab.texts(css("aside h3")) == ["Round 0: 1 reply"]
}

test "a bad address or a damaged save leads to the first storm" {
  tab = open_storm(5)
  tab.store(:local, "please-stop-replying.scores", "mug")
  tab.visit("/?storm={each("0", "-3", "mug", "999999999999")}")
  expect title(tab) == "Storm 1"
}

test "each result in the inbox is judged against its own storm's par" {
  tab = open_storm(1)
  tab.store(:local, "please-stop-replying.scores", `{"best":[[1,4],[9,4],[11,6],[12,4]]}`)
  tab.click("Inbox")
  expect tab.texts(css("dialog li small"))[8..]
    == ["best 4, par 3", "par 2", "best 6, par 3", "best 4, par 4"]
  mugs = List.filled_by(12, at => tab.count(css("dialog li:nth-child({at + 1}) img:not(.missing)")))
  expect mugs == [1, 0, 0, 0, 0, 0, 0, 0, 2, 0, 1, 3]
  expect tab.texts(css(".waiting")) == ["8"]
}

test "each random storm is a new one, and its address opens it for someone else" {
  tab = open_storm(1)
  var addresses = Set<Text>()
  for _ in 0..3 {
    tab.click("Inbox")
    press(tab, "A random storm")
    addresses.add(tab.address())
  }

  expect addresses.size == 3

  // Left where the dialog was, the pointer could be forecasting a move.
  tab.hover(css("h1"))
  friend = open_tab(tab.address(), browser: "friend")
  wait(1s)
  expect title(friend) == title(tab) and friend.texts(css(".person")) == tab.texts(css(".person"))
}
