// The Inbox's rows, and its buttons for today's storm and a random one.
import clock { FakeClock }
import test_tabs { BrowserTab, becomes_true, css, open_blank_tab, open_tab, wait }
import ./helpers {
  click_and_wait, inbox_count, open_storm, report, save_key, shown_best, shown_title,
}

with test_tabs

test "a win leads on to the next storm, where a later visit begins" {
  tab = open_storm(1)
  click_and_wait(tab, "Write to kitchen")
  expect report(tab)[1] == "That's par. It can't be done in fewer."
  click_and_wait(tab, "Next storm")
  expect shown_title(tab) == "Storm 2" and tab.is_disabled("Undo")
  tab.back()
  expect shown_title(tab) == "Storm 1"

  later = open_tab("/")
  expect shown_title(later) == "Storm 2" and inbox_count(later) == ["11"]
}

test "the inbox shows the best win, even one that came while the player was away" {
  tab = open_storm(1)
  for label in ["Remove Gary from kitchen", "Restart"] { click_and_wait(tab, label) }
  for label in ["Remove Ana from kitchen", "Remove Gary from kitchen"] {
    click_and_wait(tab, label)
  }

  expect tab.attribute(css(".stamp .mugs"), "aria-label") == "2 of 3 mugs"
  expect report(tab)[1] == "Peace at last, though it can be done in 1."

  tab.visit("/?storm=3")
  click_and_wait(tab, "Write to kitchen")
  tab.click("Step away")
  if each(true, false) { tab.click("Skip ahead") } else { wait(10s) }
  tab.reload()
  tab.click("Inbox")
  expect tab.texts(css("dialog li small"))[..4]
    == ["best 1, par 1", "par 1", "best 1, par 1", "par 2"]
  expect tab.count(css("dialog img:not(.missing)")) == 6
}

test "choosing a storm while another runs starts it afresh" {
  tab = open_storm(12)
  tab.click("Step away")
  tab.click("Inbox")
  tab.click(css("a[href='?storm=2']"))
  wait(1m)
  expect shown_title(tab) == "Storm 2" and tab.count(css("dialog")) == 0
  expect tab.texts(css("aside h3")) == ["Round 0: 1 reply"]
}

test "each result in the inbox is judged against its own storm's par" {
  tab = open_storm(1)
  tab.store(:local, save_key, `{"best":[[1,4],[9,4],[11,6],[12,4]]}`)
  tab.click("Inbox")
  expect tab.texts(css("dialog li small"))[8..]
    == ["best 4, par 3", "par 2", "best 6, par 3", "best 4, par 4"]
  mugs = List.filled_by(12, at => tab.count(css("dialog li:nth-child({at + 1}) img:not(.missing)")))
  expect mugs == [1, 0, 0, 0, 0, 0, 0, 0, 2, 0, 1, 3]
  expect inbox_count(tab) == ["8"]
}

test "each random storm is a new one, and its address opens it for someone else" {
  tab = open_storm(1)
  var addresses = Set<Text>()
  for _ in 0..3 {
    tab.click("Inbox")
    click_and_wait(tab, "A random storm")
    addresses.add(tab.address())
  }

  expect addresses.size == 3

  // Left where the dialog was, the pointer could be forecasting a move.
  tab.hover(css("h1"))
  friend = open_tab(tab.address(), browser: "friend")
  wait(1s)
  expect shown_title(friend) == shown_title(tab)
    and friend.texts(css(".person")) == tab.texts(css(".person"))
}

// What the open Inbox says with the button for today's storm, and how many mugs it has there.
fn todays_result(tab: BrowserTab) -> (List<Text>, Int) {
  (tab.texts(css(".today small")), tab.count(css(".today img:not(.missing)")))
}

fn look_at_today(tab: BrowserTab) -> (List<Text>, Int) {
  tab.click("Inbox")
  shown = todays_result(tab)
  tab.click("Close")
  shown
}

const noon_on_9_january_2027 = 1_799_496_000_000

test "today's storm shows its result once it's won, and only on its own day"
    with Clock = FakeClock { ms: noon_on_9_january_2027 } {
  tab = open_storm(1)
  tab.click("Inbox")
  expect tab.texts(css(".today")) == ["Today's storm"] and tab.count(css(".today .mugs")) == 0
  click_and_wait(tab, "Today's storm")
  expect shown_title(tab) == "Storm 20270109"
  for label in ["Write to design", "Write to sales", "Remove Pam from sales"] {
    click_and_wait(tab, label)
  }

  expect report(tab)[0] == "Total silence, in 3 moves." and shown_best(tab) == "3"
  expect look_at_today(tab) == (["best 3, par 2"], 2) and inbox_count(tab) == ["12"]

  for label in ["Restart", "Write to design", "Remove Pam from sales"] {
    click_and_wait(tab, label)
  }

  for label in ["Step away", "Inbox"] { tab.click(label) }
  expect becomes_true(10s, () => shown_best(tab) != "3" or todays_result(tab).1 != 2)
  expect report(tab)[0] == "Total silence, in 2 moves." and shown_best(tab) == "2"
  expect todays_result(tab) == (["best 2, par 2"], 3)

  tab.close()
  wait(24h)
  later = open_storm(20270109)
  expect look_at_today(later) == ([], 0) and shown_best(later) == "2"
}

test "today's result follows the device's date, even while the Inbox is open" {
  set_time_limit(2m)

  // The test's clock starts at 23:00 on 28 February there, when it's 1 March in UTC.
  tab = open_blank_tab()
  tab.set_time_zone("Pacific/Honolulu")
  tab.store(:local, save_key, `{"best":[[20270228,9],[20270301,2]]}`)
  tab.visit("/")
  tab.click("Inbox")
  expect todays_result(tab) == (["best 9, par 2"], 1)
  wait(1h)
  expect todays_result(tab) == (["best 2, par 2"], 3)
  tab.click("Today's storm")
  expect shown_title(tab) == "Storm 20270301" and shown_best(tab) == "2"
}

test "the inbox opens today's storm, and a random one" {
  tab = open_storm(1)
  tab.click("Inbox")
  click_and_wait(tab, each("Today's storm", "A random storm"))
  expect tab.count(css("dialog")) == 0 and tab.has_text(css(".advice"), "You're on overtime.")
}

test "today is the player's own day, wherever they are" {
  // The test's clock starts at 09:00 UTC on 1 March 2027.
  (zone, number) = each(("Pacific/Honolulu", 20270228), ("UTC", 20270301), ("Asia/Tokyo", 20270301))
  tab = open_blank_tab()
  tab.set_time_zone(zone)
  tab.visit("/")
  tab.click("Inbox")
  tab.click("Today's storm")
  expect tab.address() == "/?storm={number}" and shown_title(tab) == "Storm {number}"
}
