// A win is saved at once, but its tab doesn't show it until it's announced or left.
import sim { always }
import test_tabs { BrowserTab, css, open_blank_tab, wait }
import ./helpers {
  Exit, click_and_wait, custom_save_key, inbox_count, inbox_row, leave, open_link, open_storm,
  report, save_key, shown_best, slow_to_die,
}

with test_tabs

test "the Inbox doesn't give the ending away" {
  tab = open_storm(8)
  for label in ["Write to sales", "Step away"] { click_and_wait(tab, label) }
  expect inbox_count(tab) == ["12"]
    and inbox_row(tab, 8) == (["par 1"], 0)
    and shown_best(tab) is none
  tab.click("Skip ahead")
  expect report(tab)[0] == "Total silence, in 1 move."
  expect inbox_count(tab) == ["11"]
    and inbox_row(tab, 8) == (["best 1, par 1"], 3)
    and shown_best(tab) == "1"
}

test "a reload or Undo shows the win that was still dying down" {
  tab = open_storm(8)
  for label in ["Write to sales", "Step away"] { tab.click(label) }
  wait(2s)
  if each(true, false) { tab.reload() } else { tab.click("Undo") }
  expect inbox_count(tab) == ["11"] and shown_best(tab) == "1"
}

data Results { best: Text?, words: List<Text>, mugs: Int, unsolved: Int }

// All that the page says about results, including in the Inbox, which has to be open.
fn results(tab: BrowserTab) -> Results {
  Results {
    best: shown_best(tab),
    words: tab.texts(css(".waiting, dialog")),
    mugs: tab.count(css("dialog img:not(.missing)")),
    unsolved: tab.count(css("dialog .unsolved")),
  }
}

// What a fresh visit to a storm shows, in another browser that has this save.
fn results_of(save: Text?, number: Int) -> Results {
  tab = open_blank_tab(browser: "other")
  tab.store(:local, save_key, save)
  tab.visit("/?storm={number}")
  tab.click("Inbox")
  shown = results(tab)
  tab.close()
  shown
}

// A storm, the presses that win it, and how many of those are moves. The first is won as its move
// lands, and the others die down in 3 and 9 rounds.
const wins: List<(Int, List<Text>, Int)> = [
  (1, ["Remove Ana from kitchen", "Remove Gary from kitchen"], 2),
  (3, ["Write to kitchen", "Step away"], 1),
  (10, ["Write to legal", "Remove Raj from payroll", "Step away"], 2),
]

fn save_with(number: Int, best: Int) -> Text { `{"best":[[2,4],` + "[{number},{best}]]}" }

test "at every moment, the results are the old ones until silence is announced, and then the new" {
  set_time_limit(3m)
  (number, labels, moves) = each(wins)
  earlier: Int? = each(none, 1, 5)
  old_save: Text? = earlier.map(best => save_with(number, best)) else `{"best":[[2,4]]}`
  new_save = save_with(number, min(moves, earlier else moves))
  (before, after) = (results_of(old_save, number), results_of(new_save, number))

  tab = open_storm(number)
  tab.store(:local, save_key, old_save)
  for label in labels + ["Inbox"] { tab.click(label) }
  expect tab.stored(:local, save_key) == new_save and tab.count(css(".won")) == 0
  always(
    () => results(tab) == if tab.count(css(".won")) == 0 { before } else { after },
    () => wait(10s),
  )
  expect tab.count(css(".won")) == 1
}

test "leaving an ending shows its win, however it's left" {
  set_time_limit(3m)
  (number, labels, moves) = each(wins)
  tab = open_storm(number)
  tab.store(:local, save_key, save_with(number, 5))
  for label in labels { tab.click(label) }
  exit = each(Exit.reload, :last_storm, :undo, :restart)
  leave(tab, exit)
  tab.click("Inbox")
  now_open = if exit == :last_storm { 12 } else { number }
  expect results(tab) == results_of(save_with(number, moves), now_open)
}

test "choosing the same storm in the Inbox doesn't leave its ending" {
  tab = open_storm(8)
  for target in ["Write to sales", "Step away", "Inbox", css("a[href='?storm=8']")] {
    tab.click(target)
  }

  expect report(tab)[0] == "You're away from your desk." and inbox_count(tab) == ["12"]
}

test "a tab holds back only its own win, while others win at the same time" {
  (slow, quick, other) = (open_storm(8), open_storm(8), open_storm(1))
  for label in ["Write to sales", "Write to sales", "Step away"] { slow.click(label) }
  other.click("Write to kitchen")
  wait(1s)
  expect inbox_count(slow) == ["11"] and inbox_row(slow, 8) == (["par 1"], 0)
  expect inbox_count(other) == ["10"] and inbox_row(other, 8) == (["best 2, par 1"], 2)

  for label in ["Write to sales", "Step away"] { quick.click(label) }
  expect inbox_row(quick, 8) == (["best 2, par 1"], 2)
  quick.click("Skip ahead")
  expect report(slow)[0] == "You're away from your desk."
    and inbox_row(slow, 8) == (["best 1, par 1"], 3)
}

test "a custom win is saved at once, and held back until it's announced or left" {
  set_time_limit(2m)
  tab = open_link("office={slow_to_die}")
  for label in ["Write to sales", "Step away"] { tab.click(label) }
  expect tab.stored(:local, custom_save_key) is not none and shown_best(tab) is none
  if each(true, false) {
    always(() => (shown_best(tab) == "1") == (tab.count(css(".won")) == 1), () => wait(20s))
  } else {
    tab.click("Undo")
  }

  expect shown_best(tab) == "1"
}

test "leaving an ending for the editor shows its win" {
  tab = open_storm(8)
  for label in ["Write to sales", "Step away"] { tab.click(label) }
  expect inbox_count(tab) == ["12"]
  tab.click("Edit a copy")
  expect inbox_count(tab) == ["11"]
}
