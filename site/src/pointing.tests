// What the player gets by pointing at the office.
import test_tabs { BrowserTab, css, open_tab, role, wait }
import ./helpers {
  cake, click_and_wait, name_field, names, open_link, open_storm, report, shown_moves,
}

with test_tabs

fn person(name: Str) -> Text { css(".board .person[aria-label^='{name} ']") }

fn tips(tab: BrowserTab) -> List<Text> { tab.texts(role(:tooltip)) }

fn middle_of(tab: BrowserTab, target: Str) -> (F64, F64) {
  box = tab.bounding_box(target)
  (box.x + box.width / 2.0, box.y + box.height / 2.0)
}

// Unlike `hover`, this doesn't scroll or wait to get past whatever is in the way.
fn point_at(tab: BrowserTab, x: F64, y: F64) {
  page = tab.bounding_box(css("html"))
  tab.point_at(css("html"), x - page.x, y - page.y)
}

fn glide(tab: BrowserTab, from: Str, to: Str) {
  (start, end) = (middle_of(tab, from), middle_of(tab, to))
  for step in 1..=12 {
    part = F64(step) / 12.0
    point_at(tab, start.0 + (end.0 - start.0) * part, start.1 + (end.1 - start.1) * part)
    wait(20ms)
  }
}

test "going from a person down their wire gives the forecast, and one click makes the move" {
  set_time_limit(2m)
  (number, name, list, told) = each(
    (1, "Ana", "kitchen", "Ana answers exactly one message, and has 1 unread. Is about to reply."),
    (2, "Pam", "sales", "Pam answers anything, and has 1 unread. Is about to reply."),
  )
  tab = open_storm(number)
  tab.hover(person(name))
  wait(1s)
  expect tips(tab) == [told]
  glide(tab, person(name), "Remove {name} from {list}")
  expect report(tab)[0] == "Remove {name} from {list}?" and tips(tab) == []
  tab.pointer_down()
  tab.pointer_up()
  expect shown_moves(tab) == "1" and tab.is_visible("You removed {name} from {list}.")
}

// Calls up something that floats above the office, and goes from there to each move that it lies
// over. Returns how many there were.
fn try_moves_under(tab: BrowserTab, call_up: fn()) -> Int {
  call_up()
  floater = tab.bounding_box(css(".floating-panel, .toast"))
  bar = tab.bounding_box(css(".controls"))
  var tried = 0
  for label in move_labels(tab) {
    (x, y) = middle_of(tab, label)
    if y < 0.0 or y >= bar.y or not floater.overlaps(tab.bounding_box(label)) { continue }
    point_at(tab, x, y)
    expect report(tab)[0] == "{label}?" and tips(tab) == []
    tab.pointer_down()
    tab.pointer_up()
    expect shown_moves(tab) == "1"
    tab.hover(css(".report"))
    tab.press("r")
    call_up()
    tried += 1
  }

  tried
}

fn move_labels(tab: BrowserTab) -> List<Text> {
  tab.texts(css(".hub")).flat_map(list => {
    (["Write to {list}"] + names(tab).map(name => "Remove {name} from {list}")).filter(
      label => tab.count(label) == 1
    )
  })
}

test "a move that's under anyone's tooltip comes into view, is forecast, and takes one click" {
  set_time_limit(3m)
  (number, width, height) = each((4, 1280, 800), (2, 800, 600))
  tab = open_storm(number)
  tab.resize(width, height)
  var tried = 0
  for name in names(tab) {
    tried += try_moves_under(tab, () => {
      tab.hover(person(name))
      wait(1s)
    })
  }

  expect tried > 0
}

test "so does a move that's under Step away's tooltip, which stays while that has the focus" {
  set_time_limit(2m)
  tab = open_link("office=Amaxxx-xxxxxx-xxxAma-xxxxxx-xxxxxx")

  // The tooltip reaches the office only from a bar of one row, in a low window.
  tab.resize(1280, 500)
  tried = try_moves_under(tab, () => {
    tab.focus("Hint")
    tab.press("tab")
    wait(1s)
  })

  expect tried > 0
}

test "so does a move that's under the toast for a copied link" {
  set_time_limit(2m)
  tab = open_link("office={cake}")
  tab.resize(800, 600)
  tried = try_moves_under(tab, () => {
    wait(5s)
    tab.click("Copy link")
    wait(1s)
  })

  expect tried > 0
}

test "a tooltip that opens while mail is flying has the new count once it lands" {
  told = "Ben answers exactly one message, and has 3 unread. Has too many to answer."
  tab = open_storm(4)
  tab.click("Write to kitchen")
  wait(250ms)
  tab.hover(person("Ben"))
  wait(5s)
  expect tips(tab) == [told]
  for target in [css("h1"), person("Ben")] { tab.hover(target) }
  wait(1s)
  expect tips(tab) == [told]
}

test "so does one that opens with the storm" {
  tab = open_tab("/?storm=1")
  tab.hover(person("Ana"))
  wait(5s)
  expect tips(tab) == ["Ana answers exactly one message, and has 1 unread. Is about to reply."]
}

// What a tooltip should say, going only by how the person is drawn.
fn as_drawn(tab: BrowserTab, desk: Str) -> Text {
  count = tab.texts(css("{desk} .unread")).first() else "0"
  habit = if tab.texts(css("{desk} .habit")) == ["any"] {
    "anything"
  } else {
    "exactly one message"
  }

  outlook = if tab.count(css("{desk} .bubble")) == 1 {
    "Is about to reply."
  } else if tab.count(css("{desk} .snore")) == 1 {
    "Has just written, and is resting."
  } else if count == "0" {
    "Has nothing to answer."
  } else {
    "Has too many to answer."
  }

  "{tab.texts(css("{desk} .name"))[0]} answers {habit}, and has {count} unread. {outlook}"
}

// The ways in which a person can change under a pointer that keeps still.
type Upset = rounds_run | win_calms_down | forecast_shows | back_renames

test "a tooltip agrees with the board at every moment, however its person changes" {
  set_time_limit(3m)
  upset = each(Upset.all)
  link = "office={cake}"
  tab = open_link(if upset == :rounds_run { "storm=4" } else { "{link}&names=Al-Bo-Cy" })
  match upset {
    :rounds_run => tab.click("Step away")
    :win_calms_down => tab.click("Write to kitchen")
    :forecast_shows => {}
    :back_renames => {
      click_and_wait(tab, "Edit a copy")
      tab.type(name_field(2, 1), "Di")
      click_and_wait(tab, "Play")

      // The pointer has been left on Step away, which has a tooltip of its own.
      tab.hover(css("h1"))
      wait(1s)
    }
  }

  desk = ".board .person:nth-child(3 of .person)"
  tab.hover(css(desk))
  var told = Set<Text>()
  for step in 0..40 {
    if step == 10 and upset == :forecast_shows { tab.focus("Write to kitchen") }
    if step == 10 and upset == :back_renames {
      for _ in 0..2 { tab.back() }
    }

    for tip in tips(tab) {
      expect tip == as_drawn(tab, desk)
      told.add(tip)
    }

    wait(100ms)
  }

  expect told.size > 1
}

test "a person's tooltip waits for the pointer to rest, and goes when it leaves or at Escape" {
  tab = open_storm(1)
  tab.hover(person("Ana"))
  wait(200ms)
  expect tips(tab) == []
  wait(200ms)
  expect tips(tab).size == 1
  if each(true, false) { tab.hover(css("h1")) } else { tab.press("escape") }
  wait(1s)
  expect tips(tab) == []
}

test "a tooltip goes if the badge that the pointer was on goes from under it" {
  tab = open_storm(1)
  badge = tab.bounding_box(css(".person[aria-label^='Ana '] .unread"))
  point_at(tab, badge.x + badge.width * 0.9, badge.y + badge.height * 0.4)
  wait(400ms)
  expect tips(tab).size == 1
  tab.fire_event("Write to kitchen", "click")
  wait(2s)
  tab.hover(css("h1"))
  expect tab.count(css(".unread")) == 0 and tips(tab) == []
}

test "each example in How to play has a tooltip" {
  tab = open_storm(1)
  tab.click("How to play")
  for at, told in [
    "Pam answers anything, and has 3 unread. Is about to reply.",
    "Ben answers exactly one message, and has 2 unread. Has too many to answer.",
    "Mei answers exactly one message, and has 0 unread. Has just written, and is resting.",
  ] {
    tab.hover(css("dialog figure:nth-child({at + 1}) .person"))
    wait(1s)
    expect tips(tab) == [told]
  }
}
