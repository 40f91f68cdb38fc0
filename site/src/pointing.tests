// What the player gets by pointing at the office.
import test_tabs { BrowserTab, css, role, wait }
import ./helpers { open_storm, report }

with test_tabs

fn moves(tab: BrowserTab) -> Text { tab.texts(css("aside dd"))[0] }

fn person(name: Str) -> Text { css(".board .person[aria-label^='{name} ']") }

fn tips(tab: BrowserTab) -> List<Text> { tab.texts(role(:tooltip)) }

fn middle_of(tab: BrowserTab, target: Str) -> (F64, F64) {
  box = tab.bounding_box(target)
  (box.x + box.width / 2.0, box.y + box.height / 2.0)
}

// Moves the pointer in small steps, over whatever is on the way.
fn glide(tab: BrowserTab, from: Str, to: Str) {
  (start, end) = (middle_of(tab, from), middle_of(tab, to))
  for step in 1..=12 {
    part = F64(step) / 12.0
    tab.point_at(
      css("html"),
      start.0 + (end.0 - start.0) * part,
      start.1 + (end.1 - start.1) * part,
    )
    wait(20ms)
  }
}

test "going from a person down their wire gives the forecast, and one click makes the move" {
  set_time_limit(2m)
  (number, name, list, told) = each(
    (1, "Ana", "kitchen", "Ana answers exactly one message, and has 1 unread. Is about to reply."),
    (2, "Pam", "sales", "Pam answers anything, and has 1 unread. Is about to reply."),
  )
  tab = open_storm(number)
  tab.hover(person(name))
  wait(1s)
  expect tips(tab) == [told]
  glide(tab, person(name), "Remove {name} from {list}")
  expect report(tab)[0] == "Remove {name} from {list}?" and tips(tab) == []
  tab.pointer_down()
  tab.pointer_up()
  expect moves(tab) == "1" and tab.is_visible("You removed {name} from {list}.")
}
