// How many moves or changes the player's presses make.
import random
import test_tabs { BrowserTab, wait }
import ./helpers { open_link, open_storm, report, shown_moves, spot }

with test_tabs

fn hold(tab: BrowserTab, key: Str, repeats: Int) {
  tab.key_down(key)
  for _ in 0..repeats { tab.key_repeat(key) }
  tab.key_up(key)
}

test "a held key makes one move, and a double click makes two" {
  tab = open_storm(12)
  tab.focus("Write to kitchen")
  hold(tab, "enter", 10)
  expect shown_moves(tab) == "1"
  hold(tab, "space", 10)
  expect shown_moves(tab) == "2"
  tab.click("Restart")
  tab.double_click("Write to kitchen")
  expect shown_moves(tab) == "2"
}

type Press = enter | space | mouse | finger

// Presses a move once, and holds on for each of `pauses` in turn, while a key repeats.
fn press_once(tab: BrowserTab, label: Str, how: Press, pauses: [Duration]) {
  match how {
    :enter | :space => {
      tab.focus(label)
      tab.key_down(how.name)
      for pause in pauses {
        wait(pause)
        tab.key_repeat(how.name)
      }

      tab.key_up(how.name)
    }
    :mouse => {
      tab.hover(label)
      tab.pointer_down()
      for pause in pauses { wait(pause) }
      tab.pointer_up()
    }
    // A finger's first tap only shows the forecast.
    :finger => for _ in 0..2 { tab.tap(label) }
  }
}

test "each press makes just one move, however long it's held and however soon the next comes" {
  set_time_limit(2m)
  how = each(Press.all)
  var rng = random.new(Int(how))
  tab = open_storm(12)

  // A list stays under the press, and scissors go from under it. None of these ends the storm.
  for made, label in [
    "Write to kitchen", "Write to kitchen", "Remove Ana from kitchen", "Write to social",
    "Remove Mei from sales", "Write to legal", "Write to legal",
  ] {
    pauses = List.filled_by(rng.below(6), _ => Duration.from_ms(rng.below(400)))
    press_once(tab, label, how, pauses)
    expect shown_moves(tab) == "{made + 1}"
  }
}

test "a key that's still down when the focus moves presses nothing else" {
  key = each("enter", "space")
  tab = open_storm(12)
  tab.focus("Write to kitchen")
  tab.key_down(key)
  tab.focus(each("Write to sales", "Remove Ana from kitchen"))
  tab.key_repeat(key)
  tab.key_up(key)
  expect shown_moves(tab) == "1"
}

test "a key that's held through a win doesn't go on to the next storm" {
  tab = open_storm(1)
  press_once(tab, "Write to kitchen", each(Press.enter, :space), [500ms, 500ms, 500ms])
  expect tab.is_focused("Next storm") and report(tab)[0] == "Total silence, in 1 move."
}

test "a held key changes a spot once" {
  tab = open_link("build=maxxxx-xxxxxx-xxxxxx-xxxxxx-xxxxxx")
  tab.click("Has just written")
  tab.focus(spot(1, 2))
  hold(tab, each("enter", "space"), 3)
  expect tab.address().starts_with("/?build=mAxxxx")
}
