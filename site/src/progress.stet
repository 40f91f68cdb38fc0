// Keeps the player's results in the browser.
import storage
import ./scores { Scores, Win }
import ./storm { StormId }
import ./story

live saved = storage.slot("please-stop-replying.scores", Scores<Int> {})

// These are saved apart, since a tab that's still on an older page would drop them from that save.
live saved_custom = storage.slot("please-stop-replying.custom-scores", Scores<Text> {})

// Such a win is saved, but showing it would give its ending away.
var held_back: Win<Int>? = none
var held_back_custom: Win<Text>? = none

// The numbers of the story's storms that haven't been won.
pub live unsolved =
  List.filled_by(story.storms.size, at => at + 1).filter(number => best(:numbered(number)) is none)

pub fn best(storm: StormId) -> Size? {
  match storm {
    :numbered(number) => @saved.value.best_without(@held_back, number)
    :custom(plan) => @saved_custom.value.best_without(@held_back_custom, plan.marks())
  }
}

// Saves a win at once, and holds it back in this tab until `show_win`.
pub fn record(storm: StormId, moves: Size) {
  match storm {
    :numbered(number) => @held_back = @saved.change(it => it.record(number, moves))
    :custom(plan) => @held_back_custom = @saved_custom.change(it => it.record(plan.marks(), moves))
  }
}

pub fn show_win() {
  @held_back = none
  @held_back_custom = none
}
