// Keeps the player's results in the browser.
import storage
import ./scores { Scores, Win }
import ./storm { StormId }
import ./story

live saved = storage.slot("please-stop-replying.scores", Scores<Int> {})

// These are saved apart, since a tab that's still on an older page would drop them from that save.
live saved_custom = storage.slot("please-stop-replying.custom-scores", Scores<Text> {})

type HeldBack = nothing | numbered(Win<Int>) | custom(Win<Text>)

// Such a win is saved, but showing it would give its ending away. There's never a second, since
// leaving an ending shows its win.
var held_back = HeldBack.nothing

// The numbers of the story's storms that haven't been won.
pub live unsolved =
  List.filled_by(story.storms.size, at => at + 1).filter(number => best(:numbered(number)) is none)

pub fn best(storm: StormId) -> Size? {
  match storm {
    :numbered(number) => {
      win: Win<Int>? = if @held_back is :numbered(held) { held } else { none }
      @saved.value.best_without(win, number)
    }
    :custom(plan) => {
      win: Win<Text>? = if @held_back is :custom(held) { held } else { none }
      @saved_custom.value.best_without(win, plan.marks())
    }
  }
}

// Saves a win at once, and holds it back in this tab until `show_win`.
pub fn record(storm: StormId, moves: Size) {
  @held_back = match storm {
    :numbered(number) => :numbered(@saved.change(it => it.record(number, moves)))
    :custom(plan) => :custom(@saved_custom.change(it => it.record(plan.marks(), moves)))
  }
}

pub fn show_win() { @held_back = :nothing }
