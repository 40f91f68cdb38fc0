// Keeps the player's results in the browser.
import storage
import ./scores { Scores, Win }
import ./story

live saved = storage.slot("please-stop-replying.scores", Scores {})

// This win is saved, but showing it would give its ending away.
var held_back: Win? = none

// The numbers of the story's storms that haven't been won.
pub live unsolved = story.storms.map(it => it.number).filter(number => best(number) is none)

pub fn best(storm: Int) -> Size? { @saved.value.best_without(@held_back, storm) }

// Saves a win at once, and holds it back in this tab until `show_win`.
pub fn record(storm: Int, moves: Size) { @held_back = @saved.change(it => it.record(storm, moves)) }

pub fn show_win() { @held_back = none }
