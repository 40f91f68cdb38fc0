// Keeps the player's results in the browser.
import storage
import ./scores { Scores }
import ./story

live saved = storage.slot("please-stop-replying.scores", Scores {})

// The numbers of the story's storms that haven't been won.
pub live unsolved = story.storms.map(it => it.number).filter(number => best(number) is none)

pub fn best(storm: Int) -> Size? { @saved.value.best.get(storm) }

pub fn record(storm: Int, moves: Size) { @saved.change(it => it.record(storm, moves)) }
