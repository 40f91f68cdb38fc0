// The storm that's being played.
import ./game { Game }
import ./story

pub var storm = story.storms[0]
pub var game = Game(story.storms[0].floor.start())

pub live shown = @game.office()
