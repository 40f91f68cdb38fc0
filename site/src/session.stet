// The storm that's being played, and all that the player can do to it.
import ./game { Game }
import ./office { Move }
import ./story

pub var storm = story.storms[0]
pub var game = Game(story.storms[0].floor.start())

// While the player is away, the rounds play themselves.
pub var is_away = false

pub live verdict = @game.verdict()
pub live can_move = @verdict == :raging and not @is_away
pub live can_undo = @is_away or not @game.moves.is_empty()
pub live shown = @game.office()

pub fn can_play(move: Move) -> Bool { @can_move and @game.can_play(move) }

pub fn play(move: Move) {
  if @can_move { _ = @game.play(move) }
}

pub fn step_away() {
  if not @can_move { return }
  @is_away = true
  @game.run_alone()
}

task run_while_away {
  run while @is_away and @verdict == :raging

  loop {
    await sleep(900ms)
    @game.run_alone()
  }
}

pub fn skip_ahead() {
  while @is_away and @game.verdict() == :raging { @game.run_alone() }
}

// Takes back stepping away, or else the last move.
pub fn undo() {
  if not @can_undo { return }
  rewind(if @is_away { @game.moves.size } else { @game.moves.size - 1 })
}

pub fn rewind(move_count: Size) {
  @is_away = false
  @game.rewind(move_count)
}
