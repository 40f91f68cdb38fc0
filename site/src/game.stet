// One attempt at a storm. The player makes a move each round for as long as they like, and may then
// step away, and leave the storm to end or to repeat itself.
import ./ending { can_end_in, dies_out, falls_silent_within, takes_just }
import ./office { Move, Office }
import ./solver

// An endless storm is back in the very state that it had after round `since`.
pub type Verdict = raging | silent | endless(since: Size)

pub type Game {
  // The office as it began, and then after each round.
  pub readonly offices: List<Office>,
  // The moves of the first rounds. In any rounds beyond these, the player was away.
  pub readonly moves: List<Move>,
}
  claim @offices.size > @moves.size
  claim every round, move in @moves {
    @offices[round].allows(move)
      and @offices[round].after_move(move) returns _
      and @offices[round + 1] == @offices[round].after_move(move).after_replies()
  }
  claim every round in @moves.size..@offices.size - 1 {
    @offices[round + 1] == @offices[round].after_replies()
  }

pub fn Game.new(take start: Office) -> Game {
  claim result.offices == [old start] and result.moves.is_empty()

  Game { offices: [start], moves: [] }
}

// The number of rounds played.
pub fn Game.round(self) -> Size { @offices.size - 1 }

pub fn Game.office(self) -> read Office {
  claim @offices.last() == result

  @offices[@round()]
}

pub fn Game.has_run_alone(self) -> Bool { @round() > @moves.size }

pub fn Game.can_play(self, move: Move) -> Bool {
  // A turn can't be skipped, so there has been a move in every round so far.
  claim result == (@round() == @moves.size and @verdict() == :raging and @office().allows(move))

  not @has_run_alone() and not @office().is_silent() and @office().allows(move)
}

// Plays a move and the replies that follow it, or returns false if the move can't be made.
pub fn Game.play(edit self, move: Move) -> Bool {
  claim result == old @can_play(move)
  claim if result {
    @moves == old @moves + [move] and @offices[..@round()] == old @offices
  }

  claim if not result { identical(self, old self) }

  if not @can_play(move) { return false }
  next = @office().after_move(move).after_replies()
  @offices.push(next)
  @moves.push(move)
  true
}

// Plays a round without the player, unless the storm's fate is already known.
pub fn Game.run_alone(edit self) {
  claim @moves == old @moves and @offices[..old @offices.size] == old @offices
  claim @round() == old @round() + (if old @verdict() == :raging { 1 } else { 0 })

  if @verdict() != :raging { return }
  next = @office().after_replies()
  @offices.push(next)
}

// Goes back to just after the first `move_count` moves.
pub fn Game.rewind(edit self, move_count: Size) {
  require move_count <= @moves.size
  claim @moves == (old @moves)[..move_count] and @offices == (old @offices)[..move_count + 1]

  @moves.truncate(move_count)
  @offices.truncate(move_count + 1)
}

// A state that came back because of the player's moves says nothing of what the storm would do
// alone, so only the rounds since the last move are searched for a repeat.
pub fn Game.verdict(self) -> Verdict {
  claim (result == :silent) == @office().is_silent()
  claim if result is :endless(since) {
    @moves.size <= since < @round() and @offices[since] == @office()
  }

  claim if result == :raging {
    every round in @moves.size..@round() { @offices[round] != @office() }
  }

  if @office().is_silent() { return :silent }
  for round in @moves.size..@round() {
    if @offices[round] == @office() { return :endless(round) }
  }

  :raging
}

// The moves are over and they've ended the storm, even if its last rounds are still to be played.
pub fn Game.is_won(self) -> Bool {
  claim result == (@office().is_silent() or @has_run_alone() and dies_out(@office()))

  @office().is_silent() or @has_run_alone() and solver.shortest(@office(), 0) is not none
}

// Nobody is told to give up on a storm that would have ended if they had waited.
pub proof fn endless_means_forever(game: Game, rounds: Size) {
  claim if game.verdict() is :endless(_) { not falls_silent_within(game.office(), rounds) }

  if game.verdict() is :endless(since) { loop_goes_on(game, since, since, rounds) }
}

proof fn loop_goes_on(game: Game, since: Size, at: Size, rounds: Size) {
  require game.moves.size <= since <= at < game.round()
  require game.offices[since] == game.office() and not game.office().is_silent()
  claim not falls_silent_within(game.offices[at], rounds)

  was_never_silent(game, at)
  if rounds > 0 {
    loop_goes_on(game, since, if at + 1 == game.round() { since } else { at + 1 }, rounds - 1)
  }
}

proof fn was_never_silent(game: Game, at: Size) {
  require game.moves.size <= at <= game.round() and not game.office().is_silent()
  claim not game.offices[at].is_silent()
  decreases game.round() - at

  if at < game.round() {
    was_never_silent(game, at + 1)

    // Had this round been silent, the next would have been too.
    if game.offices[at].is_silent() { office.silence_lasts(game.offices[at]) }
  }
}

// Nobody who's told that it can't be done in fewer could have done it in fewer.
pub proof fn par_is_never_beaten(game: Game, par: Size) {
  require takes_just(game.offices[0], par)
  claim if game.verdict() == :silent { game.moves.size >= par }

  if game.verdict() == :silent { rest_of_win(game, 0) }
}

proof fn rest_of_win(game: Game, at: Size) {
  require at <= game.moves.size and game.office().is_silent()
  claim can_end_in(game.offices[at], game.moves.size - at, true)
  decreases game.moves.size - at

  if at < game.moves.size { rest_of_win(game, at + 1) } else { rest_of_silence(game, at) }
}

proof fn rest_of_silence(game: Game, at: Size) {
  require game.moves.size <= at <= game.round() and game.office().is_silent()
  claim falls_silent_within(game.offices[at], game.round() - at)
  decreases game.round() - at

  if at < game.round() { rest_of_silence(game, at + 1) }
}
