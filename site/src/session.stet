// The storm that's being played, and all that the player can do to it.
import router
import ./draft { Draft }
import ./forecast { Forecast }
import ./game { Game, Verdict }
import ./hint { Hint }
import ./link
import ./office { Move }
import ./overtime
import ./par { Finding }
import ./progress
import ./round
import ./route
import ./sound
import ./storm { Storm }
import ./story

// A round is played at once, and then acted out in beats. So an interruption can't lose any of it.
pub type Beat = moving | replying | settled

const move_time = 380ms

pub var storm = story.storms[0]
pub var game = Game(story.storms[0].floor.start())

// The last storm stays above while the page shows something else, but it can't be played.
pub var is_open = false

// While the player is away, the rounds play themselves.
pub var is_away = false
pub var beat = Beat.settled
var has_calmed_down = false

// The move that the player is pointing at.
pub var aim: Move? = none
pub var suggestion: Hint? = none
var last_hint: hint.Remembered? = none

live verdict = @game.verdict()
pub live can_move = @is_open and @verdict == :raging and not @is_away
pub live can_undo = @is_away or not @game.moves.is_empty()
pub live rounds = round.all(@storm.floor, @game)
pub live reply_counts = @rounds.map(played => played.writers().size)
pub live latest = @rounds[@game.round()]

// A storm that goes on for long without the player is acted out faster.
pub live is_hurried = @game.round() > @game.moves.size + 5
live reply_time = if @is_hurried { 300ms } else { 600ms }

// The verdict isn't announced until the mail that led to it has landed.
pub live announced: Verdict = if @beat == :settled { @verdict } else { :raging }

// The game is always the one that the storm's id, names and par belong to.
tested claim @game.offices[0] == @storm.floor.start()
tested claim @is_away == @game.has_run_alone()

// A link's storm has the link's office and names, and the par that was found for it.
tested claim if @is_open and route.destination is :office(draft) {
  @storm.id == :custom(draft.plan)
    and @storm.floor == draft.plan.floor()
    and @storm.names == draft.names
    and route.finding == Finding.par(@storm.par)
}

// The page never announces what isn't so, even for a moment.
tested claim if @announced is :endless(since) {
  since < @game.round() and @game.offices[since] == @game.office()
}

tested claim if @announced == :silent { @game.office().is_silent() }

pub live preview: Forecast? = if @aim is some(move) and @beat == :settled and can_play(move) {
  Forecast(@game.office(), move)
} else {
  none
}

pub live shown = match @beat {
  :moving => @latest.deciding
  :replying => @latest.in_flight()
  // A quiet round empties every inbox, and wakes everyone up.
  :settled if @has_calmed_down => @game.office().after_replies()
  :settled => @preview?.deciding else @game.office()
}

task follow_address {
  restart on route.destination, route.finding

  match route.destination {
    :numbered(requested) => open_numbered(requested)
    :office(draft) => open_custom(draft)
    :build(_) | :damaged => close()
  }
}

// An address that names no storm leads to the first one that hasn't been won.
fn open_numbered(requested: Int?) {
  if requested is some(number) and overtime.find(number) is some(found) {
    open(found)
  } else {
    router.replace("?storm={progress.unsolved.first() else 1}")
  }
}

// Nothing is played until the par is known, and an office that has none goes to the editor.
fn open_custom(draft: Draft) {
  if route.finding is some(:par(moves)) {
    open(draft.storm(moves))
  } else {
    close()
    if route.finding is not none { router.replace(link.build_address(draft)) }
  }
}

fn open(take chosen: Storm) {
  @game = Game(chosen.floor.start())
  @storm = chosen
  @is_open = true
  rewind(0)
  act_out_round()
}

fn close() {
  @is_open = false
  rewind(0)
}

// A win is saved as soon as the moves are over, since the player may not stay to watch it.
fn save_any_win() {
  if @game.is_won() { progress.record(@storm.id, @game.moves.size) }
}

// It's shown once it has been announced, or once `rewind` has left its ending.
task show_announced_win {
  run while @announced == :silent

  progress.show_win()
}

pub fn can_play(move: Move) -> Bool { @can_move and @game.can_play(move) }

pub fn aim_at(move: Move) { @aim = move }

pub fn stop_aiming_at(move: Move) {
  if @aim == move { @aim = none }
}

pub fn ask_for_hint() {
  if not @can_move { return }
  settle()
  @aim = none
  @suggestion = hint.recall_or_find(edit @last_hint, @game, @storm.par)
}

fn clear_aim_and_hint() {
  @aim = none
  @suggestion = none
}

pub fn play(move: Move) {
  clear_aim_and_hint()
  if not (@can_move and @game.play(move)) { return }
  save_any_win()
  act_out_round()
}

action act_out_round() {
  restart if running

  if @latest.move is not none {
    @beat = :moving
    await sleep(move_time)
  }

  if not @latest.writers().is_empty() {
    @beat = :replying
    await sleep(@reply_time)
    sound.ping(@latest.writers())
  }

  @beat = :settled
}

// The last counts stay up for a moment after a win, to show why nobody replied.
task calm_down {
  restart on @announced

  @has_calmed_down = false
  if @announced != :silent { return }
  await sleep(1200ms)
  @has_calmed_down = true
}

fn settle() {
  act_out_round.stop()
  @beat = :settled
}

pub fn step_away() {
  if not @can_move { return }
  @is_away = true
  clear_aim_and_hint()
  @game.run_alone()
  save_any_win()
  act_out_round()
}

task run_while_away {
  run while @is_away and @verdict == :raging

  loop {
    await sleep(@reply_time * 3 / 2)
    @game.run_alone()
    act_out_round()
  }
}

pub fn skip_ahead() {
  while @is_away and @verdict == :raging { @game.run_alone() }
  settle()
}

// Takes back stepping away, or else the last move.
pub fn undo() {
  if not @can_undo { return }
  rewind(if @is_away { @game.moves.size } else { @game.moves.size - 1 })
}

pub fn rewind(move_count: Size) {
  @is_away = false
  clear_aim_and_hint()
  @game.rewind(move_count)
  progress.show_win()
  settle()
}
