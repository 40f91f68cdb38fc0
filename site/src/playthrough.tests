// Plays the largest offices on the page, and reads all that it shows back against the plain model.
import random
import test_tabs { BrowserTab, becomes_true, css, wait }
import ./draft { Draft }
import ./floor { Spot }
import ./game { Game }
import ./helpers { fullest, open_link, open_storm, plan_of, report }
import ./model { Model, Staff, Worker }
import ./office { Move }
import ./overtime
import ./solver
import ./storm { Storm, list_names }

with test_tabs

// A storm that's open in a tab.
data Sitting { tab: BrowserTab, puzzle: Storm, model: Model, given: List<Text> = [] }

fn Sitting.new(number: Int) -> Sitting {
  puzzle = overtime.find(number) else panic("no such storm")
  Sitting { tab: open_storm(number), model: Model(puzzle), puzzle }
}

// Only the page is told the names.
fn Sitting.in_fullest_office(names: Str) -> Sitting {
  puzzle = Draft { plan: plan_of(fullest) }.storm(4)
  tab = open_link(
    if names.is_empty() { "office={fullest}" } else { "office={fullest}&names={names}" }
  )
  Sitting { tab, model: Model(puzzle), puzzle, given: names.split_text("-").map(it => Text(it)) }
}

fn Sitting.name_of(self, person: Size) -> Text {
  if @given.get(person) is some(name) and name != "" { name } else { @puzzle.name_of(person) }
}

// Columns are 85 apart and rows 147, around the middle of the floor.
fn Sitting.place(self, spot: Spot) -> (F64, F64) {
  spots = @puzzle.floor.desks + @puzzle.floor.hubs
  columns = spots.map(it => it.column).max() else panic("an empty floor")
  rows = spots.map(it => it.row).max() else panic("an empty floor")
  (F64(2 * spot.column - columns) * 42.5, F64(2 * spot.row - rows) * 73.5)
}

fn Sitting.desk(self, person: Size) -> (F64, F64) { @place(@puzzle.floor.desks[person]) }
fn Sitting.hub(self, list: Size) -> (F64, F64) { @place(@puzzle.floor.hubs[list]) }

fn Sitting.wire(self, list: Size, person: Size) -> Text {
  (from, to) = (@hub(list), @desk(person))
  "M{from.0} {from.1}L{to.0} {to.1}"
}

fn Sitting.label(self, move: Move) -> Text {
  match move {
    :write(list) => "Write to {list_names[list]}"
    :remove(person, list) => "Remove {@name_of(person)} from {list_names[list]}"
  }
}

fn Sitting.legal_moves(self) -> List<Move> {
  var moves = List<Move>()
  for list in 0..@puzzle.floor.hubs.size {
    members = @model.now().on(list)
    if not members.is_empty() { moves.push(:write(list)) }
    for person in members { moves.push(:remove(person, list)) }
  }

  moves
}

// There's one element of this kind for each of `details`, and no other.
fn Sitting.expect_drawn(self, kind: Str, details: [Text]) {
  expect @tab.count(css(kind)) == details.size
  expect details.filter(detail => @tab.count(css(kind + detail)) != 1) == []
}

fn mood_of(worker: Worker) -> (Str, Str) {
  if worker.is_typing() { return ("typing", "Is about to reply.") }
  if worker.is_resting { return ("resting", "Has just written, and is resting.") }
  if worker.unread == 0 {
    ("calm", "Has nothing to answer.")
  } else {
    ("swamped", "Has too many to answer.")
  }
}

fn Sitting.expect_people(self, staff: Staff) {
  var details = List<Text>()
  for person, worker in staff.workers {
    (mood, outlook) = mood_of(worker)
    (x, y) = @desk(person)
    (frame, habit) = if worker.is_eager {
      (".eager", "anything")
    } else {
      (":not(.eager)", "exactly one message")
    }

    label = "{@name_of(person)} answers {habit}, and has {worker.unread} unread. {outlook}"
    badge = if worker.unread > 0 { ":has(.unread)" } else { ":not(:has(.unread))" }
    details.push(".{mood}{frame}{badge}[transform='translate({x} {y})'][aria-label='{label}']")
  }

  @expect_drawn(".person", details)
  expect @tab.texts(css(".person .name")) == staff.who(_ => true).map(person => @name_of(person))
  habits: List<Text> = staff.workers.map(it => if it.is_eager { "any" } else { "=1" })
  expect @tab.texts(css(".person .habit")) == habits
  expect @tab.texts(css(".person .unread"))
    == staff.workers.filter(it => it.unread > 0).map(it => "{it.unread}")
  expect @tab.count(css(".typing .bubble")) == staff.typing().size
  expect @tab.count(css(".resting .snore")) == staff.workers.count(it => it.is_resting)
}

fn Sitting.expect_lists(self) {
  (first, now) = (Staff(@puzzle), @model.now())
  var wires = List<Text>(), rugs = List<Text>(), buttons = List<Text>()
  for list in 0..@puzzle.floor.hubs.size {
    for person in first.on(list) {
      state = if now.on(list).has(person) { ":not(.cut)" } else { ".cut" }
      wires.push("{state}:is(.list-{list} *)[d='{@wire(list, person)}']")
    }

    rugs.push(".list-{list}[d='{now.on(list).map(person => @wire(list, person)).join("")}']")

    // A list that has been emptied keeps its button, which can't be pressed.
    is_open = not @model.is_silent() and @model.turns.size == @model.move_count() + 1
    for move in [Move.write(list)] + now.on(list).map(person => Move.remove(person, list)) {
      buttons.push(
        "[aria-label='{@label(move)}'][aria-disabled='{not is_open or now.on(list).is_empty()}']"
      )
    }
  }

  @expect_drawn(".wire", wires)
  @expect_drawn(".rug", rugs)
  @expect_drawn(".move", buttons)
}

fn Sitting.expect_thread(self) {
  var headings = List<Text>(), lines = List<Text>()
  for round, turn in @model.turns {
    writers = turn.deciding.typing()
    headings.push("Round {round}: {writers.size.with_noun("reply", "replies")}")
    match turn.move {
      some(:write(list)) => lines.push("You to {list_names[list]}")
      some(:remove(person, list)) =>
        lines.push("You removed {@name_of(person)} from {list_names[list]}.")
      none => {}
    }

    for writer in writers {
      lists = turn.deciding.workers[writer].lists.map(list => list_names[list])
      lines.push(
        "{@name_of(writer)} to {if lists.is_empty() { "nobody at all" } else { lists.join(" ") }}"
      )
    }
  }

  expect @tab.texts(css(".messages h3")) == headings
  expect @tab.texts(css(".address, .messages article:not(:has(.address))")) == lines

  counts = @model.turns.map(it => it.deciding.typing().size)
  var figures: List<Text> = ["Moves", "{@model.move_count()}", "Par", "{@puzzle.par}"]
  if @model.wins.min() is some(best) { figures += ["Best", "{best}"] }
  expect @tab.texts(css("aside dt, aside dd")) == figures + ["Replies", "{counts.sum()}"]
  @expect_chart(counts)
}

fn Sitting.expect_chart(self, counts: [Int]) {
  numbers = counts.map(count => "{count}")
  expect @tab.attribute(css(".chart"), "aria-label")
    == "Replies in each round: {numbers.join(", ")}"

  // The numbers are left off once there are too many bars for them to fit.
  expect @tab.texts(css(".chart .count")) == if counts.size < 30 { numbers } else { [] }

  reply_height = 42.0 / F64(max(counts.max() else 0, 6))
  @expect_drawn(".chart rect", List.filled_by(counts.size, round => {
    kind = if @model.turns[round].move is none { ":not(.moved)" } else { ".moved" }
    "{kind}:nth-of-type({round + 1})[height='{F64(counts[round]) * reply_height}']"
  }))
}

fn Sitting.expect_verdict(self) {
  (moves, round) = (@model.move_count(), @model.turns.size - 1)
  if @model.is_silent() {
    (mugs, remark) = match moves - @puzzle.par {
      0 => (3, "That's par. It can't be done in fewer.")
      1 | 2 => (2, "Peace at last, though it can be done in {@puzzle.par}.")
      else => (1, "Peace at last, though it can be done in {@puzzle.par}.")
    }

    expect report(@tab) == ["Total silence, in {moves.with_noun("move", "moves")}.", remark]
    expect @tab.texts(css(".stamp")) == ["Silence"]
    expect @tab.attribute(css(".stamp .mugs"), "aria-label") == "{mugs} of 3 mugs"
    if @puzzle.id is :numbered(number) {
      expect @tab.attribute("Next storm", "href") == "?storm={number + 1}"
    } else {
      expect @tab.texts(css(".buttons a")) == ["Edit a copy"]
    }
  } else if @model.repeat() is some(since) {
    expect report(@tab) == [
      "Left alone, this storm is endless.",
      "Round {round} is exactly the same as round {since}.",
    ]
    expect @tab.texts(css(".stamp, .chart .match")) == ["Endless", "Round {round} = round {since}"]

    // The bracket joins the middles of those two rounds' bars.
    slot = 320.0 / F64(max(round + 1, 10))
    expect @tab.attribute(css(".chart .repeat"), "d")
      == "M{(F64(since) + 0.5) * slot} 15V5H{(F64(round) + 0.5) * slot}V15"
  } else {
    expect report(@tab)[0]
      == "{@model.now().typing().size.with_noun("colleague is", "colleagues are")} typing…"
    expect @tab.count(css(".stamp, .chart .match")) == 0
  }
}

fn Sitting.expect_all(self) {
  // Left over a move, the pointer would show its forecast.
  @tab.hover(css("h1"))
  @expect_people(@model.now())
  @expect_lists()
  @expect_thread()
  @expect_verdict()
}

fn Sitting.expect_forecast(self, move: Move) {
  @tab.hover(@label(move))
  deciding = @model.now().moved(move)
  (before, after, next) = (@model.now().typing(), deciding.typing(), deciding.replied().typing())
  lead = if move is :write(_) {
    "Prevents {before.count(it => not after.has(it))} and provokes {after.count(it => not before.has(it))}, so"
  } else {
    "Then"
  }

  replies = after.size.with_noun("reply goes", "replies go")
  outcome = if after.is_empty() {
    "nobody replies"
  } else if next.is_empty() {
    "{replies} out, setting off nobody"
  } else {
    "{replies} out, setting off {next.size} more (circled)"
  }

  expect report(@tab) == ["{@label(move)}?", "{lead} {outcome}."]
  @expect_drawn(
    ".next-wave",
    next.map(person => "[cx='{@desk(person).0}'][cy='{@desk(person).1}']"),
  )
  @expect_people(deciding)
}

fn stop(name: Str, at: (F64, F64)) -> Text { "[style*='--{name}: {at.0}px {at.1}px']" }

// Makes the move, and follows its mail until it has landed.
fn Sitting.play(edit self, move: Move) {
  deciding = @model.now().moved(move)
  @tab.click(@label(move))
  @expect_drawn(".envelope", match move {
    :write(list) =>
      deciding.on(list).map(member => stop("from", @hub(list)) + stop("to", @desk(member)))
    :remove(_, _) => []
  })

  wait(600ms)
  @expect_drawn(".envelope", deciding.letters().map(it => {
    stop("from", @desk(it.sender)) + stop("via", @hub(it.list)) + stop("to", @desk(it.reader))
  }))

  wait(400ms)
  @model.play(move)
}

fn Sitting.step_away(edit self) {
  @tab.click("Step away")
  @tab.click("Skip ahead")
  @model.step_away()
}

test "the page shows a random game just as the model plays it" {
  set_time_limit(5m)
  number = each(7, 8, 10, 12, 20270109, 99_999)
  var sitting = Sitting(number), rng = random.new(number)
  sitting.expect_all()
  for _ in 0..3 {
    move = rng.choice(sitting.legal_moves()) else panic("no move is left")
    sitting.expect_forecast(move)
    sitting.play(move)
    sitting.expect_all()
    if sitting.model.is_silent() { return }
  }

  sitting.step_away()
  sitting.expect_all()

  // The first Undo takes back stepping away, and the second a move.
  for moves_left in [3, 2] {
    sitting.tab.click("Undo")
    sitting.model.keep_moves(moves_left)
    sitting.expect_all()
  }
}

// A win in just `length` moves, which begins with some that are made at random.
fn roundabout_win(puzzle: Storm, length: Size) -> List<Move> {
  var rng = random.new(length)
  for _ in 0..500 {
    var game = Game(puzzle.floor.start())
    for _ in 0..rng.below(length) {
      (person, list) = (rng.below(puzzle.floor.desks.size), rng.below(puzzle.floor.hubs.size))
      if not game.play(:remove(person, list)) { _ = game.play(:write(list)) }
    }

    rest = solver.shortest(game.office(), puzzle.par) else continue
    if game.moves.size + rest.size == length { return game.moves + rest }
  }

  panic("no such win was found")
}

test "a win is judged by its moves, against its own storm's par" {
  set_time_limit(5m)
  var sitting = Sitting(each(11, 20270109))
  for move in roundabout_win(sitting.puzzle, sitting.puzzle.par + each(0..4)) { sitting.play(move) }
  if not sitting.model.is_silent() { sitting.step_away() }
  expect sitting.model.is_silent()
  sitting.expect_all()
}

test "the fullest custom storm is forecast, played and judged just as the model has it" {
  set_time_limit(5m)
  var sitting =
    Sitting.in_fullest_office(each("", "Pam-Gary--Mohammed-Jo-Zoë--Ana-You-Al-Bo-Cy-Di"))
  sitting.expect_all()
  for move in solver.shortest(sitting.puzzle.floor.start(), 4) else panic("par is out of reach") {
    sitting.expect_forecast(move)
    sitting.play(move)
    sitting.expect_all()
  }

  if not sitting.model.is_silent() { sitting.step_away() }
  expect sitting.model.wins == [4]
  sitting.expect_all()
}

test "a player who doesn't wait for the mail to land gets the same game" {
  set_time_limit(5m)
  var sitting = Sitting(12), rng = random.new(each(0..4))
  for _ in 0..14 {
    moves_made = sitting.model.move_count()
    match rng.below(6) {
      0 => {
        // However far the storm runs meanwhile, coming back undoes those rounds alone.
        sitting.tab.press("s")
        wait(Duration.from_ms(rng.below(2500)))
        sitting.tab.press("z")
        sitting.model.step_away()
        sitting.model.keep_moves(moves_made)
      }
      1 => {
        sitting.tab.press("z")
        sitting.model.keep_moves(max(moves_made - 1, 0))
      }
      else => {
        move = rng.choice(sitting.legal_moves()) else panic("no move is left")
        sitting.tab.click(sitting.label(move))
        sitting.model.play(move)
      }
    }

    if sitting.model.is_silent() { break }
    wait(Duration.from_ms(rng.below(700)))
  }

  wait(1s)
  sitting.expect_all()
}

test "every move in the largest office has the right forecast" {
  set_time_limit(5m)
  sitting = Sitting(12)
  expect sitting.legal_moves().size == 6 + 22
  for move in sitting.legal_moves() { sitting.expect_forecast(move) }
}

test "a list can be emptied, and then can't be written to" {
  set_time_limit(2m)
  var sitting = Sitting(12)
  for person in sitting.model.now().on(5) { sitting.play(:remove(person, 5)) }
  sitting.expect_all()
  expect sitting.tab.is_disabled("Write to payroll") and sitting.tab.is_enabled("Write to social")
}

test "a storm that's watched to its end stops at the same round as the model" {
  set_time_limit(2m)

  // The first dies down after twenty rounds, and the second never does.
  (list, is_won) = each((1, true), (0, false))
  var sitting = Sitting(8)
  sitting.play(:write(list))
  sitting.tab.click("Step away")
  sitting.model.step_away()
  expect sitting.model.is_silent() == is_won
  expect becomes_true(2m, () => sitting.tab.count(css(".stamp")) == 1)
  sitting.expect_all()
}

// This one is worked out by hand from the floor's picture, so it needs no model.
test "the largest office opens with its first three replies delivered" {
  tab = open_storm(12)
  expect tab.texts(css(".hub")) == ["kitchen", "sales", "design", "legal", "social", "payroll"]
  expect tab.texts(css(".person .name")) == [
    "Ana", "Ben", "Mei", "Omar", "Ines", "Gary", "Pam", "Raj", "Deb", "Chad", "Kofi", "Lulu", "Zoe",
  ]
  expect tab.texts(css(".address"))
    == ["Mei to sales", "Omar to kitchen design", "Chad to legal payroll"]

  // Omar's reply reaches Ines by two lists, and Chad's reaches Deb by two, but each counts once.
  expect tab.texts(css(".person:has(.unread) .name"))
    == ["Ana", "Ben", "Ines", "Gary", "Pam", "Raj", "Deb", "Lulu", "Zoe"]
  expect tab.texts(css(".person .unread")) == ["1", "2", "1", "2", "2", "1", "1", "1", "1"]
  expect report(tab)[0] == "8 colleagues are typing…"
}
