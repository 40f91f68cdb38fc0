// Builds at random on the page, and reads what it shows back against a plain model. That's written
// from README.md, on the letters of a link, and calls none of the game's rules.
import random
import test_tabs { BrowserTab, css, wait }
import ./helpers { cake, empty, name_field, names, open_link, report, spot, yogurt }
import ./model { Model, Staff, Turn, Worker }
import ./office { Move }

with test_tabs

// A letter for each spot, in reading order. Whoever is put down gets a badge of their own, which
// stays with them for good, and a name belongs to a badge.
data Sketch { letters: List<u8>, badges: List<Int> }

type Given = Map<Int, Text>

fn Sketch.marks(self) -> Text { @letters.chunks(6).map(row => row.utf8_lossy()).join("-") }

fn Sketch.where_are(self, kinds: Str) -> List<Int> {
  List.filled_by(30, at => Int(at)).filter(at => kinds.has(@letters[at]))
}

fn are_neighbors(one: Int, other: Int) -> Bool {
  (upper, lower) = (min(one, other), max(one, other))
  step = lower % 6 - upper % 6
  match lower / 6 - upper / 6 {
    0 => step == 1
    1 if upper / 6 % 2 == 0 => step is -1 | 0
    1 => step is 0 | 1
    else => false
  }
}

fn Sketch.staff(self) -> Staff {
  hubs = @where_are("m")
  Staff {
    workers: @where_are("oOaA").map(desk => Worker {
      is_eager: "aA".has(@letters[desk]),
      lists: List.filled_by(hubs.size, at => Size(at)).filter(at => are_neighbors(hubs[at], desk)),
      unread: if "OA".has(@letters[desk]) { 1 } else { 0 },
      is_resting: false,
    }),
  }
}

fn Sketch.faults(self) -> List<Int> {
  @where_are("moOaA").filter(at => {
    not @where_are(if @letters[at] == 'm' { "oOaA" } else { "m" }).any(it => are_neighbors(at, it))
  })
}

fn can_win(game: Model, moves_left: Int) -> Bool {
  if moves_left == 0 {
    var alone = copy game
    alone.step_away()
    return alone.is_silent()
  }

  var moves = Set<Move>()
  for person, worker in game.now().workers {
    for list in worker.lists {
      moves.add(:write(list))
      moves.add(:remove(person, list))
    }
  }

  for move in moves {
    var next = copy game
    next.play(move)
    if can_win(next, moves_left - 1) { return true }
  }

  false
}

// The model is too slow to try more than two moves, so it can't tell the last three apart.
fn Sketch.statuses(self) -> List<Text> {
  if not @faults().is_empty() {
    return ["Everyone needs a list, and every list needs someone."]
  }

  if @where_are("OA").is_empty() { return ["Nobody has just written."] }
  game = Model { turns: [Turn { move: none, deciding: @staff() }] }
  if can_win(game, 0) { return ["This dies down by itself."] }
  for moves in 1..=2 {
    if can_win(game, moves) { return ["Par {moves}"] }
  }

  ["Par 3", "Par 4", "This takes more than 4 moves."]
}

fn Sketch.after(self, tool: Str, at: Int, new_badge: Int) -> Sketch {
  // Each of "xmoOaA" becomes the letter at the same place in these.
  becomes = match tool {
    "List" => "mmmmmm"
    "Answers exactly one" => "oooOoO"
    "Answers anything" => "aaaAaA"
    "Has just written" => "xmOoAa"
    else => "xxxxxx"
  }

  var next = copy self
  next.letters[at] = becomes["xmoOaA".find(@letters[at]) else panic("an unknown letter")]
  if next.where_are("oOaA").size > @where_are("oOaA").size { next.badges[at] = new_badge }
  if next.where_are("m").size > 6 or next.where_are("oOaA").size > 14 { self } else { next }
}

fn Sketch.expect_names(self, tab: BrowserTab, given: Given) {
  var eager = "Gary Pam Raj Deb Chad Lulu Vic Trish Bob Gigi Max Dot Hank Cleo".words().list()
  var picky = "Ana Ben Mei Omar Ines Kofi Zoe Sven Noor Theo Yuki Luis Fay Ivan".words().list()
  var typed = List<Text>(), shown = List<Text>()
  for desk in @where_are("oOaA") {
    usual = if "aA".has(@letters[desk]) { eager.remove(0) } else { picky.remove(0) }
    name: Text = given.get(@badges[desk]) else ""
    expect tab.value(name_field(desk / 6 + 1, desk % 6 + 1)) == name
    typed.push(name)
    shown.push(if name == "" { usual } else { name })
  }

  expect names(tab) == shown and tab.count(css(".names input")) == shown.size
  spelled = typed.join("-").trim_end_chars(ascii_set("-"))
  expect tab.address() == "/?build={@marks()}" + if spelled == "" { "" } else { "&names={spelled}" }
}

fn Sketch.expect_shown(self, tab: BrowserTab, given: Given) {
  workers = @staff().workers
  @expect_names(tab, given)
  expect @statuses().has(report(tab)[0])
  expect tab.is_enabled("Play") == report(tab)[0].starts_with("Par ")
  expect tab.count(css(".fault")) == @faults().size
  expect @faults().all(at => tab.count(css("#spot-{at}.fault")) == 1)
  habits: List<Text> = workers.map(it => if it.is_eager { "any" } else { "=1" })
  expect tab.texts(css(".person .habit")) == habits
  expect tab.count(css(".snore")) == @where_are("OA").size
  for list in 0..6 {
    expect tab.count(css(".list-{list} .wire")) == @staff().on(list).size
  }
}

const tools: List<Text> = [
  "List",
  "Answers exactly one",
  "Answers anything",
  "Has just written",
  "Erase",
]

test "the editor shows what the model does, after each change and each Undo" {
  set_time_limit(3m)
  start = each(
    empty,
    cake,
    yogurt,
    "xxxxAm-xxxxoa-xxxxmo-xxxxOm-xxxxxa",
    "omomOx-Ooxaxx-omamxx-axaAxx-omamox",
  )
  tab = open_link("build={start}")
  var rng = random.new(start.bytes.sum(it => Int(it)))
  var sketches: List<Sketch> = [
    Sketch {
      letters: start.bytes.filter(it => it != '-'),
      badges: List.filled_by(30, at => Int(at)),
    },
  ]
  var given = Map<Int, Text>(), namer = random.new(1)
  for step in 0..30 {
    now = copy sketches[sketches.size - 1]

    // Nobody is named for the first third.
    if step >= 10 and namer.choice(now.where_are("oOaA")) is some(desk) {
      name: Text = ["Jo", "Gary", "N{step}", ""][namer.below(4)]
      tab.type(name_field(desk / 6 + 1, desk % 6 + 1), name)
      given[now.badges[desk]] = name
    }

    // Most changes at random leave a fault, so those are soon taken back.
    if sketches.size > 1 and rng.chance(if now.faults().is_empty() { 0.1 } else { 0.7 }) {
      tab.click("Undo")
      _ = sketches.pop()
    } else {
      tool = tools[rng.below(tools.size)]
      at = rng.choice(now.where_are(if rng.chance(0.3) { "xm" } else { "oOaA" })) else rng.below(30)
      for target in [tool, spot(at / 6 + 1, at % 6 + 1)] { tab.click(target) }
      next = now.after(tool, at, 30 + step)
      if next != now { sketches.push(next) }
    }

    wait(1s)
    sketches[sketches.size - 1].expect_shown(tab, given)
  }
}

test "nothing goes wrong under random use of the editor, or of a custom storm" {
  set_time_limit(2m)
  open_link("{each("build", "office")}={yogurt}").run_random_steps(60)
}
