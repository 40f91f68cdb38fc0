import crc
import test_tabs { css, wait }
import ./game { Game }
import ./helpers { click_and_wait, open_storm, report }
import ./office

expect time.Date.parse("2027-01-08").map(day => number_for(day)) == 20270108
expect find(0) is none and find(last_number + 1) is none

test "a generated storm is won at par, with at least one message" {
  set_time_limit(120s)
  puzzle = find(each(13, 20270101, last_number - 7) + each(0..8)) else panic("no such storm")
  var game = Game(puzzle.floor.start())
  moves = solver.shortest(game.office(), 3) else panic("par is out of reach")
  expect moves.size == puzzle.par and puzzle.par >= 2
  expect solver.shortest(game.office(), puzzle.par, may_write: false) is none
  for move in moves { expect game.play(move) }
  while game.verdict() == :raging { game.run_alone() }
  expect game.verdict() == :silent
}

test "the story's last storm leads on to overtime" with test_tabs {
  tab = open_storm(12)
  for label in [
    "Write to sales",
    "Remove Chad from legal",
    "Write to design",
    "Remove Chad from payroll",
  ] {
    click_and_wait(tab, label)
  }

  expect report(tab)[0] == "Total silence, in 4 moves."
  click_and_wait(tab, "Next storm")
  expect tab.texts(css("aside h2")) == ["RE: The mug is missing again"]
}

// Links and saved scores go by number, so a change to what a number gives has to be deliberate.
test "storm 13 is the same in a browser as it has always been" with test_tabs {
  tab = open_storm(13)
  puzzle = generate(13)
  for move in [office.Move.write(2), :remove(7, 3), :write(0)] {
    click_and_wait(tab, puzzle.describe(move))
  }

  if tab.is_visible("Step away") {
    tab.click("Step away")
    wait(1m)
  }

  expect report(tab) == ["Total silence, in 3 moves.", "That's par. It can't be done in fewer."]
}

// Writes a floor back as its picture, with a slash between rows.
fn picture_of(floor: Floor) -> Text {
  var marks = floor.hubs.map(hub => (hub, "#"))
  for person, colleague in floor.opening.colleagues {
    (quiet, writing) = if colleague.habit == :answers_anything { ("a", "A") } else { ("o", "O") }
    marks.push((floor.desks[person], if colleague.unread > 0 { writing } else { quiet }))
  }

  marks.sort_by(((spot, _)) => (spot.row, spot.column))
  var rows = List<Text>()
  for (spot, mark) in marks {
    if rows.size == spot.row { rows.push("") }
    rows[spot.row] = rows[spot.row].pad_end(spot.column) + mark
  }

  rows.join("/")
}

// All that makes a storm the puzzle that it is.
fn puzzle_at(number: Int) -> Text {
  puzzle = find(number) else panic("no such storm")

  // The picture leaves nothing of the floor out.
  expect Floor(picture_of(puzzle.floor).replace("/", "\n")) == puzzle.floor
  "par {puzzle.par}: {picture_of(puzzle.floor)}"
}

fn digest_of(numbers: [Int]) -> Text {
  crc.crc32(0, numbers.map(number => puzzle_at(number)).join("\n")).hex(8)
}

fn days_of(year: Int) -> List<Int> {
  first = time.Date.parse("{year}-01-01") else panic("no such year")
  List
    .filled_by(366, day => first.plus_days(day) else panic("no such day"))
    .filter(day => day.year == year)
    .map(day => number_for(day))
}

// These are what the numbers gave when the game first came out. If one changes, so does the puzzle
// behind someone's link, and their saved best belongs to a storm that's gone.
test puzzle_at {
  1          => "par 1:  A o/o # o/ o o"
  2          => "par 1: o # A/ o a/o # o"
  3          => "par 1: o # a # o/ o o O o/    #/   O a"
  4          => "par 2:  # a #/o o a o/ O # O"
  5          => "par 2:  o a/o # a o/ a a # o/    o A"
  6          => "par 1:  o o o/  # o #/ A o o/# o #/ o o O"
  7          => "par 2:  # a o #/O o # a a/ # O a #"
  8          => "par 1:  # a #/a O o o/ O # a/o O o O/ # a #"
  9          => "par 3: o   # A o/ # a o #/o a #   o"
  10         => "par 2:  a       o/# O     a #/ o # o # a/# a     o #/ O       A"
  11         => "par 3:  o   o/# a # o/ a o a/O # o #/ O   O"
  12         => "par 4: o # o # O/ O o   a/  # a #/ a   a A/o # a # o"
  13         => "par 3:  # o #/O o o o/ o # a/A a a o/ # a #"
  14         => "par 2: o # a # o/ o O   a/  # a #/ o   o o/A # o # o"
  1000       => "par 2:  A A a/  # o #/ a O O/# o #/ a o o"
  99_999     => "par 2: a # o # o/ o a   o/  # O #/ a   o o/o # a # O"
  20270109   => "par 2:  o   o/# A # a/ o A o/o # o #/ o   A"
  20280229   => "par 3:  O       a/# o     o #/ a # o # a/# a     o #/ o       A"
  20991231   => "par 2:  # a o #/a o # O O/ # a a #"
  99_999_999 => "par 2: o   # a a/ # o a #/O O #   o"
}

test "every daily storm of 2027 is as it has always been" {
  set_time_limit(3m)
  expect days_of(2027).size == 365 and digest_of(days_of(2027)) == "ebf0f08a"
}

test "a spread of other generated storms are as they have always been" {
  set_time_limit(3m)

  // These are the ones after the story, those that the dice can give, and those up to the last.
  (first, step, digest) =
    each((13, 1, "45804c68"), (1000, 997, "364e7b98"), (99_999_999, -999_983, "159be7b3"))
  expect digest_of(List.filled_by(100, at => first + at * step)) == digest
}
