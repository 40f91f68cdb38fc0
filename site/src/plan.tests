import ./helpers { plan_of }
import ./overtime
import ./story

test "marks are read in rows, and each letter has its meaning" {
  spots = plan_of("xmoaOA-xxxxxx-xxxxxx-xxxxxx-mxxxxo").spots
  expect spots[..6] == [Mark.nothing, :list, :picky, :eager, :picky_writer, :eager_writer]
  expect spots[24] == :list and spots[29] == :picky
  expect Plan.empty().marks() == "xxxxxx-xxxxxx-xxxxxx-xxxxxx-xxxxxx"
}

test "marks of any other form, or over a limit, aren't read" {
  marks = each(
    "",
    "xAoxxx-omoxxx-xooxxx-xxxxxx-xxxxx",
    "xAoxxx-omoxxx-xooxxx-xxxxxx-xxxxxxx",
    "xAoxxx-omoxxx-xooxxx-xxxxxx-xxxxxx-",
    "xAoxxx-omoxxx-xooxxx-xxxxxx-xxxxxz",
    "xAoxxx-oMoxxx-xooxxx-xxxxxx-xxxxxx",
    "XAoxxx-omoxxx-xooxxx-xxxxxx-xxxxxx",
    "xAoxx-xomoxxx-xooxxx-xxxxxx-xxxxxx",
    "xAoxxx-omoxxx-xooxxx-xxxxxxxxxxxxx",
    "xAoxxx-omoxxx-xooxxx-xxxxxx-xxxxé",
    "AmaAma-xxxxxx-AmaAma-mxxxxx-AmaAma",
    "oooooo-oooooo-oooxxx-xxxxxx-xxxxxx",
  )
  expect Plan.read(marks) is none
}

test "a full office takes no more, but its people and lists can be changed" {
  full = plan_of("xoaaax-amamox-maAmax-amamax-xaxxxx")
  expect full.with_mark(0, :picky) fails Excess.too_many_people
  expect full.with_mark(7, :eager_writer) fails Excess.too_many_people
  expect full.with_mark(0, :list) fails Excess.too_many_lists
  expect full.with_mark(1, :list) fails Excess.too_many_lists
  expect full.with_mark(1, :eager_writer).with_mark(7, :list).marks()
    == "xAaaax-amamox-maAmax-amamax-xaxxxx"
}

fn built_by(changes: [(Place, Mark)]) -> Plan {
  var plan = Plan.empty()
  for (place, mark) in changes {
    plan = plan.with_mark(place, mark) catch _ { continue }
  }

  plan
}

test "whatever is built reads back from its marks" (changes: List<(Place, Mark)>) {
  expect Plan.read(built_by(changes).marks()) == built_by(changes)
}

test "people are on the lists next to them, and the second and fourth rows are set to the right" {
  floor = plan_of("omamox-Aaoaxx-xxmxxx-xooxxx-xxxxxx").floor()
  expect floor.opening.colleagues.map(it => it.lists)
    == [[0], [0, 1], [1], [0], [0, 2], [1, 2], [1], [2], [2]]
  expect floor.opening.provoked() == [3]
}

test "the end of one row isn't next to the start of the next" {
  expect plan_of("xxxxxm-oxxxxx-xxxxxx-xxxxxx-xxxxxx").faults() == [6, 5]
  expect plan_of("xxxxxx-xxxxxm-oxxxxx-xxxxxx-xxxxxx").faults() == [12, 11]
  expect plan_of("xxxxxm-xxxxxo-xxxxxm-xxxxxx-mmxxoo").faults() == [28, 29, 24, 25]
}

test "a copy of any storm has the same office, in the same shape" {
  floor = (overtime.find(each(1..=40)) else panic("no such storm")).floor
  copied = Plan.copy_of(floor).floor()
  expect copied.opening == floor.opening
  shift = copied.hubs[0].column - floor.hubs[0].column
  expect copied.desks + copied.hubs
    == (floor.desks + floor.hubs).map(spot => Spot { ..spot, column: spot.column + shift })
}

expect Plan.copy_of(story.storms[0].floor).marks() == "xAoxxx-omoxxx-xooxxx-xxxxxx-xxxxxx"

test "a copy of a built storm has the same marks" (changes: List<(Place, Mark)>) {
  expect Plan.copy_of(built_by(changes).floor()) == built_by(changes)
}
