fn read(marks: Str) -> Plan { Plan.read(marks) else panic("those marks are damaged") }

test "marks are read in rows, and each letter has its meaning" {
  spots = read("xmoaOA-xxxxxx-xxxxxx-xxxxxx-mxxxxo").spots
  expect spots[..6] == [Mark.nothing, :list, :picky, :eager, :picky_writer, :eager_writer]
  expect spots[24] == :list and spots[29] == :picky
  expect Plan.empty().marks() == "xxxxxx-xxxxxx-xxxxxx-xxxxxx-xxxxxx"
}

test "marks of any other form, or over a limit, aren't read" {
  marks = each(
    "",
    "xAoxxx-omoxxx-xooxxx-xxxxxx-xxxxx",
    "xAoxxx-omoxxx-xooxxx-xxxxxx-xxxxxxx",
    "xAoxxx-omoxxx-xooxxx-xxxxxx-xxxxxx-",
    "xAoxxx-omoxxx-xooxxx-xxxxxx-xxxxxz",
    "xAoxxx-oMoxxx-xooxxx-xxxxxx-xxxxxx",
    "XAoxxx-omoxxx-xooxxx-xxxxxx-xxxxxx",
    "xAoxx-xomoxxx-xooxxx-xxxxxx-xxxxxx",
    "xAoxxx-omoxxx-xooxxx-xxxxxxxxxxxxx",
    "xAoxxx-omoxxx-xooxxx-xxxxxx-xxxxé",
    "AmaAma-xxxxxx-AmaAma-mxxxxx-AmaAma",
    "oooooo-oooooo-oooxxx-xxxxxx-xxxxxx",
  )
  expect Plan.read(marks) is none
}

test "a full office takes no more, but its people and lists can be changed" {
  full = read("xoaaax-amamox-maAmax-amamax-xaxxxx")
  expect full.with_mark(0, :picky) fails Excess.too_many_people
  expect full.with_mark(7, :eager_writer) fails Excess.too_many_people
  expect full.with_mark(0, :list) fails Excess.too_many_lists
  expect full.with_mark(1, :list) fails Excess.too_many_lists
  expect full.with_mark(1, :eager_writer).with_mark(7, :list).marks()
    == "xAaaax-amamox-maAmax-amamax-xaxxxx"
}

test "whatever is built reads back from its marks" (changes: List<(Place, Mark)>) {
  var plan = Plan.empty()
  for (place, mark) in changes {
    plan = plan.with_mark(place, mark) catch _ { continue }
  }

  expect Plan.read(plan.marks()) == plan
}
