const two_lists = """
  o # A
   o a
  o # o
  """

test "a list has the people who sit next to it" {
  floor = Floor(two_lists)
  expect floor.hubs == [Spot { column: 2, row: 0 }, Spot { column: 2, row: 2 }]
  expect floor.desks[3] == Spot { column: 3, row: 1 }
  expect floor.start().colleagues.map(it => it.lists) == [[0], [0], [0, 1], [0, 1], [1], [1]]
}

test "a game starts just after the capitals have written" {
  colleagues = Floor(two_lists).start().colleagues
  expect colleagues.map(it => it.unread) == [1, 0, 1, 1, 0, 0]
  expect colleagues.map(it => it.is_resting) == [false, true, false, false, false, false]
  expect colleagues.map(it => it.habit == :answers_anything)
    == [false, true, false, true, false, false]
}

test "a spot has six neighbors" {
  var gaps = List<(Int, Int)>()
  for row in -3..=3 {
    for column in -4..=4 {
      if Spot { column: 5, row: 7 }.is_next_to(Spot { column: 5 + column, row: 7 + row }) {
        gaps.push((column, row))
      }
    }
  }

  expect gaps == [(-1, -1), (1, -1), (-2, 0), (2, 0), (-1, 1), (1, 1)]
}
