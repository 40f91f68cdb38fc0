test "one envelope is drawn for each message that's received" {
  floor = Floor("o # o\n O o\no # o")
  deliveries = all(floor, Game(floor.start()))[0].deliveries()
  expect deliveries.all(it => it.sender == 2)
  expect deliveries.map(it => (it.reader, it.list)) == [(0, 0), (1, 0), (3, 0), (4, 1), (5, 1)]
}

test "a round's writers are those who were provoked after the player's move" {
  floor = Floor("A # o\n a o")
  var game = Game(floor.start())
  expect game.play(:write(0))
  game.run_alone()
  expect all(floor, game).map(it => it.writers()) == [[0], [2], [0, 1, 3]]
}

test "while replies fly, every inbox is empty and the writers are already resting" {
  floor = Floor("A # o\n a o")
  flying = all(floor, Game(floor.start()))[0].in_flight().colleagues
  expect flying.map(it => it.unread) == [0, 0, 0, 0]
  expect flying.map(it => it.is_resting) == [true, false, false, false]
}
