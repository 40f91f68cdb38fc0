fn eager(take lists: List<Size>, unread: Int = 0) -> Colleague {
  Colleague { habit: :answers_anything, lists, unread }
}

fn picky(take lists: List<Size>, unread: Int = 0) -> Colleague {
  Colleague { habit: :answers_exactly_one, lists, unread }
}

fn inboxes(office: Office) -> List<Int> { office.colleagues.map(it => it.unread) }
fn provoked(office: Office) -> List<Bool> { office.colleagues.map(it => it.is_provoked()) }

test "a reply to two lists reaches someone who's on both just once" {
  office = Office { colleagues: [picky([0, 1], unread: 1), picky([0, 1]), picky([1]), picky([2])] }
  expect inboxes(office.after_replies()) == [0, 1, 1, 0]
}

test "two replies that arrive together cancel, unless their reader answers anything" {
  office = Office {
    colleagues: [picky([0], unread: 1), picky([0, 1]), eager([0, 1]), picky([1], unread: 1)],
  }

  expect inboxes(office.after_replies()) == [0, 2, 2, 0]
  expect provoked(office.after_replies()) == [false, false, true, false]
}

test "a writer rests for one round, and then answers what arrived during it" {
  office = Office { colleagues: [eager([0], unread: 1), eager([0])] }.after_replies()
  expect provoked(office.after_move(:write(0))) == [false, true]
  expect provoked(office.after_replies()) == [true, false]
}

test "mail that wasn't answered is forgotten after a round" {
  office = Office { colleagues: [picky([0], unread: 2), picky([0], unread: 1)] }
  expect inboxes(office.after_replies()) == [1, 0]
}

test "the player's message can prevent one reply and provoke another" {
  office = Office { colleagues: [picky([0], unread: 1), picky([0]), picky([1])] }
  expect provoked(office.after_move(:write(0))) == [false, true, false]
}

test "someone who's removed still replies, but only to the lists that they're left on" {
  office = Office { colleagues: [picky([0]), picky([0, 1], unread: 1), picky([1])] }
  expect inboxes(office.after_move(:remove(1, 0)).after_replies()) == [0, 0, 1]
}

test "a move that touches nobody isn't allowed" {
  office = Office { colleagues: [picky([0]), picky([1])] }
  expect office.allows(:write(1)) and office.allows(:remove(1, 1))
  expect not office.allows(:write(2))
  expect not office.allows(:remove(0, 1)) and not office.allows(:remove(2, 0))
}

test "a removal sends no mail, and leaves everyone else as they were" {
  office = Office { colleagues: [picky([0, 1], unread: 1), eager([0, 1], unread: 2), picky([1])] }
  expect office.after_move(:remove(1, 0)).colleagues
    == [picky([0, 1], unread: 1), eager([1], unread: 2), picky([1])]
}

test "the last person in a large office is counted like any other" {
  office = Office {
    colleagues: List.filled_by(13, person => picky([person % 6], unread: (person + 4) % 5)),
  }

  expect office.members(0) == [0, 6, 12] and office.members(5) == [5, 11]
  expect office.provoked() == [2, 7, 12]
}
