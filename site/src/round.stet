// What happened in a round that has been played, for the page to show.
import ./floor { Floor }
import ./game { Game }
import ./office { Colleague, Move, Office }

pub data Round {
  key number: Size,
  move: Move?,
  // The office after the player's move, as its people decided whether to reply.
  deciding: Office,
}

pub data Delivery { sender: Size, list: Size, reader: Size }

// Round 0 is the mail that the player arrives to find.
pub fn all(floor: Floor, game: Game) -> List<Round> {
  claim result.size == game.offices.size and every at, played in result { played.number == at }
  claim result[0].move is none and result[0].deciding == floor.opening
  claim result[0].deciding.after_replies() == floor.start()

  // Each later round shows the move that was made, and the very replies that led to the next
  // office.
  claim every at in 1..result.size {
    (played, before) = (result[at], game.offices[at - 1])
    played.move == game.moves.get(at - 1)
      and played.deciding
        == (if played.move is some(made) { before.after_move(made) } else { before })
      and played.deciding.after_replies() == game.offices[at]
  }

  var rounds: List<Round> = [Round { number: 0, move: none, deciding: floor.opening }]
  for at, before in game.offices[..game.round()] {
    move = game.moves.get(at)
    deciding = if move is some(made) { before.after_move(made) } else { before }
    rounds.push(Round { number: at + 1, move, deciding })
  }

  rounds
}

pub fn Round.writers(self) -> List<Size> {
  claim every person: Size { result.has(person) == @deciding.is_typing(person) }
  claim office.is_ascending(result)

  @deciding.provoked()
}

// A message that could reach someone by two lists is drawn going by the first.
pub fn Round.deliveries(self) -> List<Delivery> {
  claim every it in result { @was_sent(it) }

  // Nobody is drawn receiving one message twice.
  claim are_in_order(result)

  // Everyone gets as many envelopes as their count will show.
  claim every reader, colleague in @deciding.after_replies().colleagues {
    result.count(it => it.reader == reader) == colleague.unread
  }

  var deliveries = List<Delivery>()
  for reader, colleague in @deciding.colleagues {
    invariant every it in deliveries { @was_sent(it) and it.reader < reader }
    invariant are_in_order(deliveries)
    invariant every other, later in @deciding.after_replies().colleagues {
      deliveries.count(it => it.reader == other) == if other < reader { later.unread } else { 0 }
    }

    senders = @deciding.senders_to(reader)
    for at, sender in senders {
      invariant every it in deliveries {
        @was_sent(it)
          and (it.reader < reader
            or it.reader == reader and at > 0 and it.sender <= senders[at - 1])
      }

      invariant every other, later in @deciding.after_replies().colleagues {
        deliveries.count(it => it.reader == other)
          == if other < reader { later.unread } else if other == reader { at } else { 0 }
      }

      shared = colleague.lists.filter(list => @deciding.colleagues[sender].lists.has(list))
      deliveries.push(Delivery { sender, list: shared[0], reader })
    }
  }

  deliveries
}

// It goes from a writer to someone else, by a list that they're both on.
spec fn Round.was_sent(self, it: Delivery) -> Bool {
  @deciding.is_typing(it.sender)
    and it.sender != it.reader
    and @deciding.is_on(it.sender, it.list)
    and @deciding.is_on(it.reader, it.list)
}

// They're sorted by reader and then by sender, with no pair repeated.
spec fn are_in_order(deliveries: [Delivery]) -> Bool {
  every later in 0..deliveries.size {
    every earlier in 0..later {
      (a, b) = (deliveries[earlier], deliveries[later])
      a.reader < b.reader or a.reader == b.reader and a.sender < b.sender
    }
  }
}

// The office while the replies are in the air.
pub fn Round.in_flight(self) -> Office {
  Office {
    colleagues: @deciding.after_replies().colleagues.map(it => Colleague { ..it, unread: 0 }),
  }
}
