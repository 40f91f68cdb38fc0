// What happened in a round that has been played, for the page to show.
import ./floor { Floor }
import ./game { Game }
import ./office { Colleague, Move, Office }

pub data Round {
  key number: Size,
  move: Move?,
  // The office after the player's move, as its people decided whether to reply.
  deciding: Office,
}

pub data Delivery { sender: Size, list: Size, reader: Size }

// Round 0 is the mail that the player arrives to find.
pub fn all(floor: Floor, game: Game) -> List<Round> {
  var rounds: List<Round> = [Round { number: 0, move: none, deciding: floor.opening }]
  for at, before in game.offices[..game.round()] {
    move = game.moves.get(at)
    deciding = if move is some(made) { before.after_move(made) } else { before }
    rounds.push(Round { number: at + 1, move, deciding })
  }

  rounds
}

pub fn Round.writers(self) -> List<Size> { @deciding.provoked() }

// A message that could reach someone by two lists is drawn going by the first.
pub fn Round.deliveries(self) -> List<Delivery> {
  var deliveries = List<Delivery>()
  for reader, colleague in @deciding.colleagues {
    for sender in @deciding.senders_to(reader) {
      shared = colleague.lists.filter(list => @deciding.colleagues[sender].lists.has(list))
      deliveries.push(Delivery { sender, list: shared[0], reader })
    }
  }

  deliveries
}

// The office while the replies are in the air.
pub fn Round.in_flight(self) -> Office {
  Office {
    colleagues: @deciding.after_replies().colleagues.map(it => Colleague { ..it, unread: 0 }),
  }
}
