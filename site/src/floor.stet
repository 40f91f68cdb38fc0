// A floor puts desks and mailing lists on a honeycomb, and a list has everyone who sits next to it.
// So lists overlap, and yet the wires that join them to their members never cross. The story's
// floors are written as pictures:
//
//     o # A     # is a list, o answers exactly one message, and a answers anything.
//      o a      A capital is someone who has just written.
//     o # o
import ./office { Colleague, Office }

// Neighbors in a row are two columns apart, and each row is shifted by one column from the last.
pub data Spot { column: Int, row: Int }

pub data Seat { desk: Spot, is_eager: Bool, has_written: Bool }

pub data Floor {
  // Where each person sits, and where each list is drawn.
  desks: List<Spot>,
  hubs: List<Spot>,
  // The office just before the messages that the player arrives to find.
  opening: Office,
}

pub fn Spot.is_next_to(self, other: Spot) -> Bool {
  gap = ((@column - other.column).abs(), (@row - other.row).abs())
  gap == (2, 0) or gap == (1, 1)
}

// People and lists are each numbered in reading order.
pub fn Floor.new(picture: Str) -> Floor {
  // Everyone has a desk, and is on just the lists that are next to it.
  claim result.opening.colleagues.size == result.desks.size
  claim every person, desk in result.desks {
    every list: Size {
      result.opening.is_on(person, list)
        == (list < result.hubs.size and result.hubs[list].is_next_to(desk))
    }
  }

  var hubs = List<Spot>(), seats = List<Seat>()
  for row, line in picture.lines() {
    for column, letter in line.bytes {
      match letter {
        ' ' => continue
        '#' => hubs.push(Spot { column, row })
        'o' | 'O' | 'a' | 'A' => seats.push(seat_at(Spot { column, row }, letter))
        else => panic("a floor's picture has an unknown letter")
      }
    }
  }

  Floor.of(hubs, seats)
}

fn seat_at(desk: Spot, letter: u8) -> Seat {
  claim result.is_eager == (letter is 'a' | 'A') and result.has_written == (letter is 'A' | 'O')

  Seat { desk, is_eager: letter is 'a' | 'A', has_written: letter is 'A' | 'O' }
}

pub fn Floor.of(take hubs: List<Spot>, seats: [Seat]) -> Floor {
  claim result.opening.colleagues.size == seats.size
  claim every person, seat in seats {
    colleague = result.opening.colleagues[person]
    (colleague.habit == :answers_anything) == seat.is_eager
      and colleague.is_provoked() == seat.has_written
  }

  colleagues = seats.map(seat => colleague_at(seat, hubs))
  Floor { desks: seats.map(seat => seat.desk), hubs, opening: Office { colleagues } }
}

fn colleague_at(seat: Seat, hubs: [Spot]) -> Colleague {
  claim every list: Size {
    result.lists.has(list) == (list < hubs.size and hubs[list].is_next_to(seat.desk))
  }

  var lists = List<Size>()
  for list, hub in hubs {
    if hub.is_next_to(seat.desk) { lists.push(list) }
  }

  Colleague {
    habit: if seat.is_eager { :answers_anything } else { :answers_exactly_one },
    lists,
    unread: if seat.has_written { 1 } else { 0 },
  }
}

// The opening is the moment before round 0's mail. So someone who has just written, as the player
// finds them, is someone who's about to reply there.
pub fn Floor.has_written(self, person: Size) -> Bool { @opening.colleagues[person].is_provoked() }

pub fn Floor.start(self) -> Office { @opening.after_replies() }
