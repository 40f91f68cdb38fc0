// Finds the fewest moves that end a storm. The search may try half a million games, so it keeps
// each set of people as the bits of a number. Its tests compare it with the rules in office.stet.
import ./office { Move, Office }

const max_people = 30

type People = u32

type Mail { resting: People = 0, has_any: People = 0, has_several: People = 0 }

type Search {
  // The members of each list.
  lists: List<People> = [],
  answer_anything: People = 0,
  may_write: Bool,
}

// Returns a shortest run of moves after which the storm, left alone, falls silent. That's none if
// it would take more than `limit` moves.
pub fn shortest(office: Office, limit: Size, may_write: Bool = true) -> List<Move>? {
  require office.colleagues.size <= max_people

  var search = Search { may_write }, mail = Mail {}
  for person, colleague in office.colleagues {
    bit: People = 1 << person
    if colleague.habit == :answers_anything { search.answer_anything |= bit }
    if colleague.is_resting { mail.resting |= bit }
    if colleague.unread >= 1 { mail.has_any |= bit }
    if colleague.unread >= 2 { mail.has_several |= bit }
    for list in colleague.lists {
      while search.lists.size <= list { search.lists.push(0) }
      search.lists[list] |= bit
    }
  }

  for length in 0..=limit {
    if search.solve(mail, length) is some(moves) { return moves }
  }

  none
}

fn Search.solve(edit self, mail: Mail, length: Size) -> List<Move>? {
  if length == 0 {
    return if @dies_out(mail) { List<Move>() } else { none }
  }

  // Messages are tried first, so that a hint favors them.
  for list in 0..@lists.size {
    if not @may_write or @lists[list] == 0 { continue }
    next = @after_replies(mail.delivered_to(@lists[list]))
    if @solve(next, length - 1) is some(rest) { return [Move.write(list)] + rest }
  }

  for list in 0..@lists.size {
    members = @lists[list]
    for person in 0..max_people {
      if members & (1 << person) == 0 { continue }
      @lists[list] = members & ~(1 << person)
      found = @solve(@after_replies(mail), length - 1)
      @lists[list] = members
      if found is some(rest) { return [Move.remove(person, list)] + rest }
    }
  }

  none
}

// This is Brent's way of finding a loop, which remembers the state at each power of two.
fn Search.dies_out(self, start: Mail) -> Bool {
  var mail = start, remembered = start, round = 0
  while @provoked(mail) != 0 {
    mail = @after_replies(mail)
    if mail == remembered { return false }
    round += 1
    if round & (round - 1) == 0 { remembered = mail }
  }

  true
}

fn Search.provoked(self, mail: Mail) -> People {
  mail.has_any & ~mail.resting & (@answer_anything | ~mail.has_several)
}

fn Search.after_replies(self, mail: Mail) -> Mail {
  var writers = @provoked(mail)
  var next = Mail { resting: writers }
  while writers != 0 {
    writer = writers & ~(writers - 1)
    writers ^= writer
    var readers: People = 0
    for members in @lists {
      if members & writer != 0 { readers |= members }
    }

    next = next.delivered_to(readers & ~writer)
  }

  next
}

fn Mail.delivered_to(self, readers: People) -> Mail {
  Mail { ..self, has_any: @has_any | readers, has_several: @has_several | (@has_any & readers) }
}
