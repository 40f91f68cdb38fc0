// Finds the fewest moves that end a storm. The search may try over a million games, so it keeps
// each set of people as the bits of a number. It's proved to agree with the rules in office.stet.
import ./ending { can_end_in, is_ended_by, takes_just }
import ./office { Move, Office }

part proofs/solver

const max_people = 30

type People = u32

type Mail { resting: People = 0, has_any: People = 0, has_several: People = 0 }

type Search {
  // The members of each list.
  lists: List<People> = [],
  answer_anything: People = 0,
  may_write: Bool,
}

// Returns a shortest run of moves after which the storm, left alone, falls silent. That's none if
// it would take more than `limit` moves.
pub fn shortest(office: Office, limit: Size, may_write: Bool = true) -> List<Move>? {
  require office.colleagues.size <= max_people
  require office.colleagues.all(colleague => 0 <= colleague.unread < Int.max_value())

  // The moves do end the storm.
  claim if result is some(moves) {
    moves.size <= limit
      and is_ended_by(office, moves)
      and (may_write or every move in moves { move is :remove(_, _) })
  }

  // No shorter way is missed.
  claim every length in 0..=limit {
    if can_end_in(office, length, may_write) { result is some(moves) and moves.size <= length }
  }

  claim if may_write and result is some(moves) { takes_just(office, moves.size) }

  var (search, mail) = encode(office, may_write)
  for length in 0..=limit {
    if search.solve(mail, length, proof_only(office)) is some(moves) {
      proof ending.moves_show_it_can_end(office, moves)
      return moves
    }
  }

  none
}

fn encode(office: Office, may_write: Bool) -> (Search, Mail) {
  proved require office.colleagues.size <= max_people
  proved require every colleague in office.colleagues { colleague.unread >= 0 }
  claim result.0.may_write == may_write and stands_for(result.0, result.1, office)

  var search = Search { may_write }, mail = Mail {}
  for person, colleague in office.colleagues {
    bit: People = 1 << person
    if colleague.habit == :answers_anything { search.answer_anything |= bit }
    if colleague.is_resting { mail.resting |= bit }
    if colleague.unread >= 1 { mail.has_any |= bit }
    if colleague.unread >= 2 { mail.has_several |= bit }

    for at, list in colleague.lists {
      invariant are_filled_to(search.lists, office, person, colleague.lists[..at])

      while search.lists.size <= list { search.lists.push(0) }
      search.lists[list] |= bit
    }
  }

  (search, mail)
}

// Tries every run of just `length` moves. Only the proof uses `office`, which is never worked out.
fn Search.solve(edit self, mail: Mail, length: Size, office: ProofOnly<Office>) -> List<Move>? {
  proved require stands_for(self, mail, office) and has_room(office)
  claim self == old self
  claim if result is some(moves) {
    moves.size == length
      and is_ended_by(office, moves)
      and (@may_write or every move in moves { move is :remove(_, _) })
  }

  claim if result is none { not can_end_in(office, length, @may_write) }

  if length == 0 {
    proof same_fate(self, mail, office)
    return if @dies_out(mail) { List<Move>() } else { none }
  }

  // Messages are tried first, so that a hint favors them.
  for list in 0..@lists.size {
    invariant every tried in 0..list { not begins_win(office, :write(tried), length, @may_write) }

    proof writing_matches(self, mail, office, list)
    if not @may_write or @lists[list] == 0 { continue }
    next = @after_replies(mail.delivered_to(@lists[list]))
    move = Move.write(list)
    found = @solve(next, length - 1, proof_only(office.after_move(move).after_replies()))
    if found is some(rest) { return [move] + rest }
  }

  for list in 0..@lists.size {
    invariant every tried in 0..list {
      every person in 0..max_people {
        not begins_win(office, :remove(person, tried), length, @may_write)
      }
    }

    members = @lists[list]
    for person in 0..max_people {
      invariant every tried in 0..person {
        not begins_win(office, :remove(tried, list), length, @may_write)
      }

      if members & (1 << person) == 0 { continue }
      @lists[list] = members & ~(1 << person)
      proof removing_matches(old self, self, mail, office, person, list)
      next = @after_replies(mail)
      move = Move.remove(person, list)
      found = @solve(next, length - 1, proof_only(office.after_move(move).after_replies()))
      @lists[list] = members
      if found is some(rest) { return [move] + rest }
    }
  }

  none
}

// This is Brent's way of finding a loop, which remembers the state at each power of two.
fn Search.dies_out(self, start: Mail) -> Bool {
  claim result == @ever_quiet(start)

  var mail = start, remembered = start, round = 0
  while @provoked(mail) != 0 {
    invariant @ever_quiet(mail) == @ever_quiet(start)

    // Each round brings silence closer, if it's coming. So it isn't, if a state comes back.
    invariant @is_as_near_silence(mail, remembered)

    proof one_round_closer(self, mail, remembered)
    mail = @after_replies(mail)
    if mail == remembered { return false }
    round += 1
    if round & (round - 1) == 0 { remembered = mail }
  }

  true
}

fn Search.provoked(self, mail: Mail) -> People {
  mail.has_any & ~mail.resting & (@answer_anything | ~mail.has_several)
}

fn Search.after_replies(self, mail: Mail) -> Mail {
  claim terminates
  claim never panics
  claim result.resting == @provoked(mail) and @is_sent_by(result, @provoked(mail))

  var writers = @provoked(mail)
  var next = Mail { resting: writers }
  spec var done: People = 0
  while writers != 0 {
    invariant next.resting == @provoked(mail) and @is_sent_by(next, done)
    invariant done | writers == @provoked(mail) and done & writers == 0
    decreases writers

    writer = writers & ~(writers - 1)
    spec sender = Int(writer.trailing_zeros())
    prove 0 <= sender < 32 and writer == u32(1) <<% sender
    writers ^= writer
    var readers: People = 0
    for at, members in @lists {
      invariant every reader in 0..32 {
        has(readers, reader) == share_a_list(@lists[..at], sender, reader)
      }

      if members & writer != 0 { readers |= members }
    }

    proof one_more_sender(self, next, done, sender, readers)
    next = next.delivered_to(readers & ~writer)
    spec done = done | writer
  }

  next
}

fn Mail.delivered_to(self, readers: People) -> Mail {
  Mail { ..self, has_any: @has_any | readers, has_several: @has_several | (@has_any & readers) }
}
