// Why the solver's bits behave as the office does. `stands_for` ties the two together, and each
// lemma shows that one step of the search keeps them tied.
part of solver

import ../ending { Rounds, can_end_in, falls_silent_within }
import ../office { Move, Office }

spec fn has(people: People, person: Int) -> Bool { has_bit32(people, person) }

spec fn is_on(lists: [People], person: Int, list: Size) -> Bool {
  list < lists.size and has(lists[list], person)
}

// The bits forget only how far above two a count is, which makes no difference to anyone.
spec fn stands_for(search: Search, mail: Mail, office: Office) -> Bool {
  office.colleagues.size <= max_people
    and (every list: Size {
      every person in 0..32 {
        is_on(search.lists, person, list) == office.is_on(person, list)
      }
    })
    and (every person in office.colleagues.size..32 { not has(mail.has_any, person) })
    and every person, colleague in office.colleagues {
      has(search.answer_anything, person) == (colleague.habit == :answers_anything)
        and has(mail.resting, person) == colleague.is_resting
        and has(mail.has_any, person) == (colleague.unread >= 1)
        and has(mail.has_several, person) == (colleague.unread >= 2)
        and colleague.unread >= 0
    }
}

// The lists have everyone who comes before `person`, who has joined only `joined` so far.
spec fn are_filled_to(lists: [People], office: Office, person: Int, joined: [Size]) -> Bool {
  every list: Size {
    every other in 0..32 {
      is_on(lists, other, list)
        == (other < person and office.is_on(other, list) or other == person and joined.has(list))
    }
  }
}

// One more message wouldn't overflow anyone's count.
spec fn has_room(office: Office) -> Bool {
  every colleague in office.colleagues { colleague.unread < Int.max_value() }
}

// Replies

spec fn share_a_list(lists: [People], one: Int, other: Int) -> Bool {
  any list in 0..lists.size { has(lists[list], one) and has(lists[list], other) }
}

spec fn Search.reaches(self, writers: People, sender: Int, reader: Int) -> Bool {
  has(writers, sender) and sender != reader and share_a_list(@lists, sender, reader)
}

spec fn Search.received(self, writers: People, reader: Int) -> Int {
  range_list(0, 32).count(sender => @reaches(writers, sender, reader))
}

spec fn Search.is_sent_by(self, mail: Mail, writers: People) -> Bool {
  every reader in 0..32 {
    has(mail.has_any, reader) == (@received(writers, reader) >= 1)
      and has(mail.has_several, reader) == (@received(writers, reader) >= 2)
  }
}

proof fn one_more_sender(search: Search, mail: Mail, done: People, sender: Int, readers: People) {
  require search.is_sent_by(mail, done) and 0 <= sender < 32 and not has(done, sender)
  require every reader in 0..32 {
    has(readers, reader) == share_a_list(search.lists, sender, reader)
  }

  spec writer = u32(1) <<% sender
  claim search.is_sent_by(mail.delivered_to(readers & ~writer), done | writer)

  prove every reader in 0..32 {
    search.received(done | writer, reader)
      == search.received(done, reader) + Int(has(readers & ~writer, reader))
  } by {
    count_differs_at(
      range_list(0, 32),
      sender,
      other => search.reaches(done | writer, other, reader),
      other => search.reaches(done, other, reader),
    )
  }
}

proof fn provoked_matches(search: Search, mail: Mail, office: Office) {
  require stands_for(search, mail, office)
  claim every person in 0..32 {
    has(search.provoked(mail), person) == office.is_typing(person)
  }

  claim (search.provoked(mail) == 0) == office.is_silent()
}

spec fn unread_of(office: Office, person: Size) -> Int {
  office.colleagues.get(person)?.unread else 0
}

proof fn inbox_matches(search: Search, mail: Mail, office: Office, reader: Size) {
  require stands_for(search, mail, office) and reader < 32
  claim search.received(search.provoked(mail), reader) == unread_of(office.after_replies(), reader)

  provoked_matches(search, mail, office)
  size = office.colleagues.size
  prove every sender in 0..32 {
    share_a_list(search.lists, sender, reader)
      == (sender < size
        and reader < size
        and office.colleagues[reader].hears(office.colleagues[sender]))
  }

  range_list_join(0, size, 32)
}

proof fn replies_match(search: Search, mail: Mail, office: Office) {
  require stands_for(search, mail, office)
  claim stands_for(search, search.after_replies(mail), office.after_replies())
  claim has_room(office.after_replies())

  prove every reader in 0..32 {
    search.received(search.provoked(mail), reader) == unread_of(office.after_replies(), reader)
  } by {
    inbox_matches(search, mail, office, reader)
  }
}

// Moves

spec fn begins_win(office: Office, move: Move, length: Int, may_write: Bool) -> Bool {
  (may_write or move is :remove(_, _))
    and office.allows(move)
    and office.after_move(move) returns _
    and can_end_in(office.after_move(move).after_replies(), length - 1, may_write)
}

proof fn writing_matches(search: Search, mail: Mail, office: Office, list: Size) {
  require stands_for(search, mail, office) and has_room(office) and list < search.lists.size

  spec written = mail.delivered_to(search.lists[list])
  claim office.allows(:write(list)) == (search.lists[list] != 0)
  claim office.after_move(:write(list)) returns _
  claim stands_for(
    search,
    search.after_replies(written),
    office.after_move(:write(list)).after_replies(),
  )
  claim has_room(office.after_move(:write(list)).after_replies())

  replies_match(search, written, office.after_move(:write(list)))
}

proof fn removing_matches(
  was: Search,
  now: Search,
  mail: Mail,
  office: Office,
  person: Size,
  list: Size,
) {
  require stands_for(was, mail, office) and person < max_people and is_on(was.lists, person, list)
  require now.answer_anything == was.answer_anything
  require now.lists == was.lists.with_item_at(list, was.lists[list] & ~(u32(1) <<% person))

  spec move = Move.remove(person, list)
  claim office.allows(move) and office.after_move(move) returns _
  claim stands_for(now, now.after_replies(mail), office.after_move(move).after_replies())
  claim has_room(office.after_move(move).after_replies())

  replies_match(now, mail, office.after_move(move))
}

// Dying out

spec fn Search.quiet_within(self, mail: Mail, rounds: Int) -> Bool {
  @provoked(mail) == 0 or (rounds > 0 and @quiet_within(@after_replies(mail), rounds - 1))
}

spec fn Search.ever_quiet(self, mail: Mail) -> Bool {
  any rounds: Rounds { @quiet_within(mail, rounds.count) }
}

spec fn Search.is_as_near_silence(self, mail: Mail, other: Mail) -> Bool {
  every rounds: Rounds {
    if @quiet_within(other, rounds.count) { @quiet_within(mail, rounds.count) }
  }
}

proof fn more_rounds(search: Search, mail: Mail, rounds: Int) {
  claim if search.quiet_within(mail, rounds - 1) { search.quiet_within(mail, rounds) }

  if rounds > 0 { more_rounds(search, search.after_replies(mail), rounds - 1) }
}

// If a round brings a storm no nearer to silence, silence isn't coming.
proof fn never_quiet(search: Search, mail: Mail, rounds: Int) {
  require search.provoked(mail) != 0 and search.is_as_near_silence(mail, search.after_replies(mail))
  claim not search.quiet_within(mail, rounds)

  if rounds > 0 { never_quiet(search, mail, rounds - 1) }
}

proof fn one_round_closer(search: Search, mail: Mail, remembered: Mail) {
  require search.provoked(mail) != 0 and search.is_as_near_silence(mail, remembered)

  spec next = search.after_replies(mail)
  claim search.ever_quiet(next) == search.ever_quiet(mail)
  claim search.is_as_near_silence(next, remembered)
  claim if next == remembered { not search.ever_quiet(mail) }

  prove every rounds: Rounds {
    if search.quiet_within(mail, rounds.count) { search.quiet_within(next, rounds.count) }
  } by {
    more_rounds(search, next, rounds.count)
  }

  prove every rounds: Rounds {
    if search.quiet_within(next, rounds.count) {
      search.quiet_within(mail, Rounds { count: max(rounds.count, 0) + 1 }.count)
    }
  }

  if next == remembered {
    prove every rounds: Rounds { not search.quiet_within(mail, rounds.count) } by {
      never_quiet(search, mail, rounds.count)
    }
  }
}

proof fn same_rounds(search: Search, mail: Mail, office: Office, rounds: Int) {
  require stands_for(search, mail, office)
  claim search.quiet_within(mail, rounds) == falls_silent_within(office, rounds)

  provoked_matches(search, mail, office)
  replies_match(search, mail, office)
  if rounds > 0 {
    same_rounds(search, search.after_replies(mail), office.after_replies(), rounds - 1)
  }
}

proof fn same_fate(search: Search, mail: Mail, office: Office) {
  require stands_for(search, mail, office)
  claim search.ever_quiet(mail) == ending.dies_out(office)

  prove every rounds: Rounds {
    search.quiet_within(mail, rounds.count) == falls_silent_within(office, rounds.count)
  } by {
    same_rounds(search, mail, office, rounds.count)
  }
}
