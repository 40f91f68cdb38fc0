// The rules of one round: who replies, who receives each reply, and what the player can do first.
// People and mailing lists are both known by their numbers, which count from zero.

pub type Habit = answers_anything | answers_exactly_one

pub type Move = write(list: Size) | remove(person: Size, list: Size)

pub data Colleague {
  habit: Habit,
  lists: List<Size>,
  // The messages that arrived in the last round. Older ones are forgotten.
  unread: Int = 0,
  is_resting: Bool = false,
}

// This is the whole state of an office, so two that are equal have the same future.
pub data Office { colleagues: List<Colleague> }

// Whether they'll reply in the coming round.
pub fn Colleague.is_provoked(self) -> Bool {
  claim if @is_resting or @unread <= 0 { not result }
  claim if not @is_resting and @unread == 1 { result }
  claim if not @is_resting and @unread > 1 { result == (@habit == :answers_anything) }

  if @is_resting { return false }
  match @habit {
    :answers_anything => @unread >= 1
    :answers_exactly_one => @unread == 1
  }
}

// A reply goes to every list that its sender is on.
pub fn Colleague.hears(self, sender: Colleague) -> Bool {
  claim result == any list in sender.lists { @lists.has(list) }

  @lists.any(list => sender.lists.has(list))
}

pub fn Office.members(self, list: Size) -> List<Size> {
  claim every person: Size { result.has(person) == @is_on(person, list) }
  claim is_ascending(result)

  @everyone_who(colleague => colleague.lists.has(list))
}

// Those who'll reply in the coming round.
pub fn Office.provoked(self) -> List<Size> {
  claim every person: Size { result.has(person) == @is_typing(person) }
  claim is_ascending(result)
  claim result.size == @colleagues.count(colleague => colleague.is_provoked())

  @everyone_who(colleague => colleague.is_provoked())
}

pub spec fn Office.is_on(self, person: Int, list: Size) -> Bool {
  0 <= person < @colleagues.size and @colleagues[person].lists.has(list)
}

pub spec fn Office.is_typing(self, person: Int) -> Bool {
  0 <= person < @colleagues.size and @colleagues[person].is_provoked()
}

// People are listed in order, and so nobody is listed twice.
pub spec fn is_ascending(people: [Size]) -> Bool {
  every later in 0..people.size {
    every earlier in 0..later { people[earlier] < people[later] }
  }
}

fn Office.everyone_who(self, fits: fn(Colleague) -> Bool) -> List<Size> {
  var people = List<Size>()
  for person, colleague in @colleagues {
    if fits(colleague) { people.push(person) }
  }

  people
}

pub fn Office.is_silent(self) -> Bool {
  claim result == every colleague in @colleagues { not colleague.is_provoked() }

  not @colleagues.any(colleague => colleague.is_provoked())
}

// A move has to touch someone, or it would be a way to skip a turn.
pub fn Office.allows(self, move: Move) -> Bool {
  claim if move is :write(list) {
    result == any person in 0..@colleagues.size { @is_on(person, list) }
  }

  claim if move is :remove(person, list) { result == @is_on(person, list) }

  match move {
    :write(list) => @colleagues.any(colleague => colleague.lists.has(list))
    :remove(person, list) => person < @colleagues.size and @colleagues[person].lists.has(list)
  }
}

// The office once the player has moved, and before anyone has replied.
pub fn Office.after_move(self, move: Move) -> Office {
  claim result.colleagues.size == @colleagues.size

  // Each member gets one more message, and nothing else changes.
  claim if move is :write(list) {
    every person, was in @colleagues {
      now = result.colleagues[person]
      now.unread - was.unread == (if was.lists.has(list) { 1 } else { 0 })
        and now == Colleague { ..was, unread: now.unread }
    }
  }

  // One person leaves one list, and keeps the mail that has already arrived. Nothing else changes.
  claim if move is :remove(leaver, list) {
    every person, was in @colleagues {
      now = result.colleagues[person]
      if person != leaver {
        now == was
      } else {
        now == Colleague { ..was, lists: now.lists } and every other: Size {
          now.lists.has(other) == (was.lists.has(other) and other != list)
        }
      }
    }
  }

  match move {
    :write(list) => @after_writing(list)
    :remove(person, list) => @after_removing(person, list)
  }
}

fn Office.after_writing(self, list: Size) -> Office {
  // The solver's proof needs to know that a message can always be written.
  require @colleagues.all(colleague => colleague.unread < Int.max_value())
  claim never panics

  Office {
    colleagues: @colleagues.map(was => {
      Colleague { ..was, unread: if was.lists.has(list) { was.unread + 1 } else { was.unread } }
    }),
  }
}

fn Office.after_removing(self, leaver: Size, list: Size) -> Office {
  var colleagues = @colleagues
  colleagues[leaver].lists.retain(other => other != list)
  Office { colleagues }
}

// The office once everyone who's provoked has replied, all at the same moment.
pub fn Office.after_replies(self) -> Office {
  claim result.colleagues.size == @colleagues.size

  // Those who wrote are the ones who rest, and nobody's habit or lists change.
  claim every person, was in @colleagues {
    now = result.colleagues[person]
    now.is_resting == was.is_provoked() and now.habit == was.habit and now.lists == was.lists
  }

  // An inbox holds one message for each sender, however many lists the two of them share.
  claim every person, was in @colleagues {
    result.colleagues[person].unread == range_list(0, @colleagues.size).count(sender => {
      sender != person and @colleagues[sender].is_provoked() and was.hears(@colleagues[sender])
    })
  }

  // Nobody writes in two rounds running.
  claim every person, was in @colleagues {
    not (was.is_provoked() and result.colleagues[person].is_provoked())
  }

  Office {
    colleagues: List.filled_by(@colleagues.size, person => {
      was = @colleagues[person]
      Colleague { ..was, unread: @senders_to(person).size, is_resting: was.is_provoked() }
    }),
  }
}

// Those whose replies will reach this person in the coming round.
pub fn Office.senders_to(self, person: Size) -> List<Int> {
  claim result == range_list(0, @colleagues.size).filter(sender => @reaches(sender, person))
  claim every at, sender in result {
    0 <= sender < @colleagues.size
      and @reaches(sender, person)
      and every earlier in result[..at] { earlier < sender }
  }

  var senders = List<Int>()
  for sender in 0..@colleagues.size {
    if @reaches(sender, person) { senders.push(sender) }
  }

  senders
}

fn Office.reaches(self, sender: Int, reader: Int) -> Bool {
  writer = @colleagues[sender]
  sender != reader and writer.is_provoked() and @colleagues[reader].hears(writer)
}

// Once nobody is provoked, no more mail arrives, and so nobody is provoked again.
pub proof fn silence_lasts(office: Office) {
  require office.is_silent()
  claim every colleague in office.after_replies().colleagues { colleague.unread == 0 }
  claim office.after_replies().is_silent()
}
