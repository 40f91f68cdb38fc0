// An office that a player builds, on a honeycomb of five rows of six spots. A link spells it as its
// marks, such as "xAoxxx-omoxxx-xooxxx-xxxxxx-xxxxxx".
import ./floor { Floor, Seat, Spot }

pub const row_count = 5
pub const row_size = 6
pub const spot_count = row_count * row_size
pub const most_people = 14
pub const most_lists = 6

// Each row's letters are followed by a hyphen, apart from the last's.
const group_size = row_size + 1
const marks_size = row_count * group_size - 1

// Spots are numbered in reading order.
pub type Place = Int where 0 <= it < spot_count

pub table Mark | letter: u8 | is_person: Bool | is_eager: Bool | has_written: Bool {
  nothing      | 'x'        | false           | false          | false
  list         | 'm'        | false           | false          | false
  picky        | 'o'        | true            | false          | false
  eager        | 'a'        | true            | true           | false
  picky_writer | 'O'        | true            | false          | true
  eager_writer | 'A'        | true            | true           | true
}

pub fn Mark.person(is_eager: Bool, has_written: Bool) -> Mark {
  claim result.is_person and result.is_eager == is_eager and result.has_written == has_written

  if is_eager {
    if has_written { :eager_writer } else { :eager }
  } else {
    if has_written { :picky_writer } else { :picky }
  }
}

pub type Excess = too_many_people | too_many_lists

pub type Plan { pub readonly spots: List<Mark> }
  claim @spots.size == 30
  claim @spots.count(mark => mark.is_person) <= 14 and @spots.count(mark => mark == :list) <= 6

pub fn Plan.empty() -> Plan {
  claim every mark in result.spots { mark == :nothing }

  Plan { spots: List.filled(spot_count, Mark.nothing) }
}

fn Plan.of(take spots: List<Mark>) -> Plan {
  proved require spots.size == spot_count

  if spots.count(mark => mark.is_person) > most_people { fail Excess.too_many_people }
  if spots.count(mark => mark == :list) > most_lists { fail Excess.too_many_lists }
  Plan { spots }
}

// The plan with one spot changed, unless that would make a fifteenth person or a seventh list.
pub fn Plan.with_mark(self, place: Place, mark: Mark) -> Plan {
  spec was = @spots[place]
  claim fails
    == (mark.is_person and not was.is_person and @spots.count(it => it.is_person) == 14
      or mark == :list and was != :list and @spots.count(it => it == :list) == 6)
  claim if succeeds { result.spots == @spots.with_item_at(place, mark) }

  var spots = @spots
  spots[place] = mark
  Plan.of(spots)
}

// The text is these spots' letters, in five groups of six that are joined by hyphens.
pub spec fn spells(text: [u8], spots: [Mark]) -> Bool {
  text.size == 34
    and spots.size == 30
    and (every gap in 1..5 { text[gap * 7 - 1] == '-' })
    and every place, mark in spots { text[place + place / 6] == mark.letter }
}

pub fn Plan.marks(self) -> Text {
  claim spells(result, @spots)

  var text = ""
  for place, mark in @spots {
    invariant text.size == if place == 0 { 0 } else { place + (place - 1) / 6 }
    invariant every gap in 1..5 {
      if gap * 6 < place { text[gap * 7 - 1] == '-' }
    }

    // Each letter comes after one hyphen for each row above it.
    invariant every done in 0..place { text[done + done / 6] == @spots[done].letter }

    if place > 0 and place % row_size == 0 { text.push('-') }
    text.push(mark.letter)
  }

  text
}

// Returns none if the marks have any other form, or are over a limit.
pub fn Plan.read(marks: Str) -> Plan? {
  claim if result is some(plan) { spells(marks, plan.spots) }
  claim every plan: Plan {
    if spells(marks, plan.spots) { result == plan }
  }

  if marks.size != marks_size { return none }
  for gap in 1..row_count {
    if marks[gap * group_size - 1] != '-' { return none }
  }

  var spots = List<Mark>()
  for place in 0..spot_count {
    spots.push(try Mark.all.first_where(mark => mark.letter == marks[place + place / row_size]))
  }

  Plan.of(spots) catch _ { return none }
}

// A plan's marks give back that very plan, so no two plans have the same marks.
pub proof fn marks_read_back(plan: Plan) { claim Plan.read(plan.marks()) == plan }

// The second and fourth rows are set half a spot to the right.
pub fn spot_at(place: Place) -> Spot {
  row = place / row_size
  Spot { column: place % row_size * 2 + row % 2, row }
}

// What the player calls a spot. Rows and spots count from 1.
pub fn label_of(place: Place) -> Text { "Row {place / row_size + 1}, spot {place % row_size + 1}" }

fn Plan.places_of(self, fits: fn(Mark) -> Bool) -> List<Place> {
  var places = List<Place>()
  for place, mark in @spots {
    if fits(mark) { places.push(place) }
  }

  places
}

// Where each person is, and where each list is, by their numbers.
pub fn Plan.people(self) -> List<Place> {
  claim every place: Place { result.has(place) == @spots[place].is_person }
  claim every later in 0..result.size {
    every earlier in 0..later { result[earlier] < result[later] }
  }

  @places_of(mark => mark.is_person)
}

pub fn Plan.lists(self) -> List<Place> {
  claim every place: Place { result.has(place) == (@spots[place] == :list) }
  claim every later in 0..result.size {
    every earlier in 0..later { result[earlier] < result[later] }
  }

  @places_of(mark => mark == :list)
}

pub fn Plan.floor(self) -> Floor {
  claim result.desks == @people().map(spot_at) and result.hubs == @lists().map(spot_at)
  claim result.opening.colleagues.size == result.desks.size

  // Each person has the habit that their mark gives, and is on just the lists next to them. Those
  // who have just written are the ones who send round 0's mail.
  claim every person, place in @people() {
    colleague = result.opening.colleagues[person]
    (colleague.habit == :answers_anything) == @spots[place].is_eager
      and colleague.is_provoked() == @spots[place].has_written
      and every list: Size {
        colleague.lists.has(list)
          == (list < result.hubs.size and result.hubs[list].is_next_to(spot_at(place)))
      }
  }

  seats = @people().map(place => Seat {
    desk: spot_at(place),
    is_eager: @spots[place].is_eager,
    has_written: @spots[place].has_written,
  })

  Floor.of(@lists().map(spot_at), seats)
}

// The people who have no list next to them, and the lists that have nobody.
pub fn Plan.faults(self) -> List<Place> {
  claim every place: Place { result.has(place) == @is_at_fault(place) }

  (people, lists) = (@people(), @lists())
  people.filter(place => is_apart(place, lists)) + lists.filter(place => is_apart(place, people))
}

pub spec fn Plan.is_at_fault(self, place: Place) -> Bool {
  @spots[place] != :nothing and not any other: Place {
    spot_at(other).is_next_to(spot_at(place))
      and if @spots[place] == :list { @spots[other].is_person } else { @spots[other] == :list }
  }
}

fn is_apart(place: Place, others: [Place]) -> Bool {
  not others.any(other => spot_at(other).is_next_to(spot_at(place)))
}

// The plan of a storm's floor. Every storm's fits, though some have to move half a spot right.
pub fn Plan.copy_of(floor: Floor) -> Plan {
  var spots = List.filled(spot_count, Mark.nothing)
  for hub in floor.hubs { spots[place_of(hub)] = :list }
  for person, colleague in floor.opening.colleagues {
    spots[place_of(floor.desks[person])] =
      Mark.person(colleague.habit == :answers_anything, floor.has_written(person))
  }

  Plan.of(spots) catch _ { panic("a floor is over a limit") }
}

fn place_of(spot: Spot) -> Place {
  across = (spot.column + 1 - spot.row % 2) / 2
  if across >= row_size { panic("a floor is too wide") }
  spot.row * row_size + across
}
