// A storm is one puzzle, with the names of the people and lists in it.
import ./floor { Floor }
import ./office { Move }
import ./plan { Plan }
import ./roster { Roster }

// A storm that a player has built is known by its plan, whatever its subject and names.
pub type StormId = numbered(Int) | custom(Plan)

pub data Storm {
  id: StormId,
  subject: Text,
  // The email that started it all.
  body: Text,
  advice: Text,
  floor: Floor,
  names: Roster = Roster.empty(),
  // The fewest moves that end it.
  par: Size,
}

pub const list_names: List<Text> = ["kitchen", "sales", "design", "legal", "social", "payroll"]

// Each habit has its own names, so that a colleague behaves the same way in every storm.
const eager_names: List<Text> = [
  "Gary", "Pam", "Raj", "Deb", "Chad", "Lulu", "Vic", "Trish", "Bob", "Gigi", "Max", "Dot", "Hank",
  "Cleo",
]

const picky_names: List<Text> = [
  "Ana", "Ben", "Mei", "Omar", "Ines", "Kofi", "Zoe", "Sven", "Noor", "Theo", "Yuki", "Luis", "Fay",
  "Ivan",
]

// This is none for a name that a player has made up.
pub fn staff_number(name: Str) -> Size? { (eager_names + picky_names).find(name) }

pub fn Storm.title(self) -> Text {
  match @id {
    :numbered(number) => "Storm {number}"
    :custom(_) => "Custom storm"
  }
}

pub fn Storm.name_of(self, person: Size) -> Text { name_on(@floor, @names, person) }

pub fn name_on(floor: Floor, names: Roster, person: Size) -> Text {
  given = names.name_of(person)
  if given.is_blank() { usual_name(floor, person) } else { given.text() }
}

pub fn usual_name(floor: Floor, person: Size) -> Text {
  colleagues = floor.opening.colleagues
  habit = colleagues[person].habit
  rank = colleagues[..person].count(other => other.habit == habit)
  if habit == :answers_anything { eager_names[rank] } else { picky_names[rank] }
}

pub fn Storm.describe(self, move: Move) -> Text {
  match move {
    :write(list) => "Write to {list_names[list]}"
    :remove(person, list) => "Remove {@name_of(person)} from {list_names[list]}"
  }
}
