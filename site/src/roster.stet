// The names that a player gives the people in a built office. A link spells them as "-Jo--Priya".
import unicode

pub const longest_name = 8

// A link has hyphens between its names, so one inside a name is spelled as a non-breaking hyphen.
const inner_hyphen = "\u{2011}"

// A blank one stands for the person's usual name.
pub type Name { pub readonly spelling: Text }
  claim @spelling.char_count() <= 8 and unicode.trim(@spelling) == @spelling
  claim not @spelling.has('-')

pub fn Name.blank() -> Name { Name { spelling: "" } }

// Drops the spaces at either end. Returns none if the rest is too long.
pub fn Name.of(text: Str) -> Name? { Name.read(text.replace("-", inner_hyphen)) }

fn Name.read(spelling: Str) -> Name? {
  proved require not spelling.has('-')

  trimmed = unicode.trim(spelling)
  if trimmed.char_count() <= longest_name { Name { spelling: trimmed } } else { none }
}

pub fn Name.is_blank(self) -> Bool { @spelling.is_empty() }

pub fn Name.text(self) -> Text { @spelling.replace(inner_hyphen, "-") }

// The names are in reading order. Blanks at the end are left off.
pub type Roster { pub readonly names: List<Name> }
  claim @names.is_empty() or not @names[@names.size - 1].is_blank()

pub fn Roster.empty() -> Roster { Roster { names: [] } }

pub fn Roster.of(names: [Name]) -> Roster {
  last = names.find_last_where(name => not name.is_blank()) else return Roster.empty()
  Roster { names: names[..=last] }
}

pub fn Roster.size(self) -> Size { @names.size }

pub fn Roster.name_of(self, person: Size) -> Name { @names.get(person) else Name.blank() }

pub fn Roster.spelling(self) -> Text { @names.map(name => name.spelling).join("-") }

// Returns none if a name is too long, or there are more of them than people.
pub fn Roster.read(spelling: Str, headcount: Size) -> Roster? {
  if spelling.is_empty() { return Roster.empty() }
  parts = spelling.split('-').list()
  if parts.size > headcount { return none }
  var names = List<Name>()
  for part in parts { names.push(try Name.read(part)) }
  Roster.of(names)
}
