// The names that a player gives the people in a built office. A link spells them as "-Jo--Priya".
import unicode

pub const longest_name = 8

// A link has hyphens between its names, so one inside a name is spelled as a non-breaking hyphen.
const inner_hyphen = "\u{2011}"

// A blank one stands for the person's usual name.
pub type Name { pub readonly spelling: Text }
  claim @spelling.char_count() <= 8 and unicode.trim(@spelling) == @spelling
  claim not @spelling.has('-')

pub fn Name.blank() -> Name { Name { spelling: "" } }

// Drops the spaces at either end. Returns none if the rest is too long.
pub fn Name.of(text: Str) -> Name? { Name.read(text.replace("-", inner_hyphen)) }

fn Name.read(spelling: Str) -> Name? {
  proved require not spelling.has('-')

  trimmed = unicode.trim(spelling)
  if trimmed.char_count() <= longest_name { Name { spelling: trimmed } } else { none }
}

pub fn Name.is_blank(self) -> Bool { @spelling.is_empty() }

pub fn Name.text(self) -> Text { @spelling.replace(inner_hyphen, "-") }

// The names are in reading order. Blanks at the end are left off.
pub type Roster { pub readonly names: List<Name> }
  claim @names.is_empty() or not @names[@names.size - 1].is_blank()

pub fn Roster.empty() -> Roster { Roster { names: [] } }

pub fn Roster.of(names: [Name]) -> Roster {
  claim result.size() <= names.size
  claim every person: Size {
    result.name_of(person) == (names.get(person) else Name.blank())
  }

  last = names.find_last_where(name => not name.is_blank()) else return Roster.empty()
  Roster { names: names[..=last] }
}

pub fn Roster.size(self) -> Size { @names.size }

pub fn Roster.name_of(self, person: Size) -> Name { @names.get(person) else Name.blank() }

pub fn Roster.spelling(self) -> Text { @names.map(name => name.spelling).join("-") }

// No name is too long, and there are no more of them than people.
pub spec fn fits(spelling: Str, headcount: Size) -> Bool {
  parts = spelling.split('-').remaining()
  spelling.is_empty()
    or parts.size <= headcount and every part in parts { unicode.trim(part).char_count() <= 8 }
}

// Each person's name is the part of the text that's in their place.
pub spec fn spells(spelling: Str, roster: Roster) -> Bool {
  parts = spelling.split('-').remaining()
  every person: Size {
    roster.name_of(person).spelling
      == if person < parts.size { unicode.trim(parts[person]) } else { "" }
  }
}

pub fn Roster.read(spelling: Str, headcount: Size) -> Roster? {
  claim (result is not none) == fits(spelling, headcount)
  claim if result is some(roster) { spells(spelling, roster) and roster.size() <= headcount }

  if spelling.is_empty() { return Roster.empty() }
  parts = spelling.split('-').list()
  if parts.size > headcount { return none }
  var names = List<Name>()
  for part in parts { names.push(try Name.read(part)) }
  Roster.of(names)
}

// No name is lost or changed by a link, or handed to someone else.
pub proof fn names_read_back(roster: Roster, headcount: Size) {
  require roster.size() <= headcount
  claim Roster.read(roster.spelling(), headcount) == roster

  // No spelling has a hyphen, so the text splits just where it was joined.
  spec spellings = roster.names.map(name => name.spelling)
  if roster.size() > 0 { prove roster.spelling().split('-').remaining() == spellings }

  if Roster.read(roster.spelling(), headcount) is some(found) {
    prove every person: Size { found.name_of(person) == roster.name_of(person) }
    same_names_same_roster(found, roster)
  }
}

// This holds since neither ends in a blank.
proof fn same_names_same_roster(one: Roster, other: Roster) {
  require every person: Size { one.name_of(person) == other.name_of(person) }
  claim one == other
}
