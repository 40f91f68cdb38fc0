// What the page's address asks for.
import ./plan { Plan, spells }

pub const longest_subject = 60

pub type Subject = Text where it.char_count() <= longest_subject

// All that a link carries.
pub data Draft { plan: Plan, subject: Subject = "" }

// The number is none if the address doesn't give one.
pub type Destination = numbered(Int?) | build(Draft) | damaged

// The parameters of an address, once they've been decoded.
pub data Query { build: Text? = none, subject: Text? = none, storm: Text? = none }

pub fn Query.destination(self) -> Destination {
  if @build is some(marks) { return :build(@draft(marks) else return :damaged) }
  :numbered(@storm?.to_int())
}

fn Query.draft(self, marks: Str) -> Draft? {
  Draft { plan: try Plan.read(marks), subject: try Subject.of(@subject else "") }
}

pub fn Draft.build_address(self) -> Href {
  marks = @plan.marks()
  if @subject.is_empty() { "?build={marks}" } else { "?build={marks}&subject={@subject}" }
}
