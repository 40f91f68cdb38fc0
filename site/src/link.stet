// What the page's address asks for, and the addresses that lead to a draft.
import ./draft { Draft, Subject }
import ./plan { Plan, spells }
import ./roster { Roster }

// The number is none if the address doesn't give one.
pub type Destination = numbered(Int?) | office(Draft) | build(Draft) | damaged

// The parameters of an address, once they've been decoded.
pub data Query {
  office: Text? = none,
  build: Text? = none,
  subject: Text? = none,
  names: Text? = none,
  storm: Text? = none,
}

pub fn Query.destination(self) -> Destination {
  // Marks that spell a plan open that very plan, with the link's subject and names. Any other
  // marks, too long a subject, or names that don't fit, open nothing.
  spec given = if @office is not none { @office } else { @build }
  spec subject = @subject else ""
  spec names = @names else ""
  claim (result is :numbered(_)) == (given is none)
  claim if result is :office(draft) | :build(draft) {
    given is some(marks)
      and spells(marks, draft.plan.spots)
      and draft.subject == subject
      and roster.spells(names, draft.names)
      and roster.fits(names, draft.plan.people().size)
  }

  claim if given is some(marks) and subject.char_count() <= 60 {
    every built: Plan {
      if spells(marks, built.spots) and roster.fits(names, built.people().size) {
        if @office is none { result is :build(_) } else { result is :office(_) }
      }
    }
  }

  claim if given is not none and subject.char_count() > 60 { result == :damaged }

  if @office is some(marks) { return :office(@draft(marks) else return :damaged) }
  if @build is some(marks) { return :build(@draft(marks) else return :damaged) }
  :numbered(@storm?.to_int())
}

fn Query.draft(self, marks: Str) -> Draft? {
  built = try Plan.read(marks)
  Draft {
    plan: built,
    subject: try Subject.of(@subject else ""),
    names: try Roster.read(@names else "", built.people().size),
  }
}

pub fn build_address(draft: Draft) -> Href {
  with_subject_and_names("?build={draft.plan.marks()}", draft)
}

pub fn office_address(draft: Draft) -> Href {
  with_subject_and_names("?office={draft.plan.marks()}", draft)
}

fn with_subject_and_names(start: Href, draft: Draft) -> Href {
  var address = start
  if not draft.subject.is_empty() { address = "{address}&subject={draft.subject}" }
  if draft.names.size() > 0 { address = "{address}&names={draft.names.spelling()}" }
  address
}

// Whoever is sent a link gets the office, subject and names that were built, and so does a reload.
pub proof fn link_opens_what_was_built(draft: Draft) {
  spec query = Query { subject: draft.subject, names: draft.names.spelling() }
  claim Query { ..query, office: draft.plan.marks() }.destination() == :office(draft)
  claim Query { ..query, build: draft.plan.marks() }.destination() == :build(draft)

  roster.names_read_back(draft.names, draft.plan.people().size)
}
