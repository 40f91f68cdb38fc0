// What the page's address asks for.
import ./plan { Place, Plan, spells }
import ./roster { Name, Roster }
import ./storm { Storm }

pub const longest_subject = 60

pub type Subject = Text where it.char_count() <= longest_subject

// All that a link carries.
pub data Draft { plan: Plan, subject: Subject = "", names: Roster = Roster.empty() }
  where names.size() <= plan.people().size

// The number is none if the address doesn't give one.
pub type Destination = numbered(Int?) | office(Draft) | build(Draft) | damaged

// The parameters of an address, once they've been decoded.
pub data Query {
  office: Text? = none,
  build: Text? = none,
  subject: Text? = none,
  names: Text? = none,
  storm: Text? = none,
}

pub fn Query.destination(self) -> Destination {
  // Marks that spell a plan open that very plan, with the link's subject and names. Any other
  // marks, too long a subject, or names that don't fit, open nothing.
  spec given = if @office is not none { @office } else { @build }
  spec words = @subject else ""
  spec cast = @names else ""
  claim (result is :numbered(_)) == (given is none)
  claim if result is :office(draft) | :build(draft) {
    given is some(marks)
      and spells(marks, draft.plan.spots)
      and draft.subject == words
      and roster.spells(cast, draft.names)
      and roster.fits(cast, draft.plan.people().size)
  }

  claim if given is some(marks) and words.char_count() <= 60 {
    every built: Plan {
      if spells(marks, built.spots) and roster.fits(cast, built.people().size) {
        if @office is none { result is :build(_) } else { result is :office(_) }
      }
    }
  }

  claim if given is not none and words.char_count() > 60 { result == :damaged }

  if @office is some(marks) { return :office(@draft(marks) else return :damaged) }
  if @build is some(marks) { return :build(@draft(marks) else return :damaged) }
  :numbered(@storm?.to_int())
}

fn Query.draft(self, marks: Str) -> Draft? {
  built = try Plan.read(marks)
  Draft {
    plan: built,
    subject: try Subject.of(@subject else ""),
    names: try Roster.read(@names else "", built.people().size),
  }
}

pub fn Draft.copy_of(storm: Storm) -> Draft {
  copied = match storm.id {
    :numbered(_) => Plan.copy_of(storm.floor)
    :custom(built) => built
  }

  Draft { plan: copied, subject: storm.subject, names: storm.names }
}

// This is blank where there's nobody.
pub fn Draft.name_at(self, place: Place) -> Name {
  @names.name_of(@plan.people().find(place) else return Name.blank())
}

pub fn Draft.with_name(self, place: Place, name: Name) -> Draft {
  claim result.plan == @plan and result.subject == @subject
  claim every other: Place {
    result.name_at(other)
      == if other == place and @plan.spots[place].is_person { name } else { @name_at(other) }
  }

  @staffed(@plan, other => if other == place { name } else { @name_at(other) })
}

// Whoever is still on their spot keeps their name, though their number may change.
pub fn Draft.with_plan(self, changed: Plan) -> Draft {
  claim result.plan == changed and result.subject == @subject
  claim every place: Place {
    stays = @plan.spots[place].is_person and changed.spots[place].is_person
    result.name_at(place) == if stays { @name_at(place) } else { Name.blank() }
  }

  @staffed(changed, place => @name_at(place))
}

// Someone who's brought back has their name again, and names that were typed since then stay.
pub fn Draft.undone_to(self, earlier: Draft) -> Draft {
  claim result.plan == earlier.plan and result.subject == @subject
  claim every place: Place {
    stays = @plan.spots[place].is_person and earlier.plan.spots[place].is_person
    result.name_at(place) == if stays { @name_at(place) } else { earlier.name_at(place) }
  }

  @staffed(earlier.plan, place => {
    if @plan.spots[place].is_person { @name_at(place) } else { earlier.name_at(place) }
  })
}

fn Draft.staffed(self, built: Plan, name_for: fn(Place) -> Name) -> Draft {
  Draft { plan: built, subject: @subject, names: Roster.of(built.people().map(name_for)) }
}

pub fn Draft.build_address(self) -> Href { @with_words("?build={@plan.marks()}") }

pub fn Draft.office_address(self) -> Href { @with_words("?office={@plan.marks()}") }

fn Draft.with_words(self, start: Href) -> Href {
  var address = start
  if not @subject.is_empty() { address = "{address}&subject={@subject}" }
  if @names.size() > 0 { address = "{address}&names={@names.spelling()}" }
  address
}

pub fn Draft.storm(self, par: Size) -> Storm {
  claim result.id == :custom(@plan) and result.floor == @plan.floor() and result.par == par
  claim every person, place in @plan.people() { result.names.name_of(person) == @name_at(place) }

  Storm {
    id: :custom(@plan),
    subject: @subject,
    body: "This one isn't my fault. Somebody built it on purpose.",
    advice: "Somebody built this office, and dares you to end its storm in {par.with_noun("move", "moves")}.",
    floor: @plan.floor(),
    names: @names,
    par,
  }
}

// Whoever is sent a link gets the office, subject and names that were built, and so does a reload.
pub proof fn link_opens_what_was_built(draft: Draft) {
  spec words = Query { subject: draft.subject, names: draft.names.spelling() }
  claim Query { ..words, office: draft.plan.marks() }.destination() == :office(draft)
  claim Query { ..words, build: draft.plan.marks() }.destination() == :build(draft)

  roster.names_read_back(draft.names, draft.plan.people().size)
}

// A game is played on a storm's floor, judged by its par, and saved under its id.
pub proof fn names_never_change_a_storm(draft: Draft, place: Place, name: Name, par: Size) {
  spec renamed = draft.with_name(place, name).storm(par)
  claim renamed == Storm { ..draft.storm(par), names: renamed.names }
}
