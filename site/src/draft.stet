// A storm that a player is building: how it's edited, how an edit is undone, and how it's played.
import ./plan { Place, Plan }
import ./roster { Name, Roster }
import ./storm { Storm }

pub const longest_subject = 60

pub type Subject = Text where it.char_count() <= longest_subject

// All that a link carries.
pub data Draft { plan: Plan, subject: Subject = "", names: Roster = Roster.empty() }
  where names.size() <= plan.people().size

pub fn Draft.copy_of(storm: Storm) -> Draft {
  copied = match storm.id {
    :numbered(_) => Plan.copy_of(storm.floor)
    :custom(built) => built
  }

  Draft { plan: copied, subject: storm.subject, names: storm.names }
}

// This is blank where there's nobody.
pub fn Draft.name_at(self, place: Place) -> Name {
  @names.name_of(@plan.people().find(place) else return Name.blank())
}

pub fn Draft.with_name(self, place: Place, name: Name) -> Draft {
  claim result.plan == @plan and result.subject == @subject
  claim every other: Place {
    result.name_at(other)
      == if other == place and @plan.spots[place].is_person { name } else { @name_at(other) }
  }

  @staffed(@plan, other => if other == place { name } else { @name_at(other) })
}

// Whoever is still on their spot keeps their name, though their number may change.
pub fn Draft.with_plan(self, changed: Plan) -> Draft {
  claim result.plan == changed and result.subject == @subject
  claim every place: Place {
    stays = @plan.spots[place].is_person and changed.spots[place].is_person
    result.name_at(place) == if stays { @name_at(place) } else { Name.blank() }
  }

  @staffed(changed, place => @name_at(place))
}

// Someone who's brought back has their name again, and names that were typed since then stay.
pub fn Draft.undone_to(self, earlier: Draft) -> Draft {
  claim result.plan == earlier.plan and result.subject == @subject
  claim every place: Place {
    stays = @plan.spots[place].is_person and earlier.plan.spots[place].is_person
    result.name_at(place) == if stays { @name_at(place) } else { earlier.name_at(place) }
  }

  @staffed(earlier.plan, place => {
    if @plan.spots[place].is_person { @name_at(place) } else { earlier.name_at(place) }
  })
}

fn Draft.staffed(self, built: Plan, name_for: fn(Place) -> Name) -> Draft {
  Draft { plan: built, subject: @subject, names: Roster.of(built.people().map(name_for)) }
}

pub fn Draft.storm(self, par: Size) -> Storm {
  claim result.id == :custom(@plan) and result.floor == @plan.floor() and result.par == par
  claim every person, place in @plan.people() { result.names.name_of(person) == @name_at(place) }

  Storm {
    id: :custom(@plan),
    subject: @subject,
    body: "This one isn't my fault. Somebody built it on purpose.",
    advice: "Somebody built this office, and dares you to end its storm in {par.with_noun("move", "moves")}.",
    floor: @plan.floor(),
    names: @names,
    par,
  }
}

// A game is played on a storm's floor, judged by its par, and saved under its id.
pub proof fn names_never_change_a_storm(draft: Draft, place: Place, name: Name, par: Size) {
  spec renamed = draft.with_name(place, name).storm(par)
  claim renamed == Storm { ..draft.storm(par), names: renamed.names }
}
