// All that the player can do to the office that they're building.
import router
import unicode
import extra/undo
import ./draft { Draft, longest_subject }
import ./link
import ./plan { Mark, Place }
import ./roster { Name }
import ./route

pub table Tool | label: Str {
  list         | "List"
  picky        | "Answers exactly one"
  eager        | "Answers anything"
  wrote        | "Has just written"
  erase        | "Erase"
}

pub var tool = Tool.list

// Why the last change was turned down.
pub var refusal: Text? = none

var history = undo.History<Draft>.new(max_steps: Size.largest())

pub live can_undo = @history.can_undo()

live draft: Draft? = if route.destination is :build(draft) { draft } else { none }

// Each change replaces the address, so an address that comes any other way is another office.
task start_afresh {
  restart on router.url, router.arrival

  if router.arrival == :replaced { return }
  @history.clear()
  @refusal = none
  @tool = :list
}

pub fn pick(chosen: Tool) {
  @tool = chosen
  @refusal = none
}

// What a tool makes of a spot, if it can be used there.
fn Tool.applied_to(self, was: Mark) -> Mark? {
  match self {
    :list => Mark.list
    :picky => Mark.person(false, was.has_written)
    :eager => Mark.person(true, was.has_written)
    :wrote if was.is_person => Mark.person(was.is_eager, not was.has_written)
    :wrote => none
    :erase => Mark.nothing
  }
}

pub fn use_tool(place: Place) {
  before = @draft else return
  mark = @tool.applied_to(before.plan.spots[place]) else {
    @refusal = "Only a person can have just written."
    return
  }

  changed = before.plan.with_mark(place, mark) catch excess {
    @refusal = match excess {
      :too_many_people => "An office has room for only {plan.most_people} people."
      :too_many_lists => "An office has room for only {plan.most_lists} lists."
    }

    return
  }

  if changed != before.plan { @history.record(before) }
  keep(before.with_plan(changed))
}

pub fn undo_change() {
  now = @draft else return
  var earlier = copy now
  if @history.undo(edit earlier) { keep(now.undone_to(earlier)) }
}

pub type Entry = typing | paste

// A field that's full takes no typed letter. A paste always goes in, and the whole is cut to fit.
fn cut_to_fit(typed: Str, entry: Entry, before: Str, longest: Size) -> Text {
  is_added_to = typed.size > before.size
    and before.common_prefix(typed).size + before.common_suffix(typed).size >= before.size
  is_refused = entry == :typing and is_added_to and before.char_count() == longest
  if is_refused { before } else { typed.first_chars(longest) }
}

pub fn set_subject(typed: Str, entry: Entry) {
  before = @draft else return
  keep(Draft { ..before, subject: cut_to_fit(typed, entry, before.subject, longest_subject) })
}

// Returns what the field should hold. That keeps a space at the end, since a word may follow it.
pub fn set_name(place: Place, typed: Str, entry: Entry) -> Text {
  before = @draft else return typed
  trimmed = unicode.trim(typed)
  kept = cut_to_fit(trimmed, entry, before.name_at(place).text(), roster.longest_name)
  keep(before.with_name(place, Name.of(kept) else panic("a name was cut too long")))
  if kept == trimmed { typed } else { kept }
}

fn keep(changed: Draft) {
  @refusal = none
  router.replace(link.build_address(changed))
}
