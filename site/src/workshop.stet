// All that the player can do to the office that they're building.
import router
import extra/undo
import ./draft { Draft, Subject }
import ./link
import ./plan { Mark, Place }
import ./roster { Name }
import ./route

pub table Tool | label: Str {
  list         | "List"
  picky        | "Answers exactly one"
  eager        | "Answers anything"
  wrote        | "Has just written"
  erase        | "Erase"
}

pub var tool = Tool.list

// Why the last change was turned down.
pub var refusal: Text? = none

var history = undo.History<Draft>.new(max_steps: Size.largest())

pub live can_undo = @history.can_undo()

pub live draft: Draft? = if route.destination is :build(draft) { draft } else { none }

// Each change replaces the address, so an address that comes any other way is another office.
task start_afresh {
  restart on router.url, router.arrival

  if router.arrival == :replaced { return }
  @history.clear()
  @refusal = none
  @tool = :list
}

pub fn pick(chosen: Tool) {
  @tool = chosen
  @refusal = none
}

// What a tool makes of a spot, if it can be used there.
fn Tool.applied_to(self, was: Mark) -> Mark? {
  match self {
    :list => Mark.list
    :picky => Mark.person(false, was.has_written)
    :eager => Mark.person(true, was.has_written)
    :wrote if was.is_person => Mark.person(was.is_eager, not was.has_written)
    :wrote => none
    :erase => Mark.nothing
  }
}

pub fn use_tool(place: Place) {
  before = @draft else return
  mark = @tool.applied_to(before.plan.spots[place]) else {
    @refusal = "Only a person can have just written."
    return
  }

  changed = before.plan.with_mark(place, mark) catch excess {
    @refusal = match excess {
      :too_many_people => "An office has room for only {plan.most_people} people."
      :too_many_lists => "An office has room for only {plan.most_lists} lists."
    }

    return
  }

  if changed != before.plan { @history.record(before) }
  keep(before.with_plan(changed))
}

pub fn undo_change() {
  now = @draft else return
  var earlier = copy now
  if @history.undo(edit earlier) { keep(now.undone_to(earlier)) }
}

pub fn set_subject(subject: Subject) {
  before = @draft else return
  keep(Draft { ..before, subject })
}

pub fn set_name(place: Place, name: Name) {
  before = @draft else return
  keep(before.with_name(place, name))
}

fn keep(changed: Draft) {
  @refusal = none
  router.replace(link.build_address(changed))
}
