// Draws the office that's being built, on a honeycomb in which each spot is a button.
import ./board { Hub, Rug, Wire }
import ./floor { Floor }
import ./layout { Point }
import ./office { Colleague }
import ./person { Person }
import ./plan { Place, Plan, row_size, spot_count }
import ./roster { Roster }
import ./storm { list_names }
import ./workshop

const hexagon = "M0-94L81-47V47L0 94L-81 47V-47z"

fn middle_of(place: Place) -> Point { layout.point_of(plan.spot_at(place)) }

// The wires have no scissors to make room for, so people and lists are drawn larger than in a game.
fn enlarged_at(at: Point) -> Text { "translate({at.x} {at.y}) scale(1.2)" }

pub view Honeycomb(built: Plan, names: Roster) {
  live drawn = built.floor()

  // Tab stops at just one spot, and the arrows move from there.
  var cursor: Place = 0
  live faults = built.faults()
  live desks = @drawn.desks.map(layout.point_of)
  live hubs = @drawn.hubs.map(layout.point_of)

  // A key that's held down repeats, but it's still one press.
  fn hear_key(event: KeyEvent, place: Place) {
    if event.key is "Enter" | " " {
      if not event.repeat { workshop.use_tool(place) }
    } else {
      if event.alt or event.meta { return }
      Window.focus("spot-{reached_by(event.key, place) else return}")
    }

    event.prevent_default()
  }

  <svg class="honeycomb" viewBox="-88 -100 1111 788" role="group" aria-label="The office">
    for place in 0..spot_count {
      is_at_fault = @faults.has(Place(place))
      <path
        id="spot-{place}"
        class="spot"
        class.taken={built.spots[place] != :nothing}
        class.fault={is_at_fault}
        aria-description={if is_at_fault { "At fault" }}
        d={hexagon}
        transform="translate({middle_of(place).x} {middle_of(place).y})"
        role="button"
        tabindex={if place == @cursor { 0 } else { -1 }}
        aria-label="{plan.label_of(place)}: {contents(@drawn, names, place)}"
        on.focus={@cursor = place}
        on.click={workshop.use_tool(place)}
        on.keydown={hear_key(event, place)}
      />
    }
    <g class="pieces" aria-hidden="true">
      for list, hub in @hubs key list {
        <Rug list={list} hub={hub} desks={@drawn.opening.members(list).map(it => @desks[it])}/>
      }
      for list, hub in @hubs key list {
        <g class="list-{list}">
          for member in @drawn.opening.members(list) { <Wire from={hub} to={@desks[member]}/> }
          <g transform={enlarged_at(hub)}><Hub list={list}/></g>
        </g>
      }
      for number, colleague in @drawn.opening.colleagues key number {
        <g transform={enlarged_at(@desks[number])}>
          <Person
            name={storm.name_on(@drawn, names, number)}
            colleague={Colleague { ..colleague, unread: 0, is_resting: @drawn.has_written(number) }}
            at={Point { x: 0.0, y: 0.0 }}
          />
        </g>
      }
    </g>
  </svg>
}

// Where an arrow key leads, which is nowhere new at an edge. That's none for any other key.
fn reached_by(key: Str, from: Place) -> Place? {
  across = from % row_size
  match key {
    "ArrowLeft" => if across > 0 { from - 1 } else { from }
    "ArrowRight" => if across < row_size - 1 { from + 1 } else { from }
    "ArrowUp" => Place.of(from - row_size) else from
    "ArrowDown" => Place.of(from + row_size) else from
    else => none
  }
}

fn contents(drawn: Floor, names: Roster, place: Place) -> Text {
  spot = plan.spot_at(place)
  if drawn.hubs.find(spot) is some(list) {
    return "the {list_names[list]} list, with {drawn.opening.members(list).size.with_noun("person", "people")}"
  }

  number = drawn.desks.find(spot) else return "empty"
  colleague = drawn.opening.colleagues[number]
  habit = if colleague.habit == :answers_anything { "anything" } else { "exactly one" }
  lists = colleague.lists.map(list => list_names[list])
  where_on = if lists.is_empty() { "no list" } else { lists.join(" and ") }
  written = if drawn.has_written(number) { ", has just written" } else { "" }
  "{storm.name_on(drawn, names, number)}, answers {habit}, on {where_on}{written}"
}
