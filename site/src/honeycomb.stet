// Draws the office that's being built, with a button over each of its spots.
import ./board { Hub, Rug, Wire }
import ./floor { Floor }
import ./layout { Point }
import ./office { Colleague }
import ./person { Person }
import ./plan { Place, Plan, row_size, spot_count }
import ./storm { list_names }
import ./workshop

const hexagon = "M0-94L81-47V47L0 94L-81 47V-47z"

fn middle_of(place: Place) -> Point { layout.point_of(plan.spot_at(place)) }

// The wires have no scissors to make room for, so people and lists are drawn larger than in a game.
fn enlarged_at(at: Point) -> Text { "translate({at.x} {at.y}) scale(1.2)" }

pub view Honeycomb(built: Plan) {
  live drawn = built.floor()
  live faults = built.faults()
  live desks = @drawn.desks.map(layout.point_of)
  live hubs = @drawn.hubs.map(layout.point_of)

  <svg class="honeycomb" viewBox="-88 -100 1111 788" role="group" aria-label="The office">
    <g aria-hidden="true">
      for place in 0..spot_count {
        <path class="cell" d={hexagon} transform="translate({middle_of(place).x} {middle_of(place).y})"/>
      }
      for list, hub in @hubs key list {
        <Rug list={list} hub={hub} desks={@drawn.opening.members(list).map(it => @desks[it])}/>
      }
      for list, hub in @hubs key list {
        <g class="list-{list}">
          for member in @drawn.opening.members(list) { <Wire from={hub} to={@desks[member]}/> }
          <g transform={enlarged_at(hub)}><Hub list={list}/></g>
        </g>
      }
      for number, colleague in @drawn.opening.colleagues key number {
        <g transform={enlarged_at(@desks[number])}>
          <Person
            name={storm.name_on(@drawn, number)}
            colleague={Colleague { ..colleague, unread: 0, is_resting: colleague.is_provoked() }}
            at={Point { x: 0.0, y: 0.0 }}
          />
        </g>
      }
    </g>
    for place in 0..spot_count {
      <path
        id="spot-{place}"
        class="spot"
        class.fault={@faults.has(place)}
        aria-description={if @faults.has(place) { "At fault" }}
        d={hexagon}
        transform="translate({middle_of(place).x} {middle_of(place).y})"
        role="button"
        aria-label="Row {place / row_size + 1}, spot {place % row_size + 1}: {contents(@drawn, place)}"
        on.click={workshop.use_tool(place)}
      />
    }
  </svg>
}

fn contents(drawn: Floor, place: Place) -> Text {
  spot = plan.spot_at(place)
  if drawn.hubs.find(spot) is some(list) {
    return "the {list_names[list]} list, with {drawn.opening.members(list).size.with_noun("person", "people")}"
  }

  number = drawn.desks.find(spot) else return "empty"
  colleague = drawn.opening.colleagues[number]
  habit = if colleague.habit == :answers_anything { "anything" } else { "exactly one" }
  lists = colleague.lists.map(list => list_names[list])
  where_on = if lists.is_empty() { "no list" } else { lists.join(" and ") }
  written = if colleague.is_provoked() { ", has just written" } else { "" }
  "{storm.name_on(drawn, number)}, answers {habit}, on {where_on}{written}"
}
