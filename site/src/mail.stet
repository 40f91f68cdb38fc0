// The envelopes that fly along the wires. Their style sheet moves them.
import ./layout { Layout, Point }
import ./session

pub view Mail(plan: Layout) {
  <g aria-hidden="true" class.hurried={session.is_hurried} key={session.latest.number}>
    if session.beat == :moving and session.latest.move is some(:write(list)) {
      hub = plan.hubs[list]
      <g class="yours">
        for member in session.latest.deciding.members(list) {
          desk = plan.desks[member]
          <Envelope from={hub} via={hub.toward(desk, 0.5)} to={desk}/>
        }
      </g>
    }
    if session.beat == :replying {
      for at, delivery in session.latest.deliveries() key at {
        <Envelope
          from={plan.desks[delivery.sender]}
          via={plan.hubs[delivery.list]}
          to={plan.desks[delivery.reader]}
        />
      }
    }
  </g>
}

view Envelope(from: Point, via: Point, to: Point) {
  <path
    class="envelope"
    d="M-19-13h38v26h-38zM19-13 0 2-19-13"
    style.--from="{from.x}px {from.y}px"
    style.--via="{via.x}px {via.y}px"
    style.--to="{to.x}px {to.y}px"
  />
}
