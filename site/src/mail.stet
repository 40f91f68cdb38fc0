// The envelopes that fly along the wires. Their style sheet moves them.
import ./layout { Layout, Point }
import ./session

pub view Mail(layout: Layout) {
  <g aria-hidden="true" class.hurried={session.is_hurried} key={session.latest.number}>
    if session.beat == :moving and session.latest.move is some(:write(list)) {
      hub = layout.hubs[list]
      <g class="yours">
        for member in session.latest.deciding.members(list) {
          desk = layout.desks[member]
          <Envelope from={hub} via={hub.toward(desk, 0.5)} to={desk}/>
        }
      </g>
    }
    if session.beat == :replying {
      for at, delivery in session.latest.deliveries() key at {
        <Envelope
          from={layout.desks[delivery.sender]}
          via={layout.hubs[delivery.list]}
          to={layout.desks[delivery.reader]}
          tilt={(delivery.sender * 3 % 7 - 3) * 9}
        />
      }
    }
  </g>
}

// Each sender's envelopes have their own tilt, so that several on one wire fan out like cards.
view Envelope(from: Point, via: Point, to: Point, tilt: Int = 0) {
  <path
    class="envelope"
    d="M-19-13h38v26h-38zM19-13 0 2-19-13"
    style.--tilt="{tilt}deg"
    style.--from="{from.x}px {from.y}px"
    style.--via="{via.x}px {via.y}px"
    style.--to="{to.x}px {to.y}px"
  />
}
