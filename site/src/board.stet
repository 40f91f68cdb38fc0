// Draws the office. Each list is a colored rug, with a hub that's wired to each of its members.
import icons { Icon }
import widgets/floating
import ./layout { Layout, Point }
import ./mail { Mail }
import ./office { Move }
import ./person { Person, introduce }
import ./session
import ./storm { list_names }

// Below this width, a wide office stands on its end. Unlike the other layouts that style.css lists,
// this is in pixels, since the drawing is scaled to fit and doesn't follow the font size.
const narrow_below = 600

var is_narrow = false

live layout = Layout(session.storm.floor, @is_narrow)

task follow_window {
  loop {
    @is_narrow = Window.size().0 < narrow_below
    await Window.wait_for(["resize"])
  }
}

pub view Board() {
  var pointed_at: Size? = none

  <svg
    class="board"
    viewBox="{-@layout.width / 2.0} {-@layout.height / 2.0} {@layout.width} {@layout.height}"
    role="group"
    aria-label="The office"
  >
    for list, hub in @layout.hubs key list {
      <Rug list={list} hub={hub} desks={session.shown.members(list).map(it => @layout.desks[it])}/>
    }
    if session.preview is some(forecast) {
      for next in forecast.next_wave {
        <circle class="next-wave" cx={@layout.desks[next].x} cy={@layout.desks[next].y} r="70"/>
      }
    }
    for list in 0..@layout.hubs.size { <MailingList list={list}/> }
    for number, colleague in session.shown.colleagues key number {
      <Person
        id="person-{number}"
        name={session.storm.name_of(number)}
        colleague={colleague}
        at={@layout.desks[number]}
        on.pointerenter={if not event.touch { @pointed_at = number }}
        on.pointerleave={@pointed_at = none}
      />
    }
    <Mail layout={@layout}/>
  </svg>
  if @pointed_at is some(number) { <Introduction key={number} number={number}/> }
}

// A `data-tip` is read only once, so this tooltip is drawn from the same office as the board is.
view Introduction(number: Size) {
  var is_shown = false

  task show_until_input {
    await sleep(300ms)
    @is_shown = true
    _ = await Window.wait_for_input(takes_escape: true)
    @is_shown = false
  }

  if @is_shown {
    <floating.Panel
      id="introduction"
      anchor={:element("#person-{number}")}
      placement={floating.Placement { align: :center }}
    >
      <span role="tooltip">
        {introduce(session.storm.name_of(number), session.shown.colleagues[number])}
      </span>
    </floating.Panel>
  }
}

fn line(from: Point, to: Point) -> Text { "M{from.x} {from.y}L{to.x} {to.y}" }

pub view Rug(list: Size, hub: Point, desks: [Point]) {
  <path class="rug list-{list}" d={desks.map(desk => line(hub, desk)).join("")}/>
}

pub view Wire(from: Point, to: Point, is_cut: Bool = false) {
  <path class="wire" class.cut={is_cut} d={line(from, to)}/>
}

pub view Hub(list: Size) {
  <g class="hub">
    <circle r="46"/>
    <Icon name={icons.mail} x="-14" y="-31" width="28" height="28"/>
    <text y="12">{list_names[list]}</text>
  </g>
}

view MailingList(list: Size) {
  live hub = @layout.hubs[list]

  <g class="list-{list}">
    // Someone who's been removed keeps a cut wire.
    for member in session.storm.floor.opening.members(list) {
      is_cut = not session.shown.allows(:remove(member, list))
      <Wire from={@hub} to={@layout.desks[member]} is_cut={is_cut}/>
    }
    <MoveButton move={:write(list)} at={@hub}><Hub list={list}/></MoveButton>
    for member in session.game.office().members(list) {
      <MoveButton move={:remove(member, list)} at={@hub.toward(@layout.desks[member], 0.44)}>
        <circle r="28" fill="transparent"/>
        <g class="scissors">
          <circle r="15"/>
          <Icon name={icons.scissors} x="-9" y="-9" width="18" height="18"/>
        </g>
      </MoveButton>
    }
  </g>
}

view MoveButton(move: Move, at: Point, children: view()) {
  // A finger can't hover, so its first tap shows the forecast and its second makes the move.
  var is_first_tap = false
  live is_open = session.can_play(move)

  fn choose() {
    if @is_first_tap { session.aim_at(move) } else { session.play(move) }
    @is_first_tap = false
  }

  // A key that's held down repeats, but it's still one press.
  fn hear_key(event: KeyEvent) {
    if not event.repeat { session.play(move) }
  }

  <g
    class="move"
    class.hinted={session.suggestion is some(:make(hinted, _)) and hinted == move}
    class.aimed={@is_open and session.aim == move}
    transform="translate({at.x} {at.y})"
    role="button"
    tabindex={if @is_open { 0 } else { -1 }}
    aria-label={session.storm.describe(move)}
    aria-disabled={not @is_open}
    on.pointerenter={if not event.touch { session.aim_at(move) }}
    on.pointerleave={if not event.touch { session.stop_aiming_at(move) }}
    on.focus={session.aim_at(move)}
    on.blur={session.stop_aiming_at(move)}
    on.pointerdown={@is_first_tap = event.touch and session.aim != move}
    on.click={choose()}
    on.keydown.enter={hear_key(event)}
    on.keydown.space.prevent={hear_key(event)}
  >
    children()
  </g>
}
