// A bar for the replies in each round. When a storm is endless, a bracket joins the two rounds that
// match.
import ./session

const width = 320.0
const baseline = 70.0
const tallest_bar = 42.0
const least_slots = 10

live slot = width / F64(max(session.reply_counts.size, least_slots))
live most_replies = session.reply_counts.max() else panic("a game has no round 0")
live reply_height = tallest_bar / F64(max(@most_replies, 6))

fn middle_of(round: Int) -> F64 { (F64(round) + 0.5) * @slot }

pub view Chart() {
  live counts = session.reply_counts.map(count => "{count}").join(", ")

  <svg
    class="chart"
    viewBox="0 0 {width} 86"
    role="img"
    aria-label="Replies in each round: {@counts}"
  >
    for round, count in session.reply_counts key round {
      height = F64(count) * @reply_height
      <rect
        class.moved={1 <= round <= session.game.moves.size}
        x={middle_of(round) - @slot * 0.4}
        y={baseline - height}
        width={@slot * 0.8}
        height={height}
        rx="2"
      />
      if @slot > 11.0 {
        <text class="count" x={middle_of(round)} y={baseline - height - 3.0}>"{count}"</text>
      }
    }
    if session.announced is :endless(since) {
      (from, to) = (middle_of(since), middle_of(session.game.round()))
      <path class="repeat" d="M{from} 15V5H{to}V15"/>
    }
    <path class="axis" d="M0 {baseline}H{width}"/>
    <text y="83">"Replies in each round"</text>
    if session.announced is :endless(since) {
      <text class="match" x={width} y="83">"Round {session.game.round()} = round {since}"</text>
    }
  </svg>
}
