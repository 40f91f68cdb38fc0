// The bar under the editor, which gives the office's par, or says why it has none.
import icons { Icon }
import router
import ./bar { Bar }
import ./draft { Draft }
import ./link
import ./par { Finding }
import ./route
import ./share
import ./workshop

live has_par = route.finding is some(:par(_))

pub view EditorBar(draft: Draft) {
  <Bar report={Report}>
    <button disabled={not workshop.can_undo} on.click={workshop.undo_change()}>
      <Icon name={icons.undo_2}/>"Undo"
    </button>
    <button disabled={not @has_par} on.click={share.copy_link(draft)}>
      <Icon name={icons.link}/>"Copy link"
    </button>
    <button
      class="primary"
      disabled={not @has_par}
      on.click={router.push(link.office_address(draft))}
    >
      <Icon name={icons.play}/>"Play"
    </button>
  </Bar>
}

view Report() {
  (headline, remark) = headline_and_remark(route.finding)

  <strong class.won={@has_par}>{headline}</strong>
  if workshop.refusal is some(reason) {
    <p class="refusal">{reason}</p>
  } else {
    <p>{remark}</p>
  }
}

fn headline_and_remark(finding: Finding?) -> (Text, Text) {
  match finding {
    none => ("Working out par…", "You can go on building.")
    some(:unwired) =>
      ("Everyone needs a list, and every list needs someone.", "The spots at fault are red.")
    some(:nobody_wrote) => ("Nobody has just written.", "Someone has to send the first email.")
    some(:dies_down) => ("This dies down by itself.", "Try more people who answer anything.")
    some(:too_hard) =>
      ("This takes more than {par.most_moves} moves.", "Try fewer people or wires.")
    some(:par(moves)) => ("Par {moves}", "Play it, or dare a colleague to end it.")
  }
}
