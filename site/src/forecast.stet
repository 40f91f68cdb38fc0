// What a move would do, so that the player can see before making it.
import ./office { Move, Office }

pub data Forecast {
  move: Move,
  // The office after the move, before anyone has replied.
  deciding: Office,
  prevented: List<Size>,
  provoked: List<Size>,
  // Those who'd be typing once the round's replies had landed.
  next_wave: List<Size>,
}

pub fn Forecast.new(office: Office, move: Move) -> Forecast {
  deciding = office.after_move(move)
  (before, after) = (office.provoked(), deciding.provoked())
  Forecast {
    move,
    deciding,
    prevented: before.filter(person => not after.has(person)),
    provoked: after.filter(person => not before.has(person)),
    next_wave: deciding.after_replies().provoked(),
  }
}

pub fn Forecast.summary(self) -> Text {
  replies = @deciding.provoked().size
  next = if @next_wave.is_empty() { "nobody" } else { "{@next_wave.size} more (circled)" }
  outcome = if replies == 0 {
    "nobody replies"
  } else {
    "{replies.with_noun("reply goes", "replies go")} out, setting off {next}"
  }

  match @move {
    :write(_) => "Prevents {@prevented.size} and provokes {@provoked.size}, so {outcome}."
    :remove(_, _) => "Then {outcome}."
  }
}
