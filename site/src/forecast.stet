// What a move would do, so that the player can see before making it.
import ./office { Move, Office, is_ascending }

pub data Forecast {
  move: Move,
  // The office after the move, before anyone has replied.
  deciding: Office,
  prevented: List<Size>,
  provoked: List<Size>,
  // Those who'd be typing once the round's replies had landed.
  next_wave: List<Size>,
}

pub fn Forecast.new(office: Office, move: Move) -> Forecast {
  claim result.move == move and result.deciding == office.after_move(move)
  claim every person: Size {
    (was_typing, is_typing) = (office.is_typing(person), result.deciding.is_typing(person))
    result.prevented.has(person) == (was_typing and not is_typing)
      and result.provoked.has(person) == (is_typing and not was_typing)
      and result.next_wave.has(person) == result.deciding.after_replies().is_typing(person)
  }

  // Nobody is counted twice.
  claim is_ascending(result.prevented)
    and is_ascending(result.provoked)
    and is_ascending(result.next_wave)

  // The summary says nothing of prevented or provoked replies for a removal, which has none.
  claim if move is :remove(_, _) { result.prevented.is_empty() and result.provoked.is_empty() }

  deciding = office.after_move(move)
  (before, after) = (office.provoked(), deciding.provoked())
  Forecast {
    move,
    deciding,
    prevented: before.filter(person => not after.has(person)),
    provoked: after.filter(person => not before.has(person)),
    next_wave: deciding.after_replies().provoked(),
  }
}

pub fn Forecast.summary(self) -> Text {
  replies = @deciding.provoked().size
  next = if @next_wave.is_empty() { "nobody" } else { "{@next_wave.size} more (circled)" }
  outcome = if replies == 0 {
    "nobody replies"
  } else {
    "{replies.with_noun("reply goes", "replies go")} out, setting off {next}"
  }

  match @move {
    :write(_) => "Prevents {@prevented.size} and provokes {@provoked.size}, so {outcome}."
    :remove(_, _) => "Then {outcome}."
  }
}
