// What people say. It's only for show, and nobody's decision depends on it.
import ./storm { Storm, usual_name }

const replies: List<Text> = [
  "Please remove me from this list.",
  "Not my mug.",
  "Why am I getting these?",
  "+1",
  "Everyone, stop hitting Reply All!",
  "Has anyone checked the dishwasher?",
  "UNSUBSCRIBE",
  "I think this was meant for someone else.",
  "What shade of blue?",
  "Replying to say stop is still replying.",
  "Thoughts are with Gary at this time.",
  "I'm out of the office until Monday.",
  "Same.",
  "While I have you all: whose yogurt is this?",
  "Can we take this offline?",
  "I left this company two years ago.",
  "Thanks! Sent from my phone",
  "Bumping this for visibility.",
  "I have seen a mug. Not that one.",
  "Per my last email, no.",
  "Is there a ticket for this?",
  "My laptop is making a noise.",
  "Sorry all, didn't mean to reply all.",
  "Just here for the history.",
  "Who is Gary?",
  "Let's not lose sight of the mug.",
  "This could have been a meeting.",
  "Please see the attached. (No attachment.)",
  "I'll be the last to reply. Nobody else do it.",
  "Hi Mom, yes, Sunday works.",
  "Noted.",
]

const from_gary: List<Text> = [
  "Any news on the mug?",
  "Thanks, all. Keep those leads coming.",
  "It has a small chip on the handle.",
  "I'm drinking coffee out of a bowl.",
  "To be clear, I'm not angry.",
  "Just circling back on the mug.",
  "It was a gift. From me.",
]

const pleas: List<Text> = [
  "Please stop replying.",
  "Friendly reminder to please stop replying.",
  "There is no need to acknowledge this.",
  "I am begging you.",
  "PLEASE. STOP. REPLYING.",
  "I will buy Gary a new mug.",
]

// No two people say the same thing in one round.
pub fn reply(storm: Storm, round: Size, person: Size) -> Text {
  lines = if usual_name(storm.floor, person) == "Gary" { from_gary } else { replies }
  first_line = if storm.id is :numbered(number) { (number - 1) * 5 } else { 0 }
  lines[(first_line + round * 12 + person) % lines.size]
}

pub fn plea(round: Size) -> Text { pleas[(round - 1) % pleas.size] }
