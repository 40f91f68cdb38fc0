// The storms that come after the story. Each is made from its number, so a link always gives the
// same one.
import random
import time
import ./ending { can_end_in, takes_just }
import ./floor { Floor }
import ./solver
import ./storm { Storm }
import ./story

const last_number = 99_999_999
const most_moves = 3

const emails: List<(Text, Text)> = [
  ("The mug is missing again", "Yes, I checked the microwave."),
  ("Whose spoon is this?", "It was in my mug. I'm not upset. I just want a name."),
  ("Mug retrospective", "What went well, what didn't, and who had it the whole time?"),
  ("New labeling policy", "All mugs must be labeled. Has anyone seen the label maker?"),
  ("Test, please ignore", "Let me know if you got this."),
  ("Cake in the kitchen", "To thank you for your support during the mug. Update: it's gone."),
  ("Survey: do we send too much email?", "The form is broken, so just reply with your answers."),
  ("A second mug", "I bought a spare, in case of emergencies. This is the emergency."),
  ("Apologies for all the emails", "It won't happen again. Please confirm receipt."),
]

// Finds any storm by its number, whether or not it's in the story.
pub fn find(number: Int) -> Storm? {
  claim (result is none) == not (1 <= number <= last_number)
  claim if result is some(found) { found.id == :numbered(number) }

  // A generated storm can be ended at par and no sooner, and that takes a message.
  claim if result is some(found) and number > story.storms.size {
    takes_just(found.floor.start(), found.par)
      and not can_end_in(found.floor.start(), found.par, false)
  }

  if not 1 <= number <= last_number { return none }
  if number <= story.storms.size { story.storms[number - 1] } else { generate(number) }
}

pub fn number_for(day: time.Date) -> Int { Int(day.year) * 10_000 + Int(day.month) * 100 + day.day }

// Tries new staff on the story's larger floors until they make a good puzzle.
fn generate(number: Int) -> Storm {
  floors = story.storms.map(it => it.floor).filter(it => it.hubs.size >= 4)
  (subject, body) = emails[(number - story.storms.size - 1) % emails.size]
  var rng = random.new(number)
  loop {
    floor = restaffed(floors[rng.below(floors.size)], edit rng)
    par = par_if_good(floor) else continue
    advice = "You're on overtime. This takes {par} moves, and at least one of them is a message."
    return Storm { id: :numbered(number), subject, body, advice, floor, par }
  }
}

fn restaffed(take floor: Floor, edit rng: random.Rng) -> Floor {
  for edit colleague in floor.opening.colleagues {
    colleague.habit = if rng.below(3) == 0 { :answers_anything } else { :answers_exactly_one }
    colleague.unread = if rng.below(4) == 0 { 1 } else { 0 }
  }

  floor
}

// A good puzzle takes more than one move, and can't be done as quickly by removals alone.
fn par_if_good(floor: Floor) -> Size? {
  start = floor.start()

  // Most floors fail this test, which is the cheapest.
  if solver.shortest(start, 2, may_write: false) is not none { return none }
  par = (try solver.shortest(start, most_moves)).size
  if par >= 2 and solver.shortest(start, par, may_write: false) is none { par } else { none }
}
