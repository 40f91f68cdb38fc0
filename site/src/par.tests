import ./helpers { cake, plan_of }
import ./story

fn finding_of(marks: Str) -> Finding { Rating(plan_of(marks)).finding }

test finding_of {
  "xxxxxx-xxxxxx-xxxxxx-xxxxxx-xxxxxx" => :nobody_wrote
  "xxxxxx-xmxxxx-xxxxxx-xxxxxx-xxxxxx" => :unwired
  "xAoxxx-omoxxx-xooxxx-xxxxxx-xxxxxo" => :unwired
  "xooxxx-omoxxx-xooxxx-xxxxxx-xxxxxx" => :nobody_wrote
  "xOoxxx-omoxxx-xooxxx-xxxxxx-xxxxxx" => :dies_down
  "Amxxxx-xxxxxx-xxxxxx-xxxxxx-xxxxxx" => :dies_down
  "xAoxxx-omoxxx-xooxxx-xxxxxx-xxxxxx" => :par(1)
  "omamox-Aaoaxx-xxmxxx-xooxxx-xxxxxx" => :par(2)
  "omamox-Aaoaxx-xxmxxx-xoaxxx-xxxxxx" => :par(3)
  "AmaAma-xxxxxx-AmaAma-xxxxxx-AmAxxx" => :par(4)
  "AmaAma-xxxxxx-AmaAma-xxxxxx-Amaxxx" => :too_hard
}

test "a copy of each of the story's storms has that storm's par" {
  puzzle = story.storms[each(0..12)]
  expect Rating(Plan.copy_of(puzzle.floor)).finding == :par(puzzle.par)
}

test "one plan's rating says nothing of another" {
  plan = plan_of(cake)
  expect known(plan, none) is none and known(plan, Rating(plan)) == Finding.par(1)
  expect known(plan.with_mark(1, :picky_writer), Rating(plan)) is none
  expect known(plan.with_mark(1, :eager), Rating(plan)) == Finding.nobody_wrote
}
