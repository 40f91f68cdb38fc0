// The rubber stamps that land when a storm's fate is known.
import ./mugs { Mugs }
import ./scores
import ./session

pub view SilenceStamp() {
  if session.announced == :silent {
    <div class="stamp">
      "Silence"
      <Mugs count={scores.mugs(session.game.moves.size, session.storm.par)}/>
    </div>
  }
}

// This one lands in the bar, since the player will want to study the whole office.
pub view EndlessStamp() {
  if session.announced is :endless(_) { <div class="stamp endless">"Endless"</div> }
}
