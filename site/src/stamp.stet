// The rubber stamp that lands on the office when a storm's fate is known.
import ./mugs { Mugs }
import ./scores
import ./session

pub view Stamp() {
  match session.announced {
    :raging => {}
    :endless(_) => <div class="stamp endless">"Endless"</div>
    :silent => {
      <div class="stamp">
        "Silence"
        <Mugs count={scores.mugs(session.game.moves.size, session.storm.par)}/>
      </div>
    }
  }
}
