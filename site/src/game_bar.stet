// The bar under a game, with its verdicts, forecasts and hints.
import icons { Icon }
import ./bar { Bar }
import ./draft { Draft }
import ./hint { Hint }
import ./link
import ./session
import ./stamp { EndlessStamp }

pub view GameBar() {
  <Bar report={Report} stamp={EndlessStamp}>
    <button disabled={not session.can_move} on.click={session.ask_for_hint()}>
      <Icon name={icons.lightbulb}/>"Hint"
    </button>
    <button disabled={not session.can_undo} on.click={session.undo()}>
      <Icon name={icons.undo_2}/>"Undo"
    </button>
    <button disabled={not session.can_undo} on.click={session.rewind(0)}>
      <Icon name={icons.rotate_ccw}/>"Restart"
    </button>
    <MainButton/>
  </Bar>
}

view Report() {
  match session.announced {
    :silent => {
      <strong class="won">
        "Total silence, in {session.game.moves.size.with_noun("move", "moves")}."
      </strong>
      if session.game.moves.size <= session.storm.par {
        <p>"That's par. It can't be done in fewer."</p>
      } else {
        <p>"Peace at last, though it can be done in {session.storm.par}."</p>
      }
    }
    :endless(since) => {
      <strong class="lost">"Left alone, this storm is endless."</strong>
      <p>"Round {session.game.round()} is exactly the same as round {since}."</p>
    }
    :raging if session.is_away => {
      <strong>"You're away from your desk."</strong>
      <p>"The storm will run until it falls silent or repeats itself."</p>
    }
    :raging if session.beat != :settled => <strong>"Mail is on its way…"</strong>
    :raging if session.preview is some(forecast) => {
      <strong>"{session.storm.describe(forecast.move)}?"</strong>
      <p>{forecast.summary()}<span class="for-fingers">" Tap again to do it."</span></p>
    }
    :raging if session.suggestion is some(suggestion) => <HintReport suggestion={suggestion}/>
    :raging => {
      typing = session.game.office().provoked().size
      <strong>"{typing.with_noun("colleague is", "colleagues are")} typing…"</strong>
      <p>"Choose a list to write to, or scissors to remove someone."</p>
    }
  }
}

view HintReport(suggestion: Hint) {
  match suggestion {
    :make(move, total_moves) => {
      total = total_moves.with_noun("move", "moves")
      <strong>"{session.storm.describe(move)}."</strong>
      <p>"That leads to silence in {total} in all. Par is {session.storm.par}."</p>
    }
    :step_away => {
      <strong>"You've done enough."</strong>
      <p>"Step away, and the storm will die down."</p>
    }
    :go_back => {
      <strong>"Try Undo or Restart."</strong>
      <p>"From here it would take more than {hint.usual_depth} further moves."</p>
    }
  }
}

view MainButton() {
  match session.announced {
    :silent => {
      if session.storm.id is :numbered(number) {
        <a class="button primary" href="?storm={number + 1}" autofocus>
          "Next storm"<Icon name={icons.arrow_right}/>
        </a>
      } else {
        <a class="button primary" href={link.build_address(Draft.copy_of(session.storm))} autofocus>
          <Icon name={icons.pencil}/>"Edit a copy"
        </a>
      }
    }
    :endless(_) => <button class="primary" autofocus on.click={session.undo()}>
      "Back to your desk"
    </button>
    :raging if session.is_away => {
      <button autofocus on.click={session.skip_ahead()}>
        <Icon name={icons.fast_forward}/>"Skip ahead"
      </button>
    }
    :raging => {
      <button
        class="primary"
        data-tip="Make no more moves, and see if the storm dies down"
        on.click={session.step_away()}
      >
        <Icon name={icons.coffee}/>"Step away"
      </button>
    }
  }
}
