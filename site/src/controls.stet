// The bar under the office, which says what's happening and has the buttons that suit it.
import icons { Icon }
import router
import ./draft { Draft }
import ./hint { Hint }
import ./link
import ./par { Finding }
import ./route
import ./session
import ./share
import ./stamp { EndlessStamp }
import ./workshop

pub view Controls() {
  <div class="controls" tabindex="-1">
    <div class="news">
      <div class="report" role="status"><Report/></div>
      <EndlessStamp/>
    </div>
    <div class="buttons">
      <button disabled={not session.can_move} on.click={session.ask_for_hint()}>
        <Icon name={icons.lightbulb}/>"Hint"
      </button>
      <button disabled={not session.can_undo} on.click={session.undo()}>
        <Icon name={icons.undo_2}/>"Undo"
      </button>
      <button disabled={not session.can_undo} on.click={session.rewind(0)}>
        <Icon name={icons.rotate_ccw}/>"Restart"
      </button>
      <MainButton/>
    </div>
  </div>
}

view Report() {
  match session.announced {
    :silent => {
      <strong class="won">
        "Total silence, in {session.game.moves.size.with_noun("move", "moves")}."
      </strong>
      if session.game.moves.size <= session.storm.par {
        <p>"That's par. It can't be done in fewer."</p>
      } else {
        <p>"Peace at last, though it can be done in {session.storm.par}."</p>
      }
    }
    :endless(since) => {
      <strong class="lost">"Left alone, this storm is endless."</strong>
      <p>"Round {session.game.round()} is exactly the same as round {since}."</p>
    }
    :raging if session.is_away => {
      <strong>"You're away from your desk."</strong>
      <p>"The storm will run until it falls silent or repeats itself."</p>
    }
    :raging if session.beat != :settled => <strong>"Mail is on its way…"</strong>
    :raging if session.preview is some(forecast) => {
      <strong>"{session.storm.describe(forecast.move)}?"</strong>
      <p>{forecast.summary()}<span class="for-fingers">" Tap again to do it."</span></p>
    }
    :raging if session.suggestion is some(suggestion) => <Advice suggestion={suggestion}/>
    :raging => {
      typing = session.game.office().provoked().size
      <strong>"{typing.with_noun("colleague is", "colleagues are")} typing…"</strong>
      <p>"Choose a list to write to, or scissors to remove someone."</p>
    }
  }
}

view Advice(suggestion: Hint) {
  match suggestion {
    :make(move, total_moves) => {
      total = total_moves.with_noun("move", "moves")
      <strong>"{session.storm.describe(move)}."</strong>
      <p>"That leads to silence in {total} in all. Par is {session.storm.par}."</p>
    }
    :step_away => {
      <strong>"You've done enough."</strong>
      <p>"Step away, and the storm will die down."</p>
    }
    :go_back => {
      <strong>"Try Undo or Restart."</strong>
      <p>"From here it would take more than {hint.usual_depth} further moves."</p>
    }
  }
}

view MainButton() {
  match session.announced {
    :silent => {
      if session.storm.id is :numbered(number) {
        <a class="button primary" href="?storm={number + 1}" autofocus>
          "Next storm"<Icon name={icons.arrow_right}/>
        </a>
      } else {
        <a class="button primary" href={link.build_address(Draft.copy_of(session.storm))} autofocus>
          <Icon name={icons.pencil}/>"Edit a copy"
        </a>
      }
    }
    :endless(_) => <button class="primary" autofocus on.click={session.undo()}>
      "Back to your desk"
    </button>
    :raging if session.is_away => {
      <button autofocus on.click={session.skip_ahead()}>
        <Icon name={icons.fast_forward}/>"Skip ahead"
      </button>
    }
    :raging => {
      <button
        class="primary"
        data-tip="Make no more moves, and see if the storm dies down"
        on.click={session.step_away()}
      >
        <Icon name={icons.coffee}/>"Step away"
      </button>
    }
  }
}

pub view EditorControls(draft: Draft) {
  live has_par = route.finding is some(:par(_))

  <div class="controls" tabindex="-1">
    <div class="news">
      <div class="report" role="status">
        (headline, remark) = verdict_on(route.finding)
        <strong class.won={@has_par}>{headline}</strong>
        if workshop.refusal is some(reason) {
          <p class="refusal">{reason}</p>
        } else {
          <p>{remark}</p>
        }
      </div>
    </div>
    <div class="buttons">
      <button disabled={not workshop.can_undo} on.click={workshop.undo_change()}>
        <Icon name={icons.undo_2}/>"Undo"
      </button>
      <button disabled={not @has_par} on.click={share.copy_link(draft)}>
        <Icon name={icons.link}/>"Copy link"
      </button>
      <button
        class="primary"
        disabled={not @has_par}
        on.click={router.push(link.office_address(draft))}
      >
        <Icon name={icons.play}/>"Play"
      </button>
    </div>
  </div>
}

fn verdict_on(finding: Finding?) -> (Text, Text) {
  match finding {
    none => ("Working out par…", "You can go on building.")
    some(:unwired) =>
      ("Everyone needs a list, and every list needs someone.", "The spots at fault are red.")
    some(:nobody_wrote) => ("Nobody has just written.", "Someone has to send the first email.")
    some(:dies_down) => ("This dies down by itself.", "Try more people who answer anything.")
    some(:too_hard) =>
      ("This takes more than {par.most_moves} moves.", "Try fewer people or wires.")
    some(:par(moves)) => ("Par {moves}", "Play it, or dare a colleague to end it.")
  }
}
