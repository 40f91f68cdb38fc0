// The list of storms to choose from.
import icons { Icon }
import locale
import router
import ./draft { Draft }
import ./link
import ./mugs { Mugs }
import ./overtime
import ./plan { Plan }
import ./progress
import ./scores
import ./session
import ./story

fn todays_number() -> Int {
  today = locale.local_date(Clock.now()) else panic("the browser has no time zone")
  overtime.number_for(today)
}

pub view Inbox(on.choose) {
  fn go_to(number: Int) {
    router.push("?storm={number}")
    on.choose()
  }

  fn build() {
    router.push(link.build_address(Draft { plan: Plan.empty() }))
    on.choose()
  }

  <div class="row">
    <div class="today">
      <button on.click={go_to(todays_number())}>
        <Icon name={icons.calendar}/>"Today's storm"
      </button>
      <TodaysResult/>
    </div>
    <button on.click={go_to(1000 + Random.below(99_000))}>
      <Icon name={icons.dices}/>"A random storm"
    </button>
    <button on.click={build()}><Icon name={icons.hammer}/>"Build a storm"</button>
  </div>
  <ol>
    for at, puzzle in story.storms key at {
      number = at + 1
      best = progress.best(puzzle.id)
      <li>
        <a
          href="?storm={number}"
          class.unsolved={best is none}
          aria-current={if session.is_open and puzzle.id == session.storm.id { "page" }}
          on.click={on.choose()}
        >
          <span class="place">"{number}"</span>
          <span class="subject">{puzzle.subject}</span>
          <Result best={best} par={puzzle.par}/>
        </a>
      </li>
    }
  </ol>
}

view TodaysResult() {
  var number = todays_number()

  // The Inbox may be left open past midnight.
  task follow_date {
    loop {
      await sleep(1s)
      @number = todays_number()
    }
  }

  // Finding the par means generating the storm, so that's only done once it has been won.
  if progress.best(:numbered(@number)) is some(best) and overtime.find(@number) is some(puzzle) {
    <span class="result"><Result best={best} par={puzzle.par}/></span>
  }
}

view Result(best: Size?, par: Size) {
  <small>
    if best is some(moves) { "best {moves}, " } "par {par}"
  </small>
  <Mugs count={best.map(moves => scores.mugs(moves, par)) else 0}/>
}
