// The list of storms to choose from.
import icons { Icon }
import locale
import router
import ./mugs { Mugs }
import ./overtime
import ./progress
import ./scores
import ./session
import ./story

pub view Inbox(on.choose) {
  fn go_to(number: Int) {
    router.push("?storm={number}")
    on.choose()
  }

  fn go_to_today() {
    today = locale.local_date(Clock.now()) else panic("the browser has no time zone")
    go_to(overtime.number_for(today))
  }

  <div class="row">
    <button on.click={go_to_today()}>
      <Icon name={icons.calendar}/>"Today's storm"
    </button>
    <button on.click={go_to(1000 + Random.below(99_000))}>
      <Icon name={icons.dices}/>"A random storm"
    </button>
  </div>
  <ol>
    for puzzle in story.storms key puzzle.number {
      best = progress.best(puzzle.number)
      <li>
        <a
          href="?storm={puzzle.number}"
          class.unsolved={best is none}
          aria-current={if puzzle.number == session.storm.number { "page" }}
          on.click={on.choose()}
        >
          <span class="place">"{puzzle.number}"</span>
          <span class="subject">{puzzle.subject}</span>
          <small>
            if best is some(moves) { "best {moves}, " } "par {puzzle.par}"
          </small>
          <Mugs count={best.map(moves => scores.mugs(moves, puzzle.par)) else 0}/>
        </a>
      </li>
    }
  </ol>
}
