// The list of storms to choose from.
import ./mugs { Mugs }
import ./progress
import ./scores
import ./session
import ./story

pub view Inbox(on.choose) {
  <ol>
    for puzzle in story.storms key puzzle.number {
      best = progress.best(puzzle.number)
      <li>
        <a
          href="?storm={puzzle.number}"
          class.unsolved={best is none}
          aria-current={if puzzle.number == session.storm.number { "page" }}
          on.click={on.choose()}
        >
          <span class="place">"{puzzle.number}"</span>
          <span class="subject">{puzzle.subject}</span>
          <small>
            if best is some(moves) { "best {moves}, " } "par {puzzle.par}"
          </small>
          <Mugs count={best.map(moves => scores.mugs(moves, puzzle.par)) else 0}/>
        </a>
      </li>
    }
  </ol>
}
