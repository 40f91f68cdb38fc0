// A plain model of the game, written from SPEC.md and README.md. It calls none of the game's rules,
// so that a mistake in those can't hide in both.
import ./office { Move }
import ./storm { Storm }

pub data Worker { is_eager: Bool, lists: List<Size>, unread: Int, is_resting: Bool }

pub fn Worker.is_typing(self) -> Bool {
  not @is_resting and (@unread == 1 or @is_eager and @unread > 1)
}

pub data Staff { workers: List<Worker> }

pub fn Staff.new(puzzle: Storm) -> Staff {
  Staff {
    workers: puzzle.floor.opening.colleagues.map(it => Worker {
      is_eager: it.habit == :answers_anything,
      lists: it.lists,
      unread: it.unread,
      is_resting: false,
    }),
  }
}

pub fn Staff.who(self, fits: fn(Worker) -> Bool) -> List<Size> {
  List.filled_by(@workers.size, person => Size(person)).filter(person => fits(@workers[person]))
}

pub fn Staff.typing(self) -> List<Size> { @who(it => it.is_typing()) }

pub fn Staff.on(self, list: Size) -> List<Size> { @who(it => it.lists.has(list)) }

pub fn Staff.moved(self, move: Move) -> Staff {
  var workers = copy @workers
  match move {
    :write(list) => for member in @on(list) { workers[member].unread += 1 }
    :remove(person, list) => workers[person].lists.retain(other => other != list)
  }

  Staff { workers }
}

pub data Letter { sender: Size, list: Size, reader: Size }

// Each reply goes out list by list, and skips anyone who already has it.
pub fn Staff.letters(self) -> List<Letter> {
  var letters = List<Letter>()
  for sender in @typing() {
    var has_it = Set.of([sender])
    for list in @workers[sender].lists {
      for reader in @on(list) {
        if not has_it.has(reader) { letters.push(Letter { sender, list, reader }) }
        has_it.add(reader)
      }
    }
  }

  letters
}

pub fn Staff.replied(self) -> Staff {
  var workers = @workers.map(it => Worker { ..it, unread: 0, is_resting: it.is_typing() })
  for it in @letters() { workers[it.reader].unread += 1 }
  Staff { workers }
}

// `deciding` is the staff after the player's move, and before the replies.
pub data Turn { move: Move?, deciding: Staff }

// The first turn is the mail that the player arrives to find. `wins` has the moves that each win
// took, including any that was undone.
pub data Model { turns: List<Turn>, wins: List<Size> = [] }

pub fn Model.new(puzzle: Storm) -> Model {
  Model { turns: [Turn { move: none, deciding: Staff(puzzle) }] }
}

pub fn Model.now(self) -> Staff { @turns[@turns.size - 1].deciding.replied() }

pub fn Model.move_count(self) -> Size { @turns.count(it => it.move is not none) }

pub fn Model.is_silent(self) -> Bool { @now().typing().is_empty() }

// The earlier round, since the last move, that ended just as the latest did.
pub fn Model.repeat(self) -> Int? {
  now = @now()
  for round in @move_count()..@turns.size - 1 {
    if @turns[round].deciding.replied() == now { return round }
  }

  none
}

pub fn Model.play(edit self, move: Move) {
  deciding = @now().moved(move)
  @turns.push(Turn { move, deciding })
  if @is_silent() { @wins.push(@move_count()) }
}

pub fn Model.step_away(edit self) {
  while not @is_silent() and @repeat() is none {
    deciding = @now()
    @turns.push(Turn { move: none, deciding })
  }

  if @is_silent() { @wins.push(@move_count()) }
}

pub fn Model.keep_moves(edit self, count: Size) { @turns.truncate(count + 1) }
