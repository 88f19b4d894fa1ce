// A day's cuts as they're shown to a player, who can follow them by typing.
import ./game { Game, Move }

// Each letter is its nearest link, as typing picks it, but for the twist.
pub data Step { word: Text, twist: Twist = :plain }

// A rescue takes the letter at `index` from the pavement. A slide moves the last letter to a later
// link, as pressing → that many times does.
pub type Twist = plain | rescue(index: Int) | slide(times: Int)

fn Step.move_in(self, game: Game) -> Move? {
  match @twist {
    :plain => :cut(try game.find(@word))
    :rescue(index) => game.find_rescue(@word, index)
    :slide(times) => {
      var positions = try game.find(@word)
      last = try twins_from(game, try positions.pop()).get(times)
      :cut(positions + [last])
    }
  }
}

// This position, and each later one that has the same letter.
fn twins_from(game: Game, position: Int) -> List<Int> {
  game.sausage[position..]
    .filter(link => link.letter == game.sausage[position].letter)
    .map(link => link.position)
}

// Makes each cut and sweeps up any rest, or returns none if one is refused.
pub fn follow(start: Game, steps: [Step]) -> Game? {
  claim if result is some(end) { end.counter.is_empty() }

  game = try cut_by(start, steps)
  game.after(:sweep) else game
}

fn cut_by(start: Game, steps: [Step]) -> Game? {
  var game = copy start
  for step in steps { game = try game.after(try step.move_in(game)) }
  game
}

// Whether an order can still be cut after the last step, so that the player has to close the shop.
pub fn leaves_shop_open(start: Game, steps: [Step]) -> Bool {
  cut_by(start, steps) is some(game) and game.has_a_cut()
}

// Steps that score as these cuts do. Only a word's last link matters to that, since the others just
// choose which of two like letters falls.
pub fn steps_for(start: Game, moves: [Move]) -> List<Step>? {
  var game = copy start, steps = List<Step>()
  for move in moves {
    :cut(positions) = move else break
    next = try game.after(move)
    word = (try next.parcels.last()).text
    times = try twins_from(game, try game.find(word)?.last()).find(try positions.last())
    steps.push(Step { word, twist: if times == 0 { :plain } else { :slide(times) } })
    game = next
  }

  steps
}
