// What the tests of the rules and of the scene share.
import codec
import sha256
import ./days { Day, sausage_for }
import ./game { Game, Move }
import ./turn { Act, act_for }

// Cuts a word from its nearest links. As on the page, a ↓ rescues the letter before it.
pub fn move_for(game: Game, word: Str) -> Move {
  move = match word.cut_text("↓") {
    (start, some(rest)) => game.find_rescue(start + rest, start.size - 1)
    (_, none) => game.find(word).map(positions => Move.cut(positions))
  }

  move else panic("{word} isn't there")
}

// A day's first sausage, once these words have been cut.
pub fn game_after(day: Day, words: Str) -> Game {
  var game = Game(sausage_for(day, 1).letters, day.storks)
  for word in words.words() { game.play(move_for(game, word)) }
  game
}

pub fn fingerprint(words: [Text]) -> Text { codec.hex(sha256.sha256(words.join(" "))[..8]) }

pub fn act_in(game: Game, move: Move) -> Act {
  act_for(game, move) else panic("the move was refused")
}
