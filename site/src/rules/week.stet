// What's kept between visits. It has only seeds and moves, and the rules work out the rest, so
// nothing in storage can put a letter in two places.
import json { Json }
import ./days { Day }
import ./game { Game, Move }

// Everyone starts with the same five sausages, so friends can compare scores.
pub const first_seed = 1

pub const hints_per_round = 3

pub type Stars = Int where 0 <= it <= 3

pub data Round {
  seed: Int = first_seed,
  moves: List<Move> = [],
  // How many links were on the counter at each hint. Asking again at the same point is free.
  hinted_at: List<Int> = [],
  best: Stars = 0,
}

Round is Json

// Each day has its own round, so looking at another day loses nothing.
pub data Week { today: Day = :monday, rounds: [Round; 5] = [Round {}; 5] }
Week is Json

pub fn Week.round(self) -> edit Round { @rounds[Int(@today)] }

// `game` is this round so far. Any saved moves that it refused are dropped, or they'd block this
// one.
pub fn Round.record(edit self, move: Move, game: Game) {
  @moves.truncate(game.parcels.size)
  @moves.push(move)
}

pub fn Round.undo(edit self, game: Game) {
  cuts = game.parcels.size
  @moves.truncate(if @moves.get(cuts) == :sweep { cuts } else { max(cuts - 1, 0) })
}

pub fn Round.hints_left(self) -> Int { max(hints_per_round - @hinted_at.size, 0) }

pub fn Round.allows_hint(self, links_left: Int) -> Bool {
  @hints_left() > 0 or @hinted_at.has(links_left)
}

pub fn Round.spend_hint(edit self, links_left: Int) {
  if not @hinted_at.has(links_left) { @hinted_at.push(links_left) }
}

pub fn Round.restart(edit self, seed: Int) { self = Round { seed, best: @best } }
