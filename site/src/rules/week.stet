// What's kept between visits. It has only seeds and moves, and the rules work out the rest, so
// nothing in storage can put a letter in two places.
import json { Json }
import ./champion { champion_for }
import ./days { Day, Sausage, replay, replayed, sausage_for, stars_for }
import ./game { Game, Move }
import ./turn { after_turn, turn_for }
import ./words { weeded }

// Everyone starts with the same five sausages, so friends can compare scores.
pub const first_seed = 1

pub const hints_per_round = 3

pub type Stars = Int where 0 <= it <= 3

pub data Round {
  seed: Int = first_seed,
  moves: List<Move> = [],
  // The `hint_number` of each hint that's been spent. Seeing the same one again is free.
  hints: List<Int> = [],
  best: Stars = 0,
  has_rosette: Bool = false,
}

Round is Json { hints as "hinted_at" }

// Each day has its own round, so looking at another day loses nothing.
pub data Week { today: Day = :monday, rounds: [Round; 5] = [Round {}; 5] }
Week is Json

pub fn Week.round(self) -> edit Round { @rounds[Int(@today)] }

fn Week.sausage(self) -> Sausage { sausage_for(@today, @round().seed) }

fn Week.champions_margin(self) -> Int { champion_for(@today, @sausage()).margin() }

// Today's game, before any move.
spec fn Week.start(self) -> Game { Game(@sausage().letters, @today.storks) }

// Today's game so far, which is the one that the page shows.
pub fn Week.game(self) -> Game {
  claim @round().leads_to(result, @start())

  replay(@today, @sausage().letters, @round().moves)
}

// All that a player can do to today's round.
pub type Change = make(Move) | undo | hint(positions: List<Int>) | restart(seed: Int)

// `seen` is the week that the player was looking at. If another tab has changed the day or that
// round since, this does nothing and returns false.
pub fn Week.apply(edit self, change: Change, seen: Week) -> Bool {
  claim result == (old @today == seen.today and old @round() == seen.round())
  claim result or identical(self, old self)

  // A move leads to the game that was previewed, which is swept up if no order can be cut from it.
  // Undo leads to the one before the latest choice.
  claim if result and change is :make(move) {
    @round().leads_to(after_turn(seen.game(), move) else seen.game(), @start())
  }

  claim if result and change is :undo and seen.game().moves_made > 0 {
    @round().is_undo_of(seen.round(), seen.game(), @start())
  }

  // The shop never closes by itself while any cut would be accepted.
  claim if result and change is :make(move) and seen.game().after(move) is some(next) {
    every other: Move {
      if other is not :sweep and next.after(other) is not none { @round().leads_to(next, @start()) }
    }
  }

  // No new cut sells a weeded word, though a day may have been saved with one.
  claim if result and change is :make(_) and @game() returns now {
    every i, parcel in now.parcels { i < seen.game().parcels.size or not weeded.has(parcel.text) }
  }

  // No other day is touched.
  claim @today == old @today
  claim every i, round in old @rounds { i == Int(@today) or @rounds[i] == round }

  // No star is ever lost, and they're earned just by the turn that bares the counter.
  claim if result
      and change is :make(move)
      and after_turn(seen.game(), move) is some(next)
      and next.counter.is_empty() {
    @round().best
      == max(old @round().best, stars_for(next.lead(), seen.sausage().old_butchers_margin))
  } else {
    @round().best == old @round().best
  }

  // Nor is a rosette, which that turn earns if it leads by as much as the champion.
  claim if result
      and change is :make(move)
      and after_turn(seen.game(), move) is some(next)
      and next.counter.is_empty() {
    @round().has_rosette == (old @round().has_rosette or next.lead() >= seen.champions_margin())
  } else {
    @round().has_rosette == old @round().has_rosette
  }

  // Only starting over changes the sausage, or gives back a hint.
  claim if change is not :restart(_) {
    @round().seed == old @round().seed and @round().hints_left() <= old @round().hints_left()
  }

  claim if result and change is :restart(seed) {
    @round().seed == seed and @round().moves.is_empty() and @round().hints_left() == 3
  }

  claim if change is :hint(_) { @round().moves == old @round().moves }

  if @today != seen.today or @round() != seen.round() { return false }
  game = seen.game()
  edit round = @round()
  match change {
    :make(move) => {
      next = round.take_turn(move, game) else return true
      if next.is_over() {
        round.best = max(round.best, stars_for(next.lead(), seen.sausage().old_butchers_margin))
        if next.lead() >= seen.champions_margin() { round.has_rosette = true }
      }
    }
    :undo => @undo(game)
    :hint(positions) => round.spend_hint(positions)
    :restart(seed) => round.restart(seed)
  }

  true
}

// A sweep that was the only move left goes back with the cut before it.
fn Week.undo(edit self, game: Game) {
  claim if (old @round()).leads_to(game, @start()) and game.moves_made > 0 {
    @round().is_undo_of(old @round(), game, @start())
  }

  claim @today == old @today
    and identical(@round(), Round { ..old @round(), moves: @round().moves })
  claim every i, round in old @rounds { i == Int(@today) or @rounds[i] == round }

  is_sweep = @round().moves.get(game.moves_made - 1) is some(:sweep)
  @round().undo(game)
  if not is_sweep { return }
  before = @game()
  if before.has_only_the_sweep() { @round().undo(before) }
}

// Whether `replay` gives this game, on a day that opens as `start`.
spec fn Round.leads_to(self, game: Game, start: Game) -> Bool {
  start.moves_made == 0 and identical(replayed(start, @moves), game)
}

// `later` led to `game`. This round has the moves that were made there, except for the last.
spec fn Round.is_one_move_short_of(self, later: Round, game: Game, start: Game) -> Bool {
  last = later.moves.get(@moves.size) else return false
  @moves == later.moves[..@moves.size]
    and identical(replayed(start, @moves).after(last, is_replay: true), some(game))
}

// Undo takes back the latest move. If that was a sweep with no order left to cut, the cut before it
// goes too.
spec fn Round.is_undo_of(self, later: Round, game: Game, start: Game) -> Bool {
  last = game.moves_made - 1
  before = replayed(start, later.moves[..last])
  is_forced = last > 0 and later.moves[last] is :sweep and not before.has_a_cut()
  @is_one_move_short_of(later, if is_forced { before } else { game }, start)
}

// Records a move and any sweep that it forces, and returns the game that they lead to.
fn Round.take_turn(edit self, move: Move, game: Game) -> Game? {
  claim identical(result, after_turn(game, move))
  claim every start: Game {
    if (old self).leads_to(game, start) { @leads_to(result else game, start) }
  }

  claim if game.after(move) is some(next) {
    every other: Move {
      if other is not :sweep and next.after(other) is not none { identical(result, some(next)) }
    }
  }

  claim if result is some(end) {
    every i, parcel in end.parcels { i < game.parcels.size or not weeded.has(parcel.text) }
  }

  claim identical(self, Round { ..old self, moves: @moves })

  // A replay would accept a weeded word, so a move that's refused mustn't be recorded.
  turn = try turn_for(game, move)
  proof replays_alike(game, move)
  @record(move, game)
  if turn.own_sweep is some(sweep) {
    proof replays_alike(sweep.before, sweep.move)
    @record(sweep.move, sweep.before)
  }

  turn.end()
}

// `game` is this round so far. Any saved moves that it refused are dropped, or they'd block this
// one.
fn Round.record(edit self, move: Move, game: Game) {
  // Whatever was saved, it now replays to the game that was previewed.
  claim every start: Game {
    if (old self).leads_to(game, start) {
      @leads_to(game.after(move, is_replay: true) else game, start)
    }
  }

  // The moves that led here are kept, for Undo to go back through.
  claim every i, made in old @moves {
    if i < game.moves_made { @moves.get(i) == made }
  }

  claim identical(self, Round { ..old self, moves: @moves })

  prove every start: Game {
    if @leads_to(game, start) {
      identical(replayed(start, @moves[..game.moves_made] + [move]), replayed(game, [move]))
    }
  } by {
    resumes(start, @moves, [move])
  }

  @moves.truncate(game.moves_made)
  @moves.push(move)
}

fn Round.undo(edit self, game: Game) {
  // It now replays to the game that the latest move was made in.
  claim every start: Game {
    if (old self).leads_to(game, start) and game.moves_made > 0 {
      @is_one_move_short_of(old self, game, start)
    }
  } by {
    steps_back(start, old @moves)
  }

  claim identical(self, Round { ..old self, moves: @moves })

  @moves.truncate(max(game.moves_made - 1, 0))
}

// Undo gives back the very game that a move was made in, with its line and both scores.
pub fn undo_reverses_a_move(
  take round: Round,
  start: Game,
  game: Game,
  move: Move,
) -> ProofOnly<Bool> {
  proved require round.leads_to(game, start)
  claim result

  proof resumes(start, round.moves, [])
  next = game.after(move) else return proof_only(true)
  round.record(move, game)
  round.undo(next)
  proof_only(round.leads_to(game, start))
}

// A move that's accepted when it's made leads to the same game when it's replayed.
proof fn replays_alike(game: Game, move: Move) {
  claim if game.after(move) is some(next) {
    identical(game.after(move, is_replay: true), some(next))
  }
}

// If the moves that were refused are replaced, a replay goes on from where it stopped.
proof fn resumes(start: Game, moves: [Move], rest: [Move]) {
  spec game = replayed(start, moves)
  spec made = game.moves_made - start.moves_made
  claim identical(replayed(start, moves[..made] + rest), replayed(game, rest))

  if moves.first() is some(first) and start.after(first, is_replay: true) is some(next) {
    resumes(next, moves[1..], rest)
  }
}

// A replay's last move leads to it from the replay of those before.
proof fn steps_back(start: Game, moves: [Move]) {
  spec game = replayed(start, moves)
  spec last = game.moves_made - start.moves_made - 1
  claim if last >= 0 {
    identical(replayed(start, moves[..last]).after(moves[last], is_replay: true), some(game))
  }

  if moves.first() is some(first) and start.after(first, is_replay: true) is some(next) {
    steps_back(next, moves[1..])
  }
}

pub fn Round.hints_left(self) -> Int { max(hints_per_round - @hints.size, 0) }

pub fn Round.has_shown(self, hint: [Int]) -> Bool { @hints.has(hint_number(hint)) }

fn Round.spend_hint(edit self, hint: [Int]) {
  if not @has_shown(hint) { @hints.push(hint_number(hint)) }
}

// A 1, and then two digits for each position, so links 8, 9 and 11 give 1_08_09_11. An older save
// has numbers under 100, which count as spent and match no hint.
fn hint_number(positions: [Int]) -> Int {
  var number = 1
  for position in positions { number = number * 100 + position }
  number
}

claim every day: Day { day.links <= 100 }

fn Round.restart(edit self, seed: Int) {
  self = Round { seed, best: @best, has_rosette: @has_rosette }
}
