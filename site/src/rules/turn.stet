// A turn is the player's move, and then the shop's own sweep if that's all that's left to do.
// The page previews, saves and acts out whatever `turn_for` gives.
import ./game { Game, Move, Preview }
import ./links { Link }
import ./storks { Meal }

// The game that a turn ends in, as the rule gives it.
pub spec fn after_turn(game: Game, move: Move) -> Game? {
  next = try game.after(move)
  if next.counter.is_empty() or next.has_a_cut() { next } else { next.after(:sweep) }
}

// A move that the rules accept, between the game that it's made in and the one that it leads to.
pub type Act { pub readonly before: Game, pub readonly move: Move, pub readonly after: Game }
  claim identical(@before.after(@move), some(@after))

pub fn act_for(before: Game, move: Move) -> Act? {
  Act { before, move, after: try before.after(move) }
}

pub type Turn { pub readonly choice: Act, pub readonly own_sweep: Act? }
  // The shop sweeps up just when links are left, and no order can be cut from them.
  claim (@own_sweep is not none)
    == (not @choice.after.counter.is_empty() and not @choice.after.has_a_cut())
  claim if @own_sweep is some(sweep) {
    sweep.move is :sweep and identical(sweep.before, @choice.after)
  }

// There's none if the move is refused, or the day is over.
pub fn turn_for(game: Game, move: Move) -> Turn? {
  claim (result is none) == (after_turn(game, move) is none)
  claim if result is some(turn) {
    identical(turn.choice.before, game)
      and identical(turn.choice.move, move)
      and identical(some(turn.end()), after_turn(game, move))
  }

  choice = try act_for(game, move)
  own_sweep = if choice.after.has_only_the_sweep() { act_for(choice.after, :sweep) } else { none }
  Turn { choice, own_sweep }
}

pub fn Turn.end(self) -> read Game {
  if @own_sweep is some(sweep) { sweep.after } else { @choice.after }
}

// Where each letter will be once a whole turn is over. It's what the player is shown beforehand.
pub data Forecast {
  // The word, in the order that it's read, and its scrap if it has one.
  chosen: List<Link>,
  rescued: Link?,
  falling: List<Link>,
  uncut: List<Link>,
  meal: Meal,
}

// This is for a move that no sweep follows, such as a word that's only half picked.
pub fn forecast_of(take preview: Preview) -> Forecast {
  claim result.chosen == preview.chosen and result.rescued == preview.rescued
  claim result.falling == preview.trimmings and result.uncut == preview.uncut
  claim identical(result.meal, preview.meal)

  Preview { chosen, rescued, trimmings, uncut, meal, .. } = take preview
  Forecast { chosen, rescued, falling: trimmings, uncut, meal }
}

pub fn Turn.forecast(self) -> Forecast {
  spec start = @choice.before

  // By the time that the player can move again, every letter is where this put it.
  claim @end().eaten == start.eaten + result.meal.words
    and @end().pavement == result.meal.leftovers
    and @end().counter == result.uncut
    and @end().parcels.flat_map(parcel => parcel.links)
      == start.parcels.flat_map(parcel => parcel.links) + result.chosen

  // The page draws the counter from these three lists, so none of its links is left out.
  claim every link: Link {
    result.chosen.count_of(link) + result.falling.count_of(link) + result.uncut.count_of(link)
      == start.counter.count_of(link) + Int(result.rescued == link)
  }

  // It only differs from the move's own preview if the shop sweeps up.
  claim if @own_sweep is none { identical(result, forecast_of(start.preview(@choice.move))) }

  alone = forecast_of(@choice.before.preview(@choice.move))
  sweep = @own_sweep else return alone
  Forecast {
    ..alone,
    falling: alone.falling + alone.uncut,
    uncut: [],
    meal: Meal {
      words: sweep.after.eaten[@choice.before.eaten.size..],
      leftovers: sweep.after.pavement,
    },
  }
}
