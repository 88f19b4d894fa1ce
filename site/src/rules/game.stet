// One day in the shop, from a whole sausage to a bare counter.
import json { Json }
import ./customers { Line, listed_price, price_of }
import ./links { Link, Word, copies_in, letters_in, links_of }
import ./storks { Meal, is_available, is_greedy, meal_from, needs_no_fewer }
import ./words { any_word, is_listed, is_word, menu, weeded }

part search

pub const rescues_per_round = 3

// A cut names the positions of the links that go in the parcel, and a rescue is a cut whose word
// has a scrap in it too. A sweep closes the shop, and sends all that's left on the counter to the
// pavement.
pub type Move = cut(List<Int>) | rescue(List<Int>, Rescue) | sweep
Move is Json

// Both are positions. The scrap follows the picked links up to `after`, and the others follow it.
pub data Rescue { scrap: Int, after: Int }
Rescue is Json

pub type Refusal = no_order | not_a_word

// The scrap isn't on the pavement, or the rescues have all been spent.
pub data NoRescue {}

// What one move would do. The first three lists divide up the counter, and any rescued scrap.
pub data Preview {
  // The word, in the order that it's read.
  chosen: List<Link>,
  trimmings: List<Link>,
  uncut: List<Link>,
  rescued: Link?,
  // All that the storks have to eat from.
  scraps: List<Link>,
  meal: Meal,
}

// A word, and the spot of the customer who takes it.
pub data Sale { word: Word, spot: Int }

pub type Game {
  pub readonly sausage: List<Link>,
  pub readonly counter: List<Link>,
  pub readonly parcels: List<Word> = [],
  pub readonly pavement: List<Link> = [],
  pub readonly eaten: List<Word> = [],
  // The links that came to their parcels from the pavement.
  pub readonly rescued: List<Link> = [],
  pub readonly line: Line = Line(),
  pub readonly storks: Int,
  pub readonly moves_made: Int = 0,
}
  // No two links of the sausage are the same link.
  claim every i, link in @sausage { link.position == i }
  // The counter holds the sausage's far end, in order.
  claim @counter.size <= @sausage.size and @counter == @sausage[@sausage.size - @counter.size..]
  // Each link is in exactly one of the four places, and nothing else is in any.
  claim every link: Link {
    @counter.count_of(link)
        + copies_in(@parcels, link)
        + @pavement.count_of(link)
        + copies_in(@eaten, link)
      == @sausage.count_of(link)
  }
  // The storks never leave one of their words lying on the pavement.
  claim every word in menu { not is_available(word, @pavement, []) }
  // No try has more than three rescues.
  claim @rescued.size <= 3
  // A rescued scrap stays in a parcel.
  claim every scrap in @rescued { copies_in(@parcels, scrap) >= 1 }

// No letter is ever lost or used twice.
pub proof fn is_in_one_place(game: Game, position: Int) {
  require 0 <= position < game.sausage.size

  spec link = game.sausage[position]
  claim game.counter.count_of(link)
      + copies_in(game.parcels, link)
      + game.pavement.count_of(link)
      + copies_in(game.eaten, link)
    == 1
}

// A scrap is on the pavement once, and came from before all that's on the counter.
proof fn lies_behind(game: Game, scrap: Link) {
  require game.pavement.has(scrap)
  claim game.pavement.count_of(scrap) == 1
  claim every link in game.counter { scrap.position < link.position }

  prove game.sausage.has(scrap)

  is_in_one_place(game, scrap.position)
}

// A rescued scrap is in just one parcel. It never goes back to the pavement, or into a stork.
pub proof fn is_safe_once_rescued(game: Game, scrap: Link) {
  require game.rescued.has(scrap)
  claim copies_in(game.parcels, scrap) == 1
  claim not game.pavement.has(scrap) and copies_in(game.eaten, scrap) == 0
}

pub fn Game.new(letters: [u8], storks: Int) -> Game {
  claim result.sausage.map(link => link.letter) == letters and result.storks == storks
  claim result.counter == result.sausage and result.earned() == 0 and result.scored() == 0
  claim result.moves_made == 0 and result.rescued.is_empty()

  sausage = links_of(letters)
  Game { sausage, counter: sausage, storks }
}

// This works for a word that's only half picked too, so the player can watch the meal take shape.
pub fn Game.preview(self, move: Move) -> Preview {
  claim every link: Link {
    result.chosen.count_of(link) + result.trimmings.count_of(link) + result.uncut.count_of(link)
      == @counter.count_of(link) + Int(result.rescued == link)
  }

  // The cleaver never drops a link that was picked, or goes past the last one.
  claim every link in result.trimmings { not move.picks(link) }
  claim if move is :cut(positions) {
    result.chosen == @counter.filter(link => positions.has(link.position))
  }

  // A rescue takes the scrap that it names, if that's on the pavement already, and puts it among
  // links that still read along the sausage.
  claim if move is :rescue(_, rescue) {
    result.rescued == @pavement.first_where(link => link.position == rescue.scrap)
  } else {
    result.rescued is none
  }

  claim if move is :rescue(positions, rescue) and result.rescued is some(scrap) {
    spec picked = @counter.filter(link => positions.has(link.position))
    spec place = picked.count(link => link.position <= rescue.after)
    result.chosen == picked[..place] + [scrap] + picked[place..]
  }

  claim if move is not :sweep {
    every link in result.trimmings {
      any kept in result.chosen { link.position < kept.position }
    }
  }

  // All that's skipped falls, so what stays on the counter lies past every picked link.
  claim every link in result.uncut {
    every kept in result.chosen { kept.position < link.position }
  }

  claim if move is :sweep { result.trimmings == @counter }

  // The storks eat from the new trimmings, and every scrap but the rescued one.
  claim result.scraps == @pavement.filter(link => result.rescued != link) + result.trimmings
  claim identical(result.meal, meal_from(result.scraps, menu))
  claim every link: Link {
    result.scraps.count_of(link) + Int(result.rescued == link)
      == @pavement.count_of(link) + result.trimmings.count_of(link)
  }

  // No word has more than one letter that isn't from the counter.
  claim result.chosen.count(link => not @counter.has(link)) <= 1

  reach = @reach(move)
  prove @counter == @counter[..reach] + @counter[reach..]
  prove @counter[reach..].filter(link => move.picks(link)) == []
  prove @counter.filter(link => move.picks(link))
    == @counter[..reach].filter(link => move.picks(link))
  var chosen = @counter[..reach].filter(link => move.picks(link))
  rescued = @scrap_for(move)
  if move is :rescue(_, rescue) and rescued is some(scrap) {
    proof lies_behind(self, scrap)
    chosen.insert(chosen.count(link => link.position <= rescue.after), scrap)
  }

  trimmings = @counter[..reach].filter(link => not move.picks(link))
  scraps = @pavement.filter(link => rescued != link) + trimmings
  Preview {
    chosen,
    trimmings,
    uncut: @counter[reach..],
    rescued,
    scraps,
    meal: meal_from(scraps, menu),
  }
}

fn Move.picks(self, link: Link) -> Bool {
  match self {
    :cut(positions) | :rescue(positions, _) => positions.has(link.position)
    :sweep => false
  }
}

// Whether it's a sweep, or has any link picked.
pub fn Move.takes_links(self) -> Bool {
  match self {
    :cut(positions) | :rescue(positions, _) => not positions.is_empty()
    :sweep => true
  }
}

fn Game.scrap_for(self, move: Move) -> Link? {
  :rescue(_, rescue) = move else return none
  @pavement.first_where(link => link.position == rescue.scrap)
}

// How many links a move takes off the counter.
fn Game.reach(self, move: Move) -> Int {
  if move is :sweep { return @counter.size }
  last = @counter.find_last_where(link => move.picks(link)) else return 0
  last + 1
}

// A cut that's replayed from a save stands, even if its word has been weeded since.
fn is_accepted(text: Str, is_replay: Bool) -> Bool {
  if is_replay { is_listed(text) } else { is_word(text) }
}

pub fn Game.sale_of(self, chosen: [Link], is_replay: Bool = false) -> Sale {
  // The caption names the buyer, or says why there is none, by this.
  claim succeeds == @is_wanted(chosen, is_replay)
  claim if succeeds {
    result.word.links == chosen and @line.at_counter()[result.spot].length == chosen.size
  }

  spot = @line.spot_for(chosen.size) else fail Refusal.no_order
  letters = chosen.map(link => link.letter)
  text = letters.utf8() else fail Refusal.not_a_word
  if not is_accepted(text, is_replay) { fail Refusal.not_a_word }
  Sale { word: Word(text, chosen), spot }
}

spec fn Game.is_wanted(self, chosen: [Link], is_replay: Bool) -> Bool {
  @line.at_counter().any(customer => customer.length == chosen.size)
    and chosen.map(link => link.letter).utf8() is some(text)
    and is_listed(text)
    and (is_replay or not weeded.has(text))
}

// A rescue needs a scrap that's on the pavement, and fewer than three rescues before it.
spec fn Game.allows_scrap(self, move: Move) -> Bool {
  if move is :rescue(_, rescue) {
    @rescued.size < 3 and any scrap in @pavement { scrap.position == rescue.scrap }
  } else {
    true
  }
}

pub fn Game.play(edit self, move: Move, is_replay: Bool = false) {
  spec shown = (old self).preview(move)
  claim if fails { identical(self, old self) }
  claim identical(@sausage, old @sausage) and @storks == old @storks
  claim if succeeds { @moves_made == old @moves_made + 1 }

  // The storks eat just what the preview showed, which is what their rule gives.
  claim if succeeds {
    @eaten == old @eaten + shown.meal.words and @pavement == shown.meal.leftovers
  }

  claim if succeeds { is_greedy(shown.meal.words, shown.scraps, menu) }

  // A sweep is always allowed, and so is any word of a length that's been ordered.
  claim if move is :sweep {
    succeeds and @counter.is_empty() and @parcels == old @parcels
  }

  claim if move is not :sweep {
    succeeds == ((old self).is_wanted(shown.chosen, is_replay) and (old self).allows_scrap(move))
  }

  claim if move is not :sweep and succeeds {
    @counter == shown.uncut
      and @parcels.map(parcel => parcel.links)
        == (old @parcels).map(parcel => parcel.links) + [shown.chosen]
  }

  // Only a rescue spends one.
  claim if succeeds {
    @rescued == if shown.rescued is some(scrap) { old @rescued + [scrap] } else { old @rescued }
  }

  // A customer is never handed nonsense, or a length that nobody ordered.
  claim every parcel in @parcels[old @parcels.size..] {
    is_listed(parcel.text)
      and (is_replay or not weeded.has(parcel.text))
      and any customer in (old @line).at_counter() { customer.length == parcel.links.size }
  }

  // Only a sale earns anything, and the storks score just for the meal that was shown.
  claim if succeeds {
    @earned()
      == (old self).earned() + if move is :sweep { 0 } else { listed_price(shown.chosen.size) }
  }

  claim if succeeds {
    @scored() == (old self).scored() + letters_in(shown.meal.words) * @storks
  }

  // No word is given away, and the storks never score from a move that drops nothing.
  claim if move is not :sweep and succeeds { @earned() > (old self).earned() }
  claim if shown.trimmings.is_empty() { @scored() == (old self).scored() }

  // The line only moves for a sale, and it's the buyer who goes to the back.
  claim if move is :sweep { @line == old @line }
  claim if move is not :sweep and succeeds {
    every buyer in (old @line).at_counter() {
      if buyer.length == shown.chosen.size { @line.follows_serving(old @line, buyer) }
    }
  }

  preview = @preview(move)
  prove every word in menu {
    if preview.trimmings.is_empty() { not is_available(word, preview.scraps, []) }
  } by {
    needs_no_fewer(word, @pavement, preview.rescued)
  }

  prove if preview.trimmings.is_empty() { preview.meal.words.is_empty() }
  if move is :rescue(_, _) and (preview.rescued is none or @rescues_left() == 0) {
    fail NoRescue {}
  }

  if move is not :sweep {
    sale = @sale_of(preview.chosen, is_replay: is_replay)
    @line.serve(sale.spot)
    @parcels.push(sale.word)
  }

  if preview.rescued is some(scrap) { @rescued.push(scrap) }
  @counter = preview.uncut
  @pavement = preview.meal.leftovers
  @eaten += preview.meal.words
  @moves_made += 1
}

// The game that a move leads to, or none if it's refused or the day is over.
pub fn Game.after(self, move: Move, is_replay: Bool = false) -> Game? {
  spec shown = @preview(move)
  spec is_allowed = move is :sweep or (@is_wanted(shown.chosen, is_replay) and @allows_scrap(move))
  claim (result is none) == (@counter.is_empty() or not is_allowed)
  claim if result is some(next) {
    next.moves_made == @moves_made + 1
      and next.counter == shown.uncut
      and next.pavement == shown.meal.leftovers
      and next.eaten == @eaten + shown.meal.words
      and next.parcels.flat_map(parcel => parcel.links)
        == @parcels.flat_map(parcel => parcel.links) + shown.chosen
  }

  // The page makes every move through here, so the scores and the line are claimed here too.
  claim if result is some(next) {
    identical(next.sausage, @sausage)
      and next.storks == @storks
      and next.earned()
        == @earned() + if move is :sweep { 0 } else { listed_price(shown.chosen.size) }
  }

  claim if result is some(next) {
    next.rescued == if shown.rescued is some(scrap) { @rescued + [scrap] } else { @rescued }
  }

  claim if result is some(next) and move is :sweep { next.line == @line }
  claim if result is some(next) and move is not :sweep {
    every buyer in @line.at_counter() {
      if buyer.length == shown.chosen.size { next.line.follows_serving(@line, buyer) }
    }
  }

  if @is_over() { return none }
  var next = copy self
  next.play(move, is_replay: is_replay) catch _ { return none }
  next
}

pub fn Game.rescues_left(self) -> Int {
  claim result == 3 - @rescued.size

  rescues_per_round - @rescued.size
}

pub fn Game.is_over(self) -> Bool { @counter.is_empty() }

// A sweep is the only move that makes no parcel.
pub fn Game.was_swept(self) -> Bool { @moves_made > @parcels.size }

// The two scores, as the rules give them. Each parcel earns its listed price, and each letter
// that's eaten scores a point for every stork in the line.
pub spec fn Game.earned(self) -> Int { @parcels.sum(parcel => listed_price(parcel.links.size)) }

pub spec fn Game.scored(self) -> Int { letters_in(@eaten) * @storks }

pub fn Game.takings(self) -> Int {
  claim result == @earned()

  @parcels.sum(parcel => price_of(parcel.links.size))
}

pub fn Game.points_for(self, meal: [Word]) -> Int {
  claim result == letters_in(meal) * @storks

  meal.sum(word => word.links.size) * @storks
}

pub fn Game.stork_score(self) -> Int {
  claim result == @scored()

  @points_for(@eaten)
}

pub fn Game.lead(self) -> Int {
  claim result == @earned() - @scored()

  @takings() - @stork_score()
}
