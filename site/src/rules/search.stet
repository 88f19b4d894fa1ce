// The search for a word that can be cut, and the proof that it never misses one.
part of game

// Picks the earliest links that spell this text, which leaves the fewest trimmings.
pub fn Game.find(self, text: Str) -> List<Int>? {
  claim (result is not none) == (spelled_along(@counter, text.bytes) == text.size)

  var positions = List<Int>()
  for at, link in @counter {
    invariant positions.size == spelled_along(@counter[..at], text.bytes)

    if text.bytes.get(positions.size) == link.letter { positions.push(link.position) }
  }

  if positions.size == text.size { positions } else { none }
}

// How many of these letters can be read along the links, from the first.
spec fn spelled_along(links: [Link], letters: [u8]) -> Int {
  claim 0 <= result <= letters.size

  last = links.last() else return 0
  count = spelled_along(links[..links.size - 1], letters)
  if letters.get(count) == last.letter { count + 1 } else { count }
}

// No choice of links gets further through a word than the earliest ones do.
proof fn earliest_is_best(links: [Link], positions: [Int], letters: [u8]) {
  spec picked = links.filter(link => positions.has(link.position))

  require picked.size <= letters.size and every i, link in picked { letters[i] == link.letter }

  claim spelled_along(links, letters) >= picked.size

  if links.size > 0 {
    earliest_is_best(links[..links.size - 1], positions, letters)
  }
}

// Picks links as `find` does, with a scrap for the letter at `index`.
pub fn Game.find_rescue(self, text: Str, index: Int) -> Move? {
  scrap = try @pavement.first_where(link => link.letter == text[index])
  positions = try @find(text[..index] + text[index + 1..])
  after = positions[..index].last() else -1
  :rescue(positions, Rescue { scrap: scrap.position, after })
}

pub fn Game.can_sell(self, text: Str) -> Bool {
  @line.spot_for(text.size) is not none and @find(text) is not none
}

fn Game.can_sell_with_scrap(self, text: Str) -> Bool {
  if @line.spot_for(text.size) is none { return false }
  for index in 0..text.size {
    if @has_letters_for(text, index) { return true }
  }

  false
}

// Whether the pavement has the letter at `index`, and the others read along the counter. Unlike
// `find_rescue` it builds no list, so a proof knows that it returns.
fn Game.has_letters_for(self, text: [u8], index: Int) -> Bool {
  require 0 <= index < text.size

  spec others = text[..index] + text[index + 1..]
  claim result
    == (@pavement.any(scrap => scrap.letter == text[index])
      and spelled_along(@counter, others) == others.size)

  if not @pavement.any(scrap => scrap.letter == text[index]) { return false }
  var count = 0
  for at, link in @counter {
    // It picks the same links that `find` would for the other letters.
    invariant count == spelled_along(@counter[..at], others)

    if text.get(if count < index { count } else { count + 1 }) == link.letter { count += 1 }
  }

  count == text.size - 1
}

pub fn Game.has_a_cut(self) -> Bool {
  // It never overlooks a cut that would be accepted, with a rescue or without.
  claim every move: Move {
    if move is not :sweep and @after(move) is not none { result }
  } by {
    is_found(self, move)
  }

  any_word(word => @can_sell(word))
    or (@rescues_left() > 0 and not @is_over() and any_word(word => @can_sell_with_scrap(word)))
}

// Whichever links an accepted cut picks, the search finds its word.
proof fn is_found(game: Game, move: Move) {
  require move is not :sweep and game.after(move) is not none

  spec letters = game.preview(move).chosen.map(link => link.letter)
  spec text = letters.utf8() else ""
  claim is_word(text)
  claim if move is :cut(_) { game.can_sell(text) } else { game.can_sell_with_scrap(text) }

  prove is_word(text) and text.bytes == letters
  if move is :cut(positions) { earliest_is_best(game.counter, positions, letters) }

  if move is :rescue(positions, rescue) {
    spec picked = game.counter.filter(link => positions.has(link.position))
    spec place = picked.count(link => link.position <= rescue.after)
    earliest_is_best(game.counter, positions, letters[..place] + letters[place + 1..])
    prove game.has_letters_for(text, place)
  }
}

// Links are left, and no order can be cut from them. If a cut leaves that, the shop sweeps up.
pub fn Game.has_only_the_sweep(self) -> Bool { not @is_over() and not @has_a_cut() }
