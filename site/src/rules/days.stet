// The shop's week, and how each day's sausage is stuffed.
import json { Json }
import random { Rng }
import ./customers { Line }
import ./game { Game, Move }
import ./words { everyday, offensive }

// `gristle` is how many stray letters go in for every hundred that belong to a word.
pub table Day | title: Str  | links: Int | storks: Int | gristle: Int | news: Str {
  monday      | "Monday"    | 40         | 2           | 40           | "Two storks have joined the line."
  tuesday     | "Tuesday"   | 50         | 3           | 45           | "Word has got around, and a third stork has come."
  wednesday   | "Wednesday" | 60         | 3           | 65           | "The storks have heard that today's sausage is full of gristle."
  thursday    | "Thursday"  | 60         | 4           | 60           | "A fourth stork says that it was here first."
  friday      | "Friday"    | 60         | 5           | 65           | "It's market day, and there are five of them."
}

Day is Json

pub fn Day.next(self) -> Day? { Day.all.get(Int(self) + 1) }

// `solution` is how the old butcher would cut it, and his margin is how much he'd win by.
pub data Sausage { letters: List<u8> = [], solution: List<Move> = [], old_butchers_margin: Int = 0 }

const least_margin = 20

// Common letters are here more often, so that the storks have a fair chance.
const gristle_letters = "AAAABBCCDDEEEEEEFGGHHIIIKLLLMMNNNOOOPPRRRRSSSTTTUUUVWY"

// Stuffs sausages until the old butcher can win with one, so no day is hopeless.
pub fn sausage_for(day: Day, seed: Int) -> Sausage {
  claim result.old_butchers_margin > 0
    and result.old_butchers_margin == replay(day, result.letters, result.solution).lead()
  claim replay(day, result.letters, result.solution).counter.is_empty()

  var rng = random.stream(seed, Int(day))
  loop {
    var sausage = stuff(day, edit rng)
    game = replay(day, sausage.letters, sausage.solution)
    if not game.is_over() { panic("the old butcher left links on the counter") }
    sausage.old_butchers_margin = game.lead()
    if sausage.old_butchers_margin >= least_margin { return sausage }
  }
}

// The seed of the sausage that's dealt for a draw. An offensive one is passed over here, and not as
// it's stuffed, since a saved day needs its seed to keep its letters.
pub fn seed_to_deal(day: Day, draw: Int) -> Int {
  claim is_fit_to_show(sausage_for(day, result).letters)
  claim if is_fit_to_show(sausage_for(day, draw).letters) { result == draw }

  var seed = draw
  while is_offensive(sausage_for(day, seed).letters) { seed += 1 }
  seed
}

fn is_offensive(letters: [u8]) -> Bool {
  claim result == not is_fit_to_show(letters)

  offensive.any(word => letters.contains(word))
}

// No run of links, read forward, is a word on the list.
spec fn is_fit_to_show(letters: [u8]) -> Bool {
  every word in offensive {
    every start in 0..=letters.size - word.size { letters[start..start + word.size] != word.bytes }
  }
}

// Hides a word for one waiting customer after another, and fills the end with gristle.
fn stuff(day: Day, edit rng: Rng) -> Sausage {
  var sausage = Sausage {}, line = Line()
  loop {
    spot = rng.below(line.at_counter().size)
    length = line.at_counter()[spot].length
    strays = (length * day.gristle + rng.below(100)) / 100
    if sausage.letters.size + length + strays > day.links { break }
    word = rng.choice(everyday.filter(word => word.size == length))
      else panic("there are no words of {length} letters")
    sausage.hide(word, strays, edit rng)
    line.serve(spot)
  }

  if sausage.letters.size < day.links { sausage.solution.push(:sweep) }
  sausage.add_gristle(day.links - sausage.letters.size, edit rng)
  sausage
}

fn Sausage.hide(edit self, word: Str, strays: Int, edit rng: Rng) {
  // Extra strays go in front of the word, since one with too many inside it is hard to see.
  gaps = List.filled_by(strays, _ => if rng.below(3) == 0 { 0 } else { rng.below(word.size) })
  var positions = List<Int>()
  for i, letter in word.bytes {
    @add_gristle(gaps.count(gap => gap == i), edit rng)
    positions.push(@letters.size)
    @letters.push(letter)
  }

  @solution.push(:cut(positions))
}

fn Sausage.add_gristle(edit self, count: Int, edit rng: Rng) {
  for _ in 0..count {
    @letters.push(gristle_letters[rng.below(gristle_letters.size)])
  }
}

// Where some moves lead. Saved moves may have been damaged, so they stop at one that's refused.
pub spec fn replayed(game: Game, moves: [Move]) -> Game {
  claim 0 <= result.moves_made - game.moves_made <= moves.size

  first = moves.first() else return game
  next = game.after(first, is_replay: true) else return game
  replayed(next, moves[1..])
}

// Plays a day from its start.
pub fn replay(day: Day, letters: [u8], moves: [Move]) -> Game {
  claim identical(result, replayed(Game(letters, day.storks), moves))

  var game = Game(letters, day.storks)
  spec start = game
  for at, move in moves {
    // Replaying the rest from here ends where replaying them all would.
    invariant identical(replayed(game, moves[at..]), replayed(start, moves))

    game = game.after(move, is_replay: true) else break
  }

  game
}

// A win earns one star, half of the old butcher's margin earns two, and all of it earns three.
pub fn stars_for(lead: Int, margin: Int) -> Int {
  claim 0 <= result <= 3
  claim (result >= 1) == (lead > 0)
  claim (result >= 2) == (lead > 0 and lead >= margin.ceil_div(2))
  claim (result == 3) == (lead > 0 and lead >= margin)

  if lead <= 0 { 0 } else if lead >= margin { 3 } else if lead * 2 >= margin { 2 } else { 1 }
}
