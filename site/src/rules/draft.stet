// The move that the player is lining up, and what each click or key makes of it.
import ./game { Game, Move, Rescue }
import ./links { Link }

// A word is `stopped` by a letter that was typed after the picks, and isn't further along. It then
// can't grow or be sold, or it would have that letter left out. `closing` previews an early sweep,
// which the player still has to confirm.
pub type Draft = spelling(Picks) | stopped(Picks, missing: Char) | closing

// The positions of a word's links, in order, and its scrap if it has one.
pub type Picks { positions: List<Int>, rescue: Rescue? = none }

// Why a letter can't be rescued.
pub type Obstacle = second_scrap | none_left | not_on_pavement(Char)

pub fn Draft.picks(self) -> Picks {
  match self {
    :spelling(picks) | :stopped(picks, _) => picks
    :closing => Picks([])
  }
}

// If a letter has stopped the word, that's the one that's taken back.
pub fn Draft.without_last(self) -> Picks {
  if self is :stopped(picks, _) { picks } else { @picks().without_last() }
}

pub fn Picks.new(positions: [Int]) -> Picks { Picks { positions: positions.sorted() } }

pub fn Picks.move(self) -> Move {
  if @rescue is some(rescue) { :rescue(@positions, rescue) } else { :cut(@positions) }
}

// Picks a link, or puts it back.
pub fn Picks.toggled(self, position: Int) -> Picks {
  others = @positions.filter(pick => pick != position)
  positions = if @positions.has(position) { others } else { (others + [position]).sorted() }
  Picks { ..self, positions }
}

// Picks the next link that has this letter, or else stops the word.
pub fn Picks.typed(self, game: Game, letter: Char) -> Draft {
  last = @positions.last() else -1
  next = game.counter.first_where(link => link.position > last and Char(link.letter) == letter)
    else return :stopped(self, letter)
  :spelling(@ending_at(next.position))
}

// Swaps the last pick for the next link with the same letter, further along or further back, if
// there is one. It stays after the other picks, so the word doesn't change. A scrap doesn't slide.
pub fn Picks.slid(self, game: Game, is_forward: Bool) -> Picks? {
  if @ends_in_scrap() { return none }
  last = game.sausage[try @positions.last()]
  others = @without_last()
  twins = game.counter
    .filter(
      link => link.letter == last.letter and others.positions.all(pick => pick < link.position)
    )
    .map(link => link.position)
  twin = if is_forward {
    twins.first_where(position => position > last.position)
  } else {
    twins.last_where(position => position < last.position)
  }

  others.ending_at(try twin)
}

// Makes a link the word's last letter, which puts it after any scrap too.
fn Picks.ending_at(self, position: Int) -> Picks {
  Picks {
    positions: @positions + [position],
    rescue: @rescue.map(rescue => Rescue { ..rescue, after: min(rescue.after, position - 1) }),
  }
}

fn Picks.without_last(self) -> Picks {
  if @ends_in_scrap() { return @without_scrap() }
  var shorter = copy self
  _ = shorter.positions.pop()
  shorter
}

fn Picks.ends_in_scrap(self) -> Bool {
  @rescue is some(rescue) and @positions.all(pick => pick <= rescue.after)
}

// The scrap goes after the links picked so far.
pub fn Picks.with_scrap(self, scrap: Link) -> Picks {
  Picks { ..self, rescue: Rescue { scrap: scrap.position, after: @positions.last() else -1 } }
}

pub fn Picks.without_scrap(self) -> Picks { Picks { ..self, rescue: none } }

pub fn Picks.why_not_rescue(self, game: Game, letter: Char) -> Obstacle? {
  if @rescue is not none { return :second_scrap }
  if game.rescues_left() == 0 { return :none_left }
  if scrap_with(letter, game) is none { :not_on_pavement(letter) } else { none }
}

pub fn scrap_with(letter: Char, game: Game) -> Link? {
  game.pavement.first_where(scrap => Char(scrap.letter) == letter)
}
