// Acts out a move that has already been made. The cleaver comes down, the parcel goes to its
// customer as the trimmings fall, and then the storks spell and swallow each word in turn.
//
// Nothing here changes the game, so a playback can be dropped at any moment.
import ../rules/game { Game, Preview }
import ../rules/links { Link }
import ../rules/turn { Act }
import ./geometry { Point, eased, hump, mix }
import ./layout { Layout }
import ./pieces { Piece, fate_of, in_thought, on_counter, on_pavement }

// These are seconds from the start.
pub const chopped_at = 0.45
pub const landed_at = 1.05
const customer_gone_at = 1.85
const customer_replaced_at = 2.15

// How many times the cleaver comes down.
pub const strokes = 3

pub type Cue = chop | coin | gulp

// It's always one move. A cut and the shop's own sweep each have theirs.
pub data Playback { before: Game, after: Game, preview: Preview, buyer: Int?, elapsed: F64 = 0.0 }

pub fn Playback.new(act: Act) -> Playback {
  preview = act.before.preview(act.move)
  buyer = act.before.line.spot_for(preview.chosen.size)
  Playback { before: act.before, after: act.after, preview, buyer }
}

// How far it has got from one time to another, from 0 to 1.
pub fn Playback.between(self, start: F64, end: F64) -> F64 {
  ((@elapsed - start) / (end - start)).clamp(0.0, 1.0)
}

// The storks hurry when there's a lot to get through.
fn Playback.course_starts_at(self, course: Int) -> F64 {
  landed_at + F64(course) * min(1.6, 6.0 / F64(max(@preview.meal.words.size, 1)))
}

// How far it has got between two fractions of the time that one word of the meal takes.
pub fn Playback.in_course(self, course: Int, from: F64, to: F64) -> F64 {
  (start, end) = (@course_starts_at(course), @course_starts_at(course + 1))
  @between(mix(start, end, from), mix(start, end, to))
}

// Which word of the meal is being eaten.
pub fn Playback.course(self) -> Int? {
  for course in 0..@preview.meal.words.size {
    if @course_starts_at(course) <= @elapsed < @course_starts_at(course + 1) { return course }
  }

  none
}

// The storks take turns, all day long.
pub fn Playback.diner(self, course: Int) -> Int { (@before.eaten.size + course) % @before.storks }

fn Playback.tidying(self) -> F64 {
  start = @course_starts_at(@preview.meal.words.size)
  @between(start, start + 0.3)
}

pub fn Playback.is_done(self) -> Bool { @tidying() == 1.0 and @elapsed >= customer_replaced_at }

pub fn Playback.is_buyer_there(self) -> Bool { @elapsed < customer_gone_at }

// How far the buyer has ducked out of sight, or the next customer still has to rise.
pub fn Playback.ducking(self) -> F64 {
  eased(
    @between(customer_gone_at - 0.3, customer_gone_at)
      - @between(customer_gone_at, customer_replaced_at)
  )
}

// The noises that are due in the next few seconds.
pub fn Playback.cues_within(self, seconds: F64) -> List<Cue> {
  var cues = List.filled_by(strokes, i => (chopped_at * (F64(i) + 0.5) / F64(strokes), Cue.chop))
  if @buyer is not none { cues.push((landed_at, :coin)) }
  for course in 0..@preview.meal.words.size {
    cues.push((@course_starts_at(course + 1) - 0.2, :gulp))
  }

  cues.filter(((time, _)) => @elapsed <= time < @elapsed + seconds).map(((_, cue)) => cue)
}

// Every letter that hasn't yet been wrapped or swallowed.
pub fn Playback.pieces(self, layout: Layout) -> List<Piece> {
  var pieces = @preview.uncut.map(link => on_counter(layout, link, @before.sausage.size, :fresh))
  leftovers = @preview.meal.leftovers
  for link in leftovers {
    pieces.push(
      fly(@fallen(layout, link), on_pavement(layout, link, leftovers, :scrap), @tidying())
    )
  }

  for course, word in @preview.meal.words {
    for index in 0..word.links.size {
      if @being_eaten(layout, course, index) is some(piece) { pieces.push(piece) }
    }
  }

  pieces + @preview.chosen.filter_map(link => @being_wrapped(layout, link))
}

fn Playback.being_wrapped(self, layout: Layout, link: Link) -> Piece? {
  if @elapsed >= landed_at { return none }
  piece = if @preview.rescued == link {
    on_pavement(layout, link, @before.pavement, :rescued)
  } else {
    on_counter(layout, link, @before.sausage.size, :picked)
  }

  hands = layout.customer_at(try @buyer).moved(0.0, -22.0 * layout.customer_scale)
  fly(
    piece,
    Piece { ..piece, at: hands, size: piece.size * 0.6 },
    @between(chopped_at, landed_at),
    lift: 1.0,
  )
}

// A scrap on its way to the pavement, or making room there for the new ones.
fn Playback.fallen(self, layout: Layout, link: Link) -> Piece {
  look = fate_of(link, @preview.meal)
  landed = on_pavement(layout, link, @preview.scraps, look)
  fraction = @between(chopped_at, landed_at)
  if @before.pavement.has(link) {
    fly(on_pavement(layout, link, @before.pavement, look), landed, fraction)
  } else {
    fly(on_counter(layout, link, @before.sausage.size, look), landed, fraction, lift: 2.0)
  }
}

fn Playback.being_eaten(self, layout: Layout, course: Int, index: Int) -> Piece? {
  links = @preview.meal.words[course].links
  turn = 0.55 + 0.2 * F64(index) / F64(links.size)
  gulp = @in_course(course, turn, turn + 0.22)
  if gulp == 1.0 { return none }
  spelled = in_thought(layout, links, index, :doomed)
  risen = fly(@fallen(layout, links[index]), spelled, @in_course(course, 0.05, 0.3))
  bill = layout.bill_at(@diner(course), @before.storks)
  fly(risen, Piece { ..spelled, at: bill, size: spelled.size * 0.35 }, gulp, lift: 0.6)
}

// `lift` is the height of the arc, in links.
fn fly(from: Piece, to: Piece, fraction: F64, lift: F64 = 0.0) -> Piece {
  along = eased(fraction)
  rise = hump(fraction) * lift * from.size
  Piece {
    ..to,
    at: Point(mix(from.at.x, to.at.x, along), mix(from.at.y, to.at.y, along) - rise),
    size: mix(from.size, to.size, along),
    angle: mix(from.angle, to.angle, along),
  }
}
