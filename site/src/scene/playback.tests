import ../rules/days { Day, sausage_for }
import ../rules/game { Move, Rescue }
import ../rules/helpers { act_in }
import ../rules/turn { forecast_of }
import ./layout { tall, wide }
import ./pieces { pieces_at_rest }

fn places(pieces: [Piece]) -> List<Text> {
  pieces
    .map(piece => "{piece.link.position} at {piece.at.x.to_fixed(4)} {piece.at.y.to_fixed(4)}")
    .sorted()
}

// Where each letter is drawn while this move is lined up.
fn places_at_rest(layout: Layout, game: Game, move: Move) -> List<Text> {
  places(pieces_at_rest(layout, game, forecast_of(game.preview(move))))
}

test "a playback goes from one picture to the next, and never shows a letter twice" {
  day = each(Day.monday, Day.friday)
  sausage = sausage_for(day, each(0..4))
  var game = Game(sausage.letters, day.storks)
  for move in sausage.solution {
    var playback = Playback(act_in(game, move))
    expect places(playback.pieces(wide)) == places_at_rest(wide, game, move)
    while not playback.is_done() {
      playback.elapsed += 0.2
      positions = playback.pieces(wide).map(piece => piece.link.position)
      expect Set.of(positions).size == positions.size
    }

    game.play(move)
    expect places(playback.pieces(wide)) == places_at_rest(wide, game, :cut([]))
  }
}

fn is_within(distance: F64, a: Point, b: Point) -> Bool { (a.x - b.x).hypot(a.y - b.y) <= distance }

fn is_in_sight(piece: Piece, layout: Layout) -> Bool {
  0.0 < piece.at.x < layout.width and 0.0 < piece.at.y < layout.height and piece.size >= 7.0
}

// The only place where a letter may go out of sight, which is its buyer's hands or its stork's
// bill.
fn exit_for(link: Link, playback: Playback, layout: Layout) -> Point? {
  if playback.preview.chosen.has(link) { return layout.customer_at(try playback.buyer) }
  course = try playback.preview.meal.words.find_where(word => word.links.has(link))
  layout.bill_at(playback.diner(course), playback.before.storks)
}

// Follows each letter from one frame to the next, until the move has been acted out.
fn follow_letters(game: Game, move: Move, layout: Layout) {
  var playback = Playback(act_in(game, move))
  var earlier = playback.pieces(layout)
  expect earlier.map(piece => piece.link).sorted_by(link => link.position)
    == (game.counter + game.pavement).sorted_by(link => link.position)
  while not playback.is_done() {
    playback.elapsed += 0.01
    pieces = playback.pieces(layout)
    var followed = 0
    for piece in earlier {
      if pieces.first_where(other => other.link == piece.link) is some(moved) {
        expect is_in_sight(moved, layout) and is_within(layout.width / 10.0, piece.at, moved.at)
        followed += 1
      } else {
        expect exit_for(piece.link, playback, layout) is some(exit)
          and is_within(layout.link_size * 0.6, piece.at, exit)
      }
    }

    expect followed == pieces.size
    earlier = pieces
  }
}

test "a letter stays in sight until it reaches its buyer's hands or its stork's bill" {
  (day, layout) = (each(Day.monday, Day.friday), each(wide, tall))
  sausage = sausage_for(day, 1)
  var game = Game(sausage.letters, day.storks)
  for move in sausage.solution {
    follow_letters(game, move, layout)
    game.play(move)
  }
}

test "a rescued scrap travels from its place on the pavement to its buyer" {
  layout = each(wide, tall)
  var game = Game(sausage_for(:monday, 1).letters, 2)
  for move in sausage_for(:monday, 1).solution[..2] { game.play(move) }

  // This is BEAR, with the A that ORANGE dropped.
  move = Move.rescue([14, 18, 19], Rescue { scrap: 0, after: 18 })
  playback = Playback(act_in(game, move))
  expect places(playback.pieces(layout)) == places_at_rest(layout, game, move)
  expect playback.pieces(layout).filter(piece => piece.look == :rescued).map(piece => piece.at)
    == [layout.scrap_at(0, 3)]
  follow_letters(game, move, layout)
}

test "no letter goes missing when the storks hurry through a whole sausage" {
  follow_letters(Game(sausage_for(:friday, 1).letters, 5), :sweep, each(wide, tall))
}

test "each noise is made once, in order" {
  game = Game("WAXLAMB", 2)
  var playback = Playback(act_in(game, :cut([3, 4, 5, 6])))
  var heard = List<Cue>()
  while not playback.is_done() {
    heard += playback.cues_within(0.05)
    playback.elapsed += 0.05
  }

  expect heard == [:chop, :chop, :chop, :coin, :gulp]
}
