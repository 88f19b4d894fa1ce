import ../rules/days { Day, sausage_for }
import ./layout { wide }
import ./pieces { pieces_at_rest }

fn places(pieces: [Piece]) -> List<Text> {
  pieces
    .map(piece => "{piece.link.position} at {piece.at.x.to_fixed(4)} {piece.at.y.to_fixed(4)}")
    .sorted()
}

test "a playback goes from one picture to the next, and never shows a letter twice" {
  day = each(Day.monday, Day.friday)
  sausage = sausage_for(day, each(0..4))
  var game = Game(sausage.letters, day.storks)
  for move in sausage.solution {
    preview = game.preview(move)
    var playback = Playback {
      before: game,
      preview,
      buyer: game.line.spot_for(preview.chosen.size),
    }

    expect places(playback.pieces(wide)) == places(pieces_at_rest(wide, game, preview))
    while not playback.is_done() {
      playback.elapsed += 0.2
      positions = playback.pieces(wide).map(piece => piece.link.position)
      expect Set.of(positions).size == positions.size
    }

    game.play(move)
    expect places(playback.pieces(wide))
      == places(pieces_at_rest(wide, game, game.preview(:cut([]))))
  }
}

test "each noise is made once, in order" {
  game = Game("WAXLAMB", 2)
  var playback = Playback { before: game, preview: game.preview(:cut([3, 4, 5, 6])), buyer: 0 }
  var heard = List<Cue>()
  while not playback.is_done() {
    heard += playback.cues_within(0.05)
    playback.elapsed += 0.05
  }

  expect heard == [:chop, :chop, :chop, :coin, :gulp]
}
