// If `has_a_cut` overlooked a word, the page would make the player sweep it away.
test "the shop only has to close when no choice of links would sell" (picks: [u8; 6]) {
  game = Game(picks.map(pick => "AEOLLSTQX"[Int(pick) % 9]), 2)
  choices = List.filled_by(64, bits => [0, 1, 2, 3, 4, 5].filter(at => ((bits >> at) & 1) == 1))
  expect game.has_a_cut() == choices.any(positions => game.after(:cut(positions)) is not none)
}

test "nor does it close while any choice of links would sell with a scrap" (picks: [u8; 6]) {
  letters = picks.map(pick => "AEOLLSTQX"[Int(pick) % 9]).utf8_lossy()
  game = with_scraps(letters[..2], letters[2..])
  var moves = List<Move>()
  for bits in 0..16 {
    positions = [6, 7, 8, 9].filter(at => ((bits >> (at - 6)) & 1) == 1)
    moves.push(:cut(positions))
    for scrap in [0, 1] {
      for after in [-1] + positions { moves.push(:rescue(positions, Rescue { scrap, after })) }
    }
  }

  expect game.has_a_cut() == moves.any(move => game.after(move) is not none)
}

test "a weeded word doesn't keep the shop open" {
  expect not Game("MDSE", 2).has_a_cut() and Game("MDOSE", 2).has_a_cut()
  expect not with_scraps("Q", "TY").has_a_cut() and with_scraps("S", "TY").has_a_cut()
}
