import ./helpers { game_after }
import ./links { text_of }

fn word_of(picks: Picks, game: Game) -> Text { text_of(game.preview(picks.move()).chosen) }

// ORANGE and VAN leave A, H and P on the pavement, and L L B R A V E R from link 12 on.
test "a letter that isn't further along stops the word, and is the first to be taken back" {
  game = game_after(:monday, "ORANGE VAN")
  picks = Picks([14, 18])
  expect picks.typed(game, 'R') == :spelling(Picks([14, 18, 19]))
  stopped = picks.typed(game, 'P')
  expect stopped == :stopped(picks, 'P') and stopped.without_last() == picks
}

test "a scrap keeps its place in the word, and only a link after it slides" {
  game = game_after(:monday, "ORANGE VAN")
  bea = Picks([14, 18]).with_scrap(game.sausage[0])
  bear = bea.typed(game, 'R').picks()
  expect word_of(bear, game) == "BEAR" and word_of(bear.toggled(18), game) == "BAR"
  expect bea.slid(game, true) is none and bear.slid(game, true)?.positions == [14, 18, 26]
  expect word_of(bear.without_last(), game) == "BEA" and word_of(bea.without_last(), game) == "BE"
}

test "a rescue needs a word with no scrap, a rescue to spend and that letter on the pavement" {
  game = game_after(:monday, "ORANGE VAN")
  expect Picks([]).why_not_rescue(game, 'H') is none
  expect Picks([]).why_not_rescue(game, 'Z') == :not_on_pavement('Z')
  expect Picks([]).with_scrap(game.sausage[0]).why_not_rescue(game, 'H') == :second_scrap
  spent = game_after(:monday, "ORANGE VA↓N BEA↓R H↓AMMER")
  expect Picks([]).why_not_rescue(spent, 'P') == :none_left
}
