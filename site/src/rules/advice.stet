// Help for the player: a word worth cutting, and the letters that the storks are waiting for.
import ./customers { price_of }
import ./game { Game }
import ./links { Link }
import ./storks { meal_from }
import ./words { everyday, menu }

// Picks an everyday word that pays well and wastes little. It doesn't look past this one cut.
pub fn hint_for(game: Game) -> List<Int>? {
  cuts = everyday.filter(word => game.can_sell(word)).filter_map(word => game.find(word))
  cuts.max_by(positions => worth(game, positions))
}

// Most scraps are eaten sooner or later, so each trimming counts half against a cut, and each
// letter that's eaten at once counts the other half.
fn worth(game: Game, positions: [Int]) -> Int {
  preview = game.preview(:cut(positions))
  2 * price_of(positions.size)
    - preview.trimmings.size * game.storks
    - game.points_for(preview.meal.words)
}

// The word that the storks would eat if just this one letter fell.
pub data Craving { letter: u8, word: Text }

// The longest word comes first.
pub fn cravings_for(pavement: [Link]) -> List<Craving> {
  var found = List<Craving>()
  for letter in "ABCDEFGHIJKLMNOPQRSTUVWXYZ".bytes {
    meal = meal_from(pavement + [Link { position: -1, letter }], menu)
    if meal.words.first() is some(word) { found.push(Craving { letter, word: word.text }) }
  }

  found.sorted_by(craving => -craving.word.size)
}
