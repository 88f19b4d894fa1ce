// Bits of wording that the captions, the ledger and the scene share.
import ./rules/game { Game }

// Gives "A", "A or B", or "A, B or C".
pub fn in_a_list(items: [Text], conjunction: Str) -> Text {
  if items.size < 2 { return items.join("") }
  "{items[..items.size - 1].join(", ")} {conjunction} {items[items.size - 1]}"
}

pub fn rescues_text(game: Game) -> Text {
  "{game.rescues_left().with_noun("rescue", "rescues")} left"
}
