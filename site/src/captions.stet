// The sentences that tell the player what a move would do.
import ./rules/game { Game }
import ./rules/links { Link, Word, text_of }
import ./rules/turn { Forecast }

// Gives "A", "A or B", or "A, B or C".
pub fn in_a_list(items: [Text], conjunction: Str) -> Text {
  if items.size < 2 { return items.join("") }
  "{items[..items.size - 1].join(", ")} {conjunction} {items[items.size - 1]}"
}

pub fn spelled_out(links: [Link]) -> Text {
  if links.is_empty() { "Nothing" } else { links.map(link => "{Char(link.letter)}").join(" ") }
}

pub fn orders_text(game: Game) -> Text {
  lengths = game.line.at_counter().map(customer => customer.length).sorted()
  "{in_a_list(lengths.map(length => "{length}"), "or")} letters"
}

pub fn rescues_text(game: Game) -> Text {
  "{game.rescues_left().with_noun("rescue", "rescues")} left"
}

pub fn cut_text(game: Game, chosen: [Link]) -> Text {
  if chosen.is_empty() {
    return "Spell a word of {orders_text(game)}, from left to right."
  }

  sale = game.sale_of(chosen) catch refusal {
    return match refusal {
      :no_order => "{text_of(chosen)}… The orders are for {orders_text(game)}."
      :not_a_word => "{text_of(chosen)} isn't a word that the customers know."
    }
  }

  customer = game.line.at_counter()[sale.spot]
  "{customer.title} will pay {customer.price} for {sale.word.text}."
}

pub fn meal_text(game: Game, forecast: Forecast, will_sweep: Bool) -> Text {
  if forecast.uncut.size == game.counter.size {
    return "Pick or type its letters. Any that you skip will fall to the storks."
  }

  words = forecast.meal.words

  // This is one sentence for both meals, since two can overflow the bar.
  if will_sweep {
    if words.is_empty() { return "With the sweep after it, the storks go hungry." }
    return "With the sweep after it, the storks eat {words_and_points(game, words)}."
  }

  if forecast.falling.is_empty() { return "Nothing falls, so the storks go hungry." }
  falling = forecast.falling.size.with_noun("scrap falls", "scraps fall")
  if words.is_empty() { return "{falling}, but the storks can't spell anything yet." }
  "{falling}, and the storks eat {words_and_points(game, words)}."
}

fn words_and_points(game: Game, words: [Word]) -> Text {
  "{in_a_list(words.map(word => word.text), "and")} for {game.points_for(words)}"
}

pub fn result_text(game: Game) -> Text {
  score = "{game.takings()} to {game.stork_score()}"
  if game.lead() > 0 { return "You beat the storks, {score}!" }
  if game.lead() == 0 { "It's a draw, {score}." } else { "You lost to the storks, {score}." }
}
