// The two lines under the scene. The verdict is about the move that's lined up, and the outlook is
// about what would come of it.
import ./phrases { in_a_list }
import ./picking { Notice }
import ./rules/draft { Obstacle }
import ./rules/game { Game }
import ./rules/links { Link, Word, text_of }
import ./rules/turn { Forecast }
import ./rules/week { first_seed }
import ./today

pub fn verdict() -> Text {
  notice = picking.notice.map(notice_text)
  if picking.move is not :sweep { return notice else word_text() }
  if notice is some(text) { "{text} {closing_text()}" } else { closing_text() }
}

fn notice_text(notice: Notice) -> Text {
  match notice {
    :no_rescue(obstacle) => refusal_text(obstacle)
    :no_hint => "No hint comes to mind, though there's still a word to be found."
    :moved_on => "The game had moved on in another tab."
    :lost_week => "Your saved week couldn't be read, so this is a new one."
  }
}

// It says why the rescue was refused, and that the word is as it was.
fn refusal_text(obstacle: Obstacle) -> Text {
  reason: Text = match obstacle {
    :second_scrap => "A word takes one scrap."
    :none_left => "You have no rescues left."
    :not_on_pavement(letter) => "There's no {letter} on the pavement."
  }

  if picking.missing is some(letter) { return "{stop_text(letter)} {reason}" }
  if not picking.has_letters { return reason }
  "{reason} The word is still {text_of(picking.forecast.chosen)}."
}

fn word_text() -> Text {
  letter = picking.missing else return cut_text(today.game, picking.forecast.chosen)
  can_rescue = picking.picks.why_not_rescue(today.game, letter) is none
  if can_rescue { "{stop_text(letter)} Press ↓ to rescue one." } else { stop_text(letter) }
}

fn stop_text(letter: Char) -> Text { "There's no {letter} further along the sausage." }

fn cut_text(game: Game, chosen: [Link]) -> Text {
  if chosen.is_empty() {
    return "Spell a word of {orders_text(game)}, from left to right."
  }

  sale = game.sale_of(chosen) catch refusal {
    return match refusal {
      :no_order => "{text_of(chosen)}… The orders are for {orders_text(game)}."
      :not_a_word => "{text_of(chosen)} isn't a word that the customers know."
    }
  }

  customer = game.line.at_counter()[sale.spot]
  "{customer.title} will pay {customer.price} for {sale.word.text}."
}

fn orders_text(game: Game) -> Text {
  lengths = game.line.at_counter().map(customer => customer.length).sorted()
  "{in_a_list(lengths.map(length => "{length}"), "or")} letters"
}

fn closing_text() -> Text {
  if today.game.is_over() { return result_text(today.game) }
  if not today.can_cut {
    return "No order can be cut from what's left, so it's time to sweep up."
  }

  "Closing sweeps the rest of the sausage onto the pavement."
}

fn result_text(game: Game) -> Text {
  score = "{game.takings()} to {game.stork_score()}"
  if game.lead() > 0 { return "You beat the storks, {score}!" }
  if game.lead() == 0 { "It's a draw, {score}." } else { "You lost to the storks, {score}." }
}

pub fn outlook() -> Text {
  if today.game.is_over() { return stars_text() }

  // Only a move that takes links off the counter can feed the storks. A scrap alone takes none.
  if picking.move.takes_links() {
    return meal_text(today.game, picking.forecast, picking.will_sweep)
  }

  // The day's news only stays until its first cut.
  if today.game.moves_made == 0 { return opening_text() }
  "Pick or type its letters. Any that you skip will fall to the storks."
}

fn meal_text(game: Game, forecast: Forecast, will_sweep: Bool) -> Text {
  words = forecast.meal.words

  // This is one sentence for both meals, since two can overflow the bar.
  if will_sweep {
    if words.is_empty() { return "With the sweep after it, the storks go hungry." }
    return "With the sweep after it, the storks eat {words_and_points(game, words)}."
  }

  if forecast.falling.is_empty() { return "Nothing falls, so the storks go hungry." }
  falling = forecast.falling.size.with_noun("scrap falls", "scraps fall")
  if words.is_empty() { return "{falling}, but the storks can't spell anything yet." }
  "{falling}, and the storks eat {words_and_points(game, words)}."
}

fn words_and_points(game: Game, words: [Word]) -> Text {
  "{in_a_list(words.map(word => word.text), "and")} for {game.points_for(words)}"
}

fn opening_text() -> Text {
  if today.day == :monday and today.seed == first_seed {
    return "Try ORANGE. Pick or type its letters, and the A and H that you skip will fall to the storks."
  }

  "{today.day.news} They score {today.day.storks} a letter. {goals()}"
}

fn stars_text() -> Text {
  if today.wins_rosette {
    return "That's three stars and a rosette. The champion wins by {today.champion.margin()}."
  }

  if today.stars < 3 { return goals() }
  "That's three stars. The old butcher would be proud. Win by the champion's {today.champion.margin()} for a rosette."
}

fn goals() -> Text {
  (old_butchers, champions) = (today.sausage.old_butchers_margin, today.champion.margin())
  "Win by {old_butchers.ceil_div(2)} for two stars, {old_butchers} for three, {champions} for a rosette."
}
