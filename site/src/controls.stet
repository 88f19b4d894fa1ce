// The bar under the scene, which says what the next move would do and has its buttons.
import ./captions { cut_text, meal_text, result_text }
import ./play

pub view Controls() {
  <div class="controls">
    <div class="captions" role="status">
      <p class="verdict">{verdict()}</p>
      if not play.game.is_over() {
        <p class="outlook">{meal_text(play.game, play.preview)}</p>
      }
    </div>
    // The focus goes back to the scene, so that Enter chops and doesn't press this button again.
    <div class="buttons" on.click={Window.focus("stage")}>
      if not play.game.is_over() { <MoveButtons/> }
    </div>
  </div>
}

fn verdict() -> Text {
  if play.game.is_over() { return result_text(play.game) }
  if not play.can_pick {
    return "No order can be cut from what's left, so it's time to sweep up."
  }

  if play.is_closing {
    return "Closing sweeps the rest of the sausage onto the pavement."
  }

  if play.missing_letter is some(letter) {
    return "There's no {Char(letter)} further along the sausage."
  }

  cut_text(play.game, play.preview.chosen)
}

view MoveButtons() {
  if play.is_closing {
    <button on.click={play.put_back()}>"Stay open"</button>
  } else if play.preview.chosen.is_empty() {
    <button disabled={not play.can_pick} on.click={play.offer_to_close()}>"Close shop"</button>
  } else {
    <button on.click={play.put_back()}>"Put back"</button>
  }

  <button class="primary" disabled={not play.is_ready} on.click={play.make_move()}>
    if play.move is :sweep { "Sweep up" } else { "Chop" }
  </button>
}
