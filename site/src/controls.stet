// The bar under the scene, which says what the next move would do and has its buttons.
import ./captions { cut_text, meal_text, result_text }
import ./play
import ./question
import ./rules/week { first_seed }

pub view Controls() {
  <div class="controls">
    <div class="captions" role="status">
      <p class="verdict">{verdict()}</p>
      <p class="outlook">{outlook()}</p>
    </div>
    <div class="buttons">
      <Button class="ghost" can_repeat={true} disabled={not play.can_undo} on.press={play.undo()}>
        "Undo"
      </Button>
      if play.game.is_over() { <EndButtons/> } else { <MoveButtons/> }
    </div>
  </div>
}

fn verdict() -> Text {
  if play.move is not :sweep {
    return play.notice else cut_text(play.game, play.forecast.chosen)
  }

  if play.notice is some(notice) { "{notice} {closing_text()}" } else { closing_text() }
}

fn closing_text() -> Text {
  if play.game.is_over() { return result_text(play.game) }
  if not play.can_cut {
    return "No order can be cut from what's left, so it's time to sweep up."
  }

  "Closing sweeps the rest of the sausage onto the pavement."
}

fn outlook() -> Text {
  if play.game.is_over() {
    if play.wins_rosette {
      return "That's three stars and a rosette. The champion wins by {play.champion.margin()}."
    }

    if play.stars < 3 { return goals() }
    return "That's three stars. The old butcher would be proud. Win by the champion's {play.champion.margin()} for a rosette."
  }

  if play.forecast.uncut.size < play.game.sausage.size {
    return meal_text(play.game, play.forecast, play.will_sweep)
  }

  if play.day == :monday and play.seed == first_seed {
    return "Try ORANGE. Pick or type its letters, and the A and H that you skip will fall to the storks."
  }

  "{play.day.news} They score {play.day.storks} a letter. {goals()}"
}

fn goals() -> Text {
  (old_butchers, champions) = (play.sausage.old_butchers_margin, play.champion.margin())
  "Win by {old_butchers.ceil_div(2)} for two stars, {old_butchers} for three, {champions} for a rosette."
}

view MoveButtons() {
  <Button class="ghost" disabled={not play.can_hint} on.press={play.hint()}>
    "Hint ({play.hints_left})"
  </Button>
  if play.is_closing {
    <Button on.press={play.put_back()}>"Stay open"</Button>
  } else if play.forecast.chosen.is_empty() {
    <Button disabled={not play.can_cut} on.press={play.offer_to_close()}>"Close shop"</Button>
  } else {
    <Button on.press={play.put_back()}>"Put back"</Button>
  }

  <Button class="primary" disabled={not play.is_ready} on.press={play.make_move()}>
    if play.move is :sweep { "Sweep up" } else { "Chop" }
  </Button>
}

view EndButtons() {
  <Button on.press={play.try_again()}>"Try again"</Button>
  if play.stars > 0 and play.day.next() is some(next) {
    <Button class="primary" on.press={play.go_to(next)}>"On to {next.title}"</Button>
  } else {
    <Button class="primary" on.press={question.ask()}>"Stuff another"</Button>
  }
}

// Most of these buttons replace each other, so the second half of a double click would land on
// another. That mustn't take the focus either, which goes back to the scene, where Enter chops.
view Button(can_repeat: Bool = false, children: view(), on.press, ...button) {
  <button
    ...
    on.mousedown={event.prevent_default()}
    on.click={
      Window.focus("stage")
      if can_repeat or event.click_count < 2 { on.press() }
    }
  >
    children()
  </button>
}
