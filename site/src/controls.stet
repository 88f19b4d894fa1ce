// The bar under the scene, which says what the next move would do and has its buttons.
import ./captions { outlook, verdict }
import ./picking
import ./play
import ./question
import ./today

pub view Controls() {
  <div class="controls">
    <div class="captions" role="status">
      <p class="verdict">{verdict()}</p>
      <p class="outlook">{outlook()}</p>
    </div>
    <div class="buttons">
      <Button class="ghost" can_repeat={true} disabled={not today.can_undo} on.press={play.undo()}>
        "Undo"
      </Button>
      if today.game.is_over() { <EndButtons/> } else { <MoveButtons/> }
    </div>
  </div>
}

view MoveButtons() {
  <Button class="ghost" disabled={not today.can_hint} on.press={play.hint()}>
    "Hint ({today.hints_left})"
  </Button>
  if picking.is_closing {
    <Button on.press={picking.put_back()}>"Stay open"</Button>
  } else if picking.forecast.chosen.is_empty() {
    <Button disabled={not today.can_cut} on.press={picking.offer_to_close()}>"Close shop"</Button>
  } else {
    <Button on.press={picking.put_back()}>"Put back"</Button>
  }

  <Button class="primary" disabled={not play.is_ready} on.press={play.make_move()}>
    if picking.move is :sweep { "Sweep up" } else { "Chop" }
  </Button>
}

view EndButtons() {
  <Button on.press={play.try_again()}>"Try again"</Button>
  if today.stars > 0 and today.day.next() is some(next) {
    <Button class="primary" on.press={play.go_to(next)}>"On to {next.title}"</Button>
  } else {
    <Button class="primary" on.press={question.ask()}>"Stuff another"</Button>
  }
}

// Most of these buttons replace each other, so the second half of a double click would land on
// another. That mustn't take the focus either, which goes back to the scene, where Enter chops.
view Button(can_repeat: Bool = false, children: view(), on.press, ...button) {
  <button
    ...
    on.mousedown={event.prevent_default()}
    on.click={
      Window.focus("stage")
      if can_repeat or event.click_count < 2 { on.press() }
    }
  >
    children()
  </button>
}
