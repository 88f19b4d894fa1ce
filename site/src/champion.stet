// The champion's words, for a player who has earned three stars.
import ./play
import ./rules/days { Day }
import ./steps { Steps }

pub view ChampionsWords() {
  // The day and seed of the sausage that they were asked for. They stay up while it's tried again.
  var asked_for: (Day, Int)? = none
  live is_open = @asked_for == (play.day, play.seed)

  if @is_open or (play.game.is_over() and play.stars == 3) {
    <details class="champion" open={@is_open}>
      <summary
        on.click={
          event.prevent_default()
          @asked_for = if @is_open { none } else { (play.day, play.seed) }
          if @is_open { bring_into_sight() }
        }
      >
        "How the champion cut it"
      </summary>
      if @is_open { <Steps id="champions-words" way={play.champion}/> }
    </details>
  }
}

// They open below the shop, which on a phone fills the window.
action bring_into_sight() {
  restart if running

  await next_draw()
  Window.scroll_into_view("champions-words")
}
