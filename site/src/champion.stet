// The champion's words, for a player who has earned three stars.
import ./rules/days { Day }
import ./steps { Steps }
import ./today

pub view ChampionsWords() {
  // The day and seed of each sausage whose words are up. They stay up while it's tried again.
  var asked_for = Set<(Day, Int)>()
  live sausage = (today.day, today.seed)
  live is_open = @asked_for.has(@sausage)

  if @is_open or (today.game.is_over() and today.stars == 3) {
    <details class="champion" open={@is_open}>
      <summary
        on.click={
          event.prevent_default()
          if @is_open {
            _ = @asked_for.swap_remove(@sausage)
          } else {
            _ = @asked_for.add(@sausage)
            bring_into_sight()
          }
        }
      >
        "How the champion cut it"
      </summary>
      if @is_open { <Steps id="champions-words" walkthrough={today.champion}/> }
    </details>
  }
}

// They open below the shop, which on a phone fills the window.
action bring_into_sight() {
  restart if running

  await next_draw()
  Window.scroll_into_view("champions-words")
}
