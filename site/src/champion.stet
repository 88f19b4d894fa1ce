// The champion's words, for a player who has earned three stars.
import ./play
import ./rules/days { Day }
import ./rules/game { Game }
import ./rules/steps { Step, leaves_shop_open }

pub view ChampionsWords() {
  // The day and seed of the sausage that they were asked for. They stay up while it's tried again.
  var asked_for: (Day, Int)? = none
  live is_open = @asked_for == (play.day, play.seed)

  if @is_open or (play.game.is_over() and play.stars == 3) {
    <details class="champion" open={@is_open}>
      <summary
        on.click={
          event.prevent_default()
          @asked_for = if @is_open { none } else { (play.day, play.seed) }
          if @is_open { bring_into_sight() }
        }
      >
        "How the champion cut it"
      </summary>
      if @is_open { <Steps/> }
    </details>
  }
}

// They open below the shop, which on a phone fills the window.
action bring_into_sight() {
  restart if running

  await next_draw()
  Window.scroll_into_view("champions-words")
}

view Steps() {
  end = play.champion.game

  <ol id="champions-words">
    for i, step in play.champion.steps key i { <StepItem step={step}/> }
  </ol>
  <p>
    "Take the nearest link for each letter, as typing does. {ending()} {end.takings()} to {end.stork_score()}."
  </p>
}

fn ending() -> Str {
  if not play.champion.game.was_swept() { return "That sells out, and wins" }
  start = Game(play.sausage.letters, play.day.storks)
  if leaves_shop_open(start, play.champion.steps) { return "Then sweep up, to win" }
  "The shop then closes by itself, and you win"
}

view StepItem(step: Step) {
  word = step.word

  <li>
    match step.twist {
      :plain => <b>{word}</b>
      :rescue(index) => {
        <b><span>{word[..index]}</span><mark>{word[index..=index]}</mark>{word[index + 1..]}</b>
        <small>"rescue the {word[index..=index]}"</small>
      }
      :slide(times) => {
        <b>{word}</b>
        <small>"skip {times} {word[word.size - 1..]} before its last letter, with →"</small>
      }
    }
  </li>
}
