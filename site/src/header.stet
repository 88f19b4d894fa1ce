// The title, and the buttons that aren't about one move.
import icons { Icon }
import widgets/dialog
import ./help { Help }
import ./play
import ./rules/days { Day }
import ./rules/week { Week, first_seed }
import ./sound

pub view Header() {
  var shows_help = false

  // What was showing when New sausage was pressed. Another tab may play on while the question is
  // up.
  var asked_about: Week? = none

  <header>
    <h1>"Scraps for the Storks"</h1>
    <nav aria-label="Days">
      for day in Day.all { <DayButton day={day}/> }
    </nav>
    <button aria-label="New sausage" on.click={@asked_about = play.showing}>
      <Icon name={icons.refresh_cw}/><span>"New sausage"</span>
    </button>
    <button aria-label="How to play" on.click={@shows_help = true}>
      <Icon name={icons.circle_question_mark}/><span>"How to play"</span>
    </button>
    <button aria-label={if sound.is_muted { "Unmute" } else { "Mute" }} on.click={sound.toggle()}>
      <Icon name={if sound.is_muted { icons.volume_x } else { icons.volume_2 }}/>
    </button>
  </header>
  if @shows_help { <Help on.close={@shows_help = false}/> }
  if @asked_about is some(seen) {
    <SausageQuestion seen={seen} on.close={@asked_about = none}/>
  }
}

view DayButton(day: Day) {
  stars = play.best_on(day)
  has_rosette = play.has_rosette_on(day)

  <button
    aria-label="{day.title}, {stars.with_noun("star", "stars")}{if has_rosette { " and a rosette" } else { "" }}"
    aria-pressed={day == play.day}
    on.click={play.go_to(day)}
  >
    {day.title.first_bytes(3)}
    <small>"{"★".repeat(stars)}{"☆".repeat(3 - stars)}"</small>
    if has_rosette { <span class="rosette"><Icon name={icons.award}/></span> }
  </button>
}

pub view SausageQuestion(seen: Week, on.close) {
  <dialog.AlertDialog
    aria-label="Start on a new sausage?"
    aria-describedby="stakes"
    on.close={on.close()}
  >
    <h2>"Start on a new sausage?"</h2>
    <p id="stakes">"You'll lose any cuts that you've made today, and keep your stars."</p>
    <footer>
      // This comes first and gets the focus, so a double Enter changes nothing.
      <button on.click={on.close()}>"Cancel"</button>
      if seen.round().seed != first_seed {
        <button
          on.click={
            play.go_back_to_first(seen)
            on.close()
          }
        >
          "Back to the first sausage"
        </button>
      }

      <button
        class="primary"
        on.click={
          play.stuff_another(seen)
          on.close()
        }
      >
        "Start over"
      </button>
    </footer>
  </dialog.AlertDialog>
}
