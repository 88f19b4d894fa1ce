// The title, and the buttons that aren't about one move.
import icons { Icon }
import widgets/dialog
import ./help { Help }
import ./play
import ./rules/days { Day }
import ./sound

pub view Header() {
  var shows_help = false

  <header>
    <h1>"Scraps for the Storks"</h1>
    <nav aria-label="Days">
      for day in Day.all { <DayButton day={day}/> }
    </nav>
    <button aria-label="New sausage" on.click={await replace_sausage()}>
      <Icon name={icons.refresh_cw}/><span>"New sausage"</span>
    </button>
    <button aria-label="How to play" on.click={@shows_help = true}>
      <Icon name={icons.circle_question_mark}/><span>"How to play"</span>
    </button>
    <button aria-label={if sound.is_muted { "Unmute" } else { "Mute" }} on.click={sound.toggle()}>
      <Icon name={if sound.is_muted { icons.volume_x } else { icons.volume_2 }}/>
    </button>
  </header>
  if @shows_help { <Help on.close={@shows_help = false}/> }
}

view DayButton(day: Day) {
  stars = play.best_on(day)

  <button
    aria-label="{day.title}, {stars.with_noun("star", "stars")}"
    aria-pressed={day == play.day}
    on.click={play.go_to(day)}
  >
    {day.title.first_bytes(3)}
    <small>"{"★".repeat(stars)}{"☆".repeat(3 - stars)}"</small>
  </button>
}

fn replace_sausage() {
  // Another tab may play on while the question is up.
  asked_about = copy play.showing
  if not play.game.parcels.is_empty() and not play.game.is_over() {
    is_sure = await dialog.confirm(
      "Start on a new sausage?",
      detail: "You'll lose the cuts that you've made today.",
      accept: "Start over",
    )

    if not is_sure { return }
  }

  play.stuff_another(asked_about)
}
