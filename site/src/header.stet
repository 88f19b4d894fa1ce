// The title, and the buttons that aren't about one move.
import icons { Icon }
import ./help { Help }
import ./play
import ./question
import ./rules/days { Day }
import ./sound
import ./today

pub view Header() {
  var shows_help = false

  <header>
    <h1>"Scraps for the Storks"</h1>
    <nav aria-label="Days">
      for day in Day.all { <DayButton day={day}/> }
    </nav>
    <button aria-label="New sausage" on.click={question.ask()}>
      <Icon name={icons.refresh_cw}/><span>"New sausage"</span>
    </button>
    <button aria-label="How to play" on.click={@shows_help = true}>
      <Icon name={icons.circle_question_mark}/><span>"How to play"</span>
    </button>
    <button aria-label={if sound.is_muted { "Unmute" } else { "Mute" }} on.click={sound.toggle()}>
      <Icon name={if sound.is_muted { icons.volume_x } else { icons.volume_2 }}/>
    </button>
  </header>
  if @shows_help { <Help on.close={@shows_help = false}/> }
}

view DayButton(day: Day) {
  stars = today.best_on(day)
  has_rosette = today.has_rosette_on(day)

  <button
    aria-label="{day.title}, {stars.with_noun("star", "stars")}{if has_rosette { " and a rosette" } else { "" }}"
    aria-pressed={day == today.day}
    on.click={play.go_to(day)}
  >
    {day.title.first_bytes(3)}
    <small>"{"★".repeat(stars)}{"☆".repeat(3 - stars)}"</small>
    if has_rosette { <span class="rosette"><Icon name={icons.award}/></span> }
  </button>
}
