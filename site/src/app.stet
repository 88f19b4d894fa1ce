import unicode
import ./champion { ChampionsWords }
import ./controls { Controls }
import ./dealing
import ./header { Header }
import ./ledger { Ledger }
import ./old_butcher { OldButchersWords }
import ./picking
import ./play
import ./question { SausageQuestion }
import ./sound
import ./stage { Stage }

with dealing.Lottery = dealing.BrowserLottery {}
with sound.Speaker = sound.BrowserSpeaker {}

// Only these three save anything. The first changes a round, by `Week.apply`.
claim never uses Storage.set except [play.apply, play.go_to, sound.toggle]

// No sausage is replaced without the player being asked.
claim never uses dealing.stuff_another except [SausageQuestion]
claim never uses dealing.go_back_to_first except [SausageQuestion]

view Page() {
  <main class="light" on.keydown={press(event)}>
    <Header/>
    <SausageQuestion/>
    <div class="shop">
      <Stage/>
      <Controls/>
    </div>
    <ChampionsWords/>
    <Ledger/>
    <OldButchersWords/>
  </main>
}

fn press(event: KeyEvent) {
  if event.ctrl or event.meta or event.alt { return }
  match event.key {
    "Backspace" => picking.unpick_last()
    "Escape" => picking.put_back()
    "ArrowLeft" | "ArrowRight" => {
      if picking.forecast.chosen.is_empty() { return }
      picking.slide_last(event.key == "ArrowRight")
    }
    "ArrowDown" => {
      if not picking.has_letters { return }
      if not event.repeat { picking.rescue_last() }
    }
    else => {
      // No link has a letter such as É, but it mustn't be passed over.
      [letter] = event.key.chars.list() else return
      if not unicode.is_letter(letter) or event.repeat { return }
      picking.pick_letter(unicode.upper_char(letter))
    }
  }

  // Enter only chops while the scene has the focus, since it has to press buttons too.
  event.prevent_default()
  Window.focus("stage")
}
