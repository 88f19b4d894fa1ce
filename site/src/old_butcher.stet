// The old butcher's words, which are offered whenever a day has ended.
import ./play
import ./rules/old_butcher { old_butcher_for }
import ./steps { Steps }

pub view OldButchersWords() {
  if play.game.is_over() {
    <details class="old-butcher">
      <summary>"How the old butcher cut it"</summary>
      <Steps walkthrough={old_butcher_for(play.day, play.sausage)}/>
    </details>
  }
}
