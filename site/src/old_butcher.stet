// The old butcher's words, which are offered whenever a day has ended.
import ./rules/old_butcher { old_butcher_for }
import ./steps { Steps }
import ./today

pub view OldButchersWords() {
  if today.game.is_over() {
    <details class="old-butcher">
      <summary>"How the old butcher cut it"</summary>
      <Steps walkthrough={old_butcher_for(today.day, today.sausage)}/>
    </details>
  }
}
