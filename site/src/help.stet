// How to play, with every word that the storks know.
import widgets/dialog
import ./rules/words { menu }

pub view Help(on.close) {
  <dialog.Dialog class="help" aria-label="How to play" on.close={on.close()}>
    // The first control is near the end, and focusing that would scroll past the rules.
    <h2 tabindex="-1" autofocus>"How to play"</h2>
    <p>"Marabou storks have joined the line outside your shop. Earn more than they score."</p>
    <ol>
      <li>
        <b>"Pick a word."</b>
        " Click or type its letters. It has to read along the sausage, and be a length that someone has ordered. You may skip letters."
      </li>
      <li>
        <b>"Mind the scraps."</b>
        " All that you skip, before the word or inside it, lands on the pavement."
      </li>
      <li>
        <b>"Watch the storks."</b>
        " They eat the longest word that they can spell from the scraps, breaking ties alphabetically, until they can spell no more. Each letter scores a point for each stork. Their bubble shows the meal before you chop."
      </li>
      <li>
        <b>"Rescue a scrap."</b>
        " A word may take one scrap from the pavement, at any place in it, for the full price. Click the scrap when you reach its letter, and again to put it back. Each try at a sausage has three rescues."
      </li>
      <li>
        <b>"Finish the day."</b>
        " Once no order can be cut, even with a rescue, the shop closes by itself. You may also close it early. Either way, whatever's left on the counter goes to the storks."
      </li>
      <li>
        <b>"Match the champion."</b>
        " Win by as much as the champion, who plans ahead and uses rescues, and the day earns a rosette. After a day with three stars, you can ask for the champion's words, below the shop."
      </li>
    </ol>
    <ul class="legend">
      <li><span class="picked">"A"</span>"goes in the parcel"</li>
      <li><span class="rescued">"R"</span>"is rescued"</li>
      <li><span class="scrap">"B"</span>"falls, and lies there"</li>
      <li><span class="doomed">"C"</span>"gets eaten"</li>
    </ul>
    <p>"A feather marks a letter that would finish a word for the storks."</p>
    <p class="wide-only">
      <kbd>"Enter"</kbd>
      " chops, "
      <kbd>"Backspace"</kbd>
      " puts back a letter, and "
      <kbd>"Esc"</kbd>
      " puts back all. "
      <kbd>"←"</kbd>
      " and "
      <kbd>"→"</kbd>
      " move your last letter to another link that has it, and "
      <kbd>"↓"</kbd>
      " swaps it for a scrap. A letter that isn't there stops the word, until you put it back or rescue it."
    </p>
    <Menu/>
    <button class="primary" on.click={on.close()}>"Back to the counter"</button>
  </dialog.Dialog>
}

view Menu() {
  <details>
    <summary>"The {menu.size} words that the storks know"</summary>
    for words in menu.chunks_by(word => word.size) key words[0].size {
      <p><b>"{words[0].size} letters: "</b>{words.join(", ").lower_ascii()}</p>
    }
  </details>
}
