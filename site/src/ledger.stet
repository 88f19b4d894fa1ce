// Accounts for every letter of the sausage, in words.
import ./phrases { rescues_text }
import ./rules/customers { price_of }
import ./rules/links { Link }
import ./today

pub view Ledger() {
  game = today.game

  <div class="ledger">
    <Place id="counter" title="On the counter" letters={game.counter.size}>
      <p>{spelled_out(game.counter)}</p>
    </Place>
    <Place id="parcels" title="In parcels" letters={game.parcels.sum(word => word.links.size)}>
      <ul>
        for i, word in game.parcels key i {
          <li>"{word.text} " <b>"{price_of(word.links.size)}"</b></li>
        }
      </ul>
      <p class="total">"Your takings: {game.takings()}"</p>
    </Place>
    <Place id="pavement" title="On the pavement" letters={game.pavement.size}>
      <p>{spelled_out(game.pavement.sorted_by(scrap => scrap.letter))}</p>
      <div class="rescues">{rescues_text(game)}</div>
    </Place>
    <Place id="storks" title="Inside storks" letters={game.eaten.sum(word => word.links.size)}>
      <ul>
        for i, word in game.eaten key i {
          <li>"{word.text} " <b>"{game.points_for([word])}"</b></li>
        }
      </ul>
      <p class="total">"Their score: {game.stork_score()}"</p>
    </Place>
  </div>
}

view Place(title: Str, letters: Int, children: view(), ...section) {
  <section ...>
    <h2>"{title} " <small>{letters.with_noun("letter", "letters")}</small></h2>
    children()
  </section>
}

fn spelled_out(links: [Link]) -> Text {
  if links.is_empty() { "Nothing" } else { links.map(link => "{Char(link.letter)}").join(" ") }
}
