// The storks' thought bubble, which previews their next meal.
import ../phrases { in_a_list }
import ../rules/advice { Craving }
import ../rules/game { Game }
import ../rules/links { Word, links_of }
import ./frame { Frame }
import ./layout { Layout }
import ./pen { Pen, cream, red, slate }
import ./pieces { Piece, in_thought }
import ./playback { Playback }
import ./sausage { draw_piece }

// The middle line has either a word's pieces or a remark.
pub data Thought {
  heading: Text = "",
  pieces: List<Piece> = [],
  remark: Text = "",
  footer: Text = "",
}

pub fn thought_in(frame: Frame) -> Thought {
  if frame.playback is some(playback) { return while_eating(playback) }
  meal = frame.forecast.meal
  if frame.game.is_over() { return Thought { remark: last_word(frame.game) } }
  if not meal.words.is_empty() { return of_meal(frame.layout, frame.game, meal.words) }
  if not frame.cravings.is_empty() { return of_cravings(frame.layout, frame.cravings) }
  if frame.forecast.falling.is_empty() { return Thought { remark: "Drop something, butcher." } }
  Thought { remark: "We'll need more than that." }
}

// The playback itself brings the word's pieces into the bubble.
fn while_eating(playback: Playback) -> Thought {
  words = playback.preview.meal.words
  if playback.preview.trimmings.is_empty() { return Thought { remark: "Not even a crumb?" } }
  if words.is_empty() { return Thought { remark: "We can't spell with that." } }
  course = playback.course() else return Thought { remark: "How very kind." }
  Thought {
    heading: "DOWN THE HATCH",
    footer: "{playback.before.points_for([words[course]])} points",
  }
}

fn last_word(game: Game) -> Text {
  if game.eaten.is_empty() { return "Not one morsel. Shameful." }
  if game.lead() > 0 { "We'll be back." } else { "A splendid establishment." }
}

fn of_meal(layout: Layout, game: Game, words: [Word]) -> Thought {
  links = words[0].links
  others = match words {
    [_] => ""
    [_, second] => "and {second.text}, "
    else => "and {words.size - 1} more words, "
  }

  Thought {
    heading: "OUR NEXT MEAL",
    pieces: List.filled_by(links.size, i => in_thought(layout, links, i, :doomed)),
    footer: "{others}for {game.points_for(words)} points",
  }
}

fn of_cravings(layout: Layout, cravings: [Craving]) -> Thought {
  best = cravings[0]
  links = links_of(best.word)
  wanted = best.word.bytes.find(best.letter)
  others = cravings[1..].map(craving => "{Char(craving.letter)}").sorted()
  Thought {
    heading: "WE ONLY NEED ONE {Char(best.letter)} FOR",
    pieces: List.filled_by(
      links.size,
      i => in_thought(layout, links, i, if wanted == i { :fresh } else { :scrap }),
    ),
    footer: match others.size {
      0 => ""
      1 => "The letter {others[0]} would feed us too"
      2..=6 => "{in_a_list(others, "or")} would feed us too"
      else => "{others.size} other letters would feed us too"
    },
  }
}

pub fn draw_thought(pen: Pen, layout: Layout, thought: Thought) {
  bubble = layout.thought
  size = bubble.height / 7.5
  pen.box(bubble, cream, radius: size * 2.2)
  trail = bubble.at(1.0, 0.16)
  pen.dot(trail.x + size * 0.9, trail.y, size * 0.7, cream)
  pen.dot(trail.x + size * 2.4, trail.y - size * 0.3, size * 0.4, cream)
  pen.write(thought.heading, bubble.at(0.5, 0.15), size * 0.95, red)
  pen.write(thought.remark, bubble.at(0.5, 0.5), size * 1.25, slate)
  pen.write(thought.footer, bubble.at(0.5, 0.85), size * 0.95, slate)
  for piece in thought.pieces { draw_piece(pen, piece) }
}
