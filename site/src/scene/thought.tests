import ../rules/advice { cravings_for }
import ../rules/days { Day }
import ../rules/game { Preview }
import ../rules/helpers { game_after, move_for }
import ../rules/links { text_of }
import ./layout { wide }

// Reads the bubble from top to bottom, while the last link of this sausage is picked.
fn read_bubble(sausage: Str) -> List<Text> {
  game = Game(sausage, 3)
  preview = game.preview(:cut([sausage.size - 1]))
  read_thought(game, preview, cravings_for(preview.meal.leftovers))
}

fn read_thought(game: Game, preview: Preview, cravings: [Craving]) -> List<Text> {
  thought = thought_in(Frame { layout: wide, game, preview, cravings, buyer: none, time: 0.0 })
  [
    thought.heading,
    thought.remark + text_of(thought.pieces.map(piece => piece.link)),
    thought.footer,
  ]
}

test "the bubble spells out the next meal, and gives its whole score" {
  expect read_bubble("KNUJZ") == ["OUR NEXT MEAL", "JUNK", "for 12 points"]
  expect read_bubble("XAWKNUJZ") == ["OUR NEXT MEAL", "JUNK", "and WAX, for 21 points"]
  expect read_bubble("WAXWAXWAXZ") == ["OUR NEXT MEAL", "WAX", "and 2 more words, for 27 points"]
}

test "with no meal coming, it shows what one more letter would spell" {
  expect read_bubble("LWJZ") == ["WE ONLY NEED ONE O FOR", "JOWL", "The letter A would feed us too"]
}

test "the storks only ask for something to be dropped while nothing is about to fall" {
  expect read_bubble("Z") == ["", "Drop something, butcher.", ""]
  expect read_bubble("QZ") == ["", "We'll need more than that.", ""]

  // These are the scraps of WATCH, on the first Friday.
  expect read_bubble("STTH") == ["", "We'll need more than that.", ""]
}

// Reads it while a word is picked, after some cuts of the day's first sausage.
fn read_last_bubble(day: Day, cuts: Str, last: Str) -> List<Text> {
  game = game_after(day, cuts)
  read_thought(game, game.preview_turn(move_for(game, last)), [])
}

test "before a last cut, it has the cut's words first, and the points for the sweep's too" {
  expect read_last_bubble(:monday, "HAIR", "BED") == ["OUR NEXT MEAL", "LOIN", "for 8 points"]
  expect read_last_bubble(:monday, "ORANGE VAN BRAVE", "HALL")
    == ["OUR NEXT MEAL", "MEATBALL", "and 2 more words, for 30 points"]
  expect read_last_bubble(:thursday, "POND", "EL↓F") == ["OUR NEXT MEAL", "SOUR", "for 16 points"]
}
