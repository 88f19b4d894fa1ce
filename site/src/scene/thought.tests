import ../rules/advice { cravings_for }
import ../rules/links { text_of }
import ./layout { wide }

// Reads the bubble from top to bottom, while the last link of this sausage is picked.
fn read_bubble(sausage: Str) -> List<Text> {
  game = Game(sausage, 3)
  preview = game.preview(:cut([sausage.size - 1]))
  cravings = cravings_for(preview.meal.leftovers)
  thought = thought_in(Frame { layout: wide, game, preview, cravings, buyer: none, time: 0.0 })
  [
    thought.heading,
    thought.remark + text_of(thought.pieces.map(piece => piece.link)),
    thought.footer,
  ]
}

test "the bubble spells out the next meal, and gives its whole score" {
  expect read_bubble("KNUJZ") == ["OUR NEXT MEAL", "JUNK", "for 12 points"]
  expect read_bubble("XAWKNUJZ") == ["OUR NEXT MEAL", "JUNK", "and WAX, for 21 points"]
  expect read_bubble("WAXWAXWAXZ") == ["OUR NEXT MEAL", "WAX", "and 2 more words, for 27 points"]
}

test "with no meal coming, it shows what one more letter would spell" {
  expect read_bubble("LWJZ") == ["WE ONLY NEED ONE O FOR", "JOWL", "The letter A would feed us too"]
}

test "the storks only ask for something to be dropped while nothing is about to fall" {
  expect read_bubble("Z") == ["", "Drop something, butcher.", ""]
  expect read_bubble("QZ") == ["", "We'll need more than that.", ""]

  // These are the scraps of WATCH, on the first Friday.
  expect read_bubble("STTH") == ["", "We'll need more than that.", ""]
}
