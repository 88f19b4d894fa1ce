import ../rules/days { sausage_for }
import ../rules/week { Week }
import ./layout { tall, wide }

fn read_board(layout: Layout, game: Game) -> Text {
  labels_for(layout, game).map(label => label.text).join(" ")
}

test "the board has both scores, and the next order while there's sausage to fill it" {
  layout = each(wide, tall)
  var game = Game("WAXLAMBS", 2)
  game.play(:cut([3, 4, 5, 6]))
  expect read_board(layout, game) == "YOU 10 STORKS 6 Next up: 7 letters"
  game.play(:sweep)
  expect read_board(layout, game) == "YOU 10 STORKS 6 Swept up"
}

test "the board says Sold out when a cut has bared the counter" {
  var game = Game("WAXLAMB", 2)
  game.play(:cut([3, 4, 5, 6]))
  expect read_board(each(wide, tall), game) == "YOU 10 STORKS 6 Sold out"
}

test "the board says Swept up when the shop has swept up by itself" {
  var week = Week {}
  for cut in sausage_for(:monday, 1).solution[..6] { expect week.apply(:make(cut), copy week) }
  expect read_board(each(wide, tall), week.game()) == "YOU 79 STORKS 10 Swept up"
}
