// The board on the wall that keeps score.
import ../rules/game { Game }
import ./geometry { Point }
import ./layout { Layout }
import ./pen { Pen, cream, gold }

const faint = "#b9c9c0"

data Label { text: Text, at: Point, size: F64, color: Text }

pub fn draw_chalkboard(pen: Pen, layout: Layout, game: Game) {
  board = layout.chalkboard
  pen.box(board.grown(board.height * 0.06), "#96642f", radius: 6.0)
  pen.box(board, "#27332f", radius: 3.0)
  for label in labels_for(layout, game) { pen.write(label.text, label.at, label.size, label.color) }
}

fn labels_for(layout: Layout, game: Game) -> List<Label> {
  board = layout.chalkboard
  (ours, theirs) = (game.takings(), game.stork_score())
  next: Text = if game.is_over() {
    if game.was_swept() { "Swept up" } else { "Sold out" }
  } else {
    "Next up: {game.line.next_up().length} letters"
  }

  if layout.is_tall() {
    return [
      Label { text: "YOU {ours}", at: board.at(0.13, 0.5), size: 15.0, color: gold },
      Label { text: "STORKS {theirs}", at: board.at(0.44, 0.5), size: 15.0, color: cream },
      Label { text: next, at: board.at(0.81, 0.5), size: 12.0, color: faint },
    ]
  }

  [
    Label { text: "YOU", at: board.at(0.26, 0.17), size: 15.0, color: gold },
    Label { text: "{ours}", at: board.at(0.26, 0.47), size: 42.0, color: gold },
    Label { text: "STORKS", at: board.at(0.73, 0.17), size: 15.0, color: cream },
    Label { text: "{theirs}", at: board.at(0.73, 0.47), size: 42.0, color: cream },
    Label { text: next, at: board.at(0.5, 0.84), size: 14.0, color: faint },
  ]
}
