import ./days { replay }
import ./game { Rescue }
import ./helpers { move_for }
import ./words { everyday }

const letters = "WAXLAMBJSTUEAKNHAMKBRISKET"

fn game_of(round: Round) -> Game { replay(:monday, letters, round.moves) }

// Some of these will have been cut already, or won't have been ordered.
table MoveOrUndo | move: Move? {
  lamb           | :cut([3, 4, 5, 6])
  steak          | :cut([8, 9, 11, 12, 13])
  ham            | :cut([15, 16, 17])
  brisket        | :cut([19, 20, 21, 22, 23, 24, 25])
  jam            | :rescue([16, 17], Rescue { scrap: 7, after: -1 })
  sweep          | :sweep
  undo           | none
}

test "from any save, moves and undos match a plain stack of games" (
  saved: [MoveOrUndo; 3],
  choices: [MoveOrUndo; 6],
) {
  var round = Round { moves: saved.filter_map(choice => choice.move) }
  var game = Game(letters, 2), earlier = List<Game>()
  for move in round.moves {
    if not play_on_stack(move, edit game, edit earlier) { break }
  }

  for choice in choices {
    if choice.move is some(move) {
      round.record(move, game)
      _ = play_on_stack(move, edit game, edit earlier)
    } else {
      round.undo(game)
      game = earlier.pop() else game
    }

    expect game_of(round) == game
  }
}

fn play_on_stack(move: Move, edit game: Game, edit earlier: List<Game>) -> Bool {
  if game.is_over() { return false }
  before = copy game
  game.play(move) catch _ { return false }
  earlier.push(before)
  true
}

test "undo takes back the cut that bared the counter, even if a sweep was saved after it" {
  var round = Round {
    moves: [MoveOrUndo.lamb, :steak, :brisket, :sweep].filter_map(choice => choice.move),
  }

  expect game_of(round).parcels.size == 3
  round.undo(game_of(round))
  expect game_of(round).parcels.map(word => word.text) == ["LAMB", "STEAK"]
}

test "a cut of a weeded word isn't saved, where a replay would sell it" {
  var week = Week { today: :wednesday }
  _ = week.apply(:make(:cut([9, 14, 31, 32, 36, 37])), copy week)
  expect week == Week { today: :wednesday }
}

test "a rosette takes the champion's lead at the day's end, and nothing takes it away" {
  var week = Week {}
  for word in "ORANGE VAN BEA↓R HAMMER P↓EARL BED".words() {
    expect week.apply(:make(move_for(week.game(), word)), copy week)
  }

  expect week.apply(:make(:sweep), copy week)
  expect week.game().lead() == 71 and week.round().best == 3 and not week.round().has_rosette
  expect week.apply(:undo, copy week)
  expect week.apply(:make(move_for(week.game(), "H↓ILL")), copy week)
  expect week.game().lead() == 81
  changes: List<Change> = [:undo, :make(:sweep), :restart(1), :restart(2), :make(:sweep)]
  for change in changes {
    expect week.apply(change, copy week)
    expect week.rounds.map(round => round.has_rosette) == [true, false, false, false, false]
  }
}

// What the player can press. A cut's number chooses among the words that can be cut.
type Press = cut(u8) | rescue(u8) | close | undo

fn Press.move_in(self, game: Game) -> Move? {
  words = everyday.filter(word => game.line.spot_for(word.size) is not none)
  (choice, moves) = match self {
    :cut(choice) => (choice, words.filter_map(word => game.find(word).map(at => Move.cut(at))))
    :rescue(choice) => (choice, words.filter_map(word => game.find_rescue(word, 0)))
    :close => return :sweep
    :undo => return none
  }

  moves.get(Int(choice) % max(moves.size, 1))
}

// The stack has the game that each press was made in, and the model presses Sweep up by hand.
test "each press is one Undo, and a day ends as its cuts and Sweep up would end it" (
  day: Day,
  seed: u8,
  presses: [Press; 6],
) {
  set_time_limit(120s)
  var week = Week { today: day }
  week.round().seed = seed
  (old_butchers, champions) = (week.sausage().old_butchers_margin, week.champions_margin())
  var game = week.game(), earlier = List<Game>(), best = 0, has_rosette = false
  for press in presses {
    if press is :undo {
      expect week.apply(:undo, copy week)
      game = earlier.pop() else game
    } else {
      move = press.move_in(game) else continue
      expect week.apply(:make(move), copy week)
      if play_on_stack(move, edit game, edit earlier) and not game.has_a_cut() {
        if not game.is_over() { game.play(:sweep) }
        best = max(best, stars_for(game.lead(), old_butchers))
        if game.lead() >= champions { has_rosette = true }
      }
    }

    expect week.game() == game
    expect week.round().best == best and week.round().has_rosette == has_rosette
  }
}
