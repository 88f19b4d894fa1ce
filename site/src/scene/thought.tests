import ../rules/advice { cravings_for }
import ../rules/days { Day }
import ../rules/helpers { act_in, game_after, move_for }
import ../rules/links { text_of }
import ../rules/turn { Forecast, forecast_of, turn_for }
import ./layout { wide }

// Reads the bubble from top to bottom, while the last link of this sausage is picked.
fn read_bubble(sausage: Str) -> List<Text> {
  game = Game(sausage, 3)
  forecast = forecast_of(game.preview(:cut([sausage.size - 1])))
  read_thought(game, forecast, cravings_for(forecast.meal.leftovers))
}

fn read_thought(
  game: Game,
  forecast: Forecast,
  cravings: [Craving],
  playback: Playback? = none,
) -> List<Text> {
  thought =
    thought_in(Frame { layout: wide, game, forecast, cravings, buyer: none, playback, time: 0.0 })
  [
    thought.heading,
    thought.remark + text_of(thought.pieces.map(piece => piece.link)),
    thought.footer,
  ]
}

test "the bubble spells out the next meal, and gives its whole score" {
  expect read_bubble("KNUJZ") == ["OUR NEXT MEAL", "JUNK", "for 12 points"]
  expect read_bubble("XAWKNUJZ") == ["OUR NEXT MEAL", "JUNK", "and WAX, for 21 points"]
  expect read_bubble("WAXWAXWAXZ") == ["OUR NEXT MEAL", "WAX", "and 2 more words, for 27 points"]
}

test "with no meal coming, it shows what one more letter would spell" {
  expect read_bubble("LWJZ") == ["WE ONLY NEED ONE O FOR", "JOWL", "The letter A would feed us too"]
}

test "the storks only ask for something to be dropped while nothing is about to fall" {
  expect read_bubble("Z") == ["", "Drop something, butcher.", ""]
  expect read_bubble("QZ") == ["", "We'll need more than that.", ""]

  // These are the scraps of WATCH, on the first Friday.
  expect read_bubble("STTH") == ["", "We'll need more than that.", ""]
}

// Reads it while a word is picked, after some cuts of the day's first sausage.
fn read_last_bubble(day: Day, cuts: Str, last: Str) -> List<Text> {
  game = game_after(day, cuts)
  turn = turn_for(game, move_for(game, last)) else panic("{last} was refused")
  read_thought(game, turn.forecast(), [])
}

test "before a last cut, it has the cut's words first, and the points for the sweep's too" {
  expect read_last_bubble(:monday, "HAIR", "BED") == ["OUR NEXT MEAL", "LOIN", "for 8 points"]
  expect read_last_bubble(:monday, "ORANGE VAN BRAVE", "HALL")
    == ["OUR NEXT MEAL", "MEATBALL", "and 2 more words, for 30 points"]
  expect read_last_bubble(:thursday, "POND", "EL↓F") == ["OUR NEXT MEAL", "SOUR", "for 16 points"]
}

// Reads it while nothing is picked.
fn read_idle_bubble(game: Game) -> List<Text> {
  read_thought(game, forecast_of(game.preview(:cut([]))), cravings_for(game.pavement))
}

test "it names a few other letters that would feed the storks, and counts more than six" {
  expect read_idle_bubble(game_after(:monday, "ORANGE VAN BRAVE HAMMER"))
    == ["WE ONLY NEED ONE D FOR", "LARD", "F, M or T would feed us too"]
  expect read_idle_bubble(game_after(:monday, "HAIR"))
    == ["WE ONLY NEED ONE C FOR", "ROACH", "7 other letters would feed us too"]
}

test "the storks' last word goes by whether they ate at all, and then by who won" {
  (day, cuts, remark) = each(
    (Day.monday, "ORANGE BRAVE", "A splendid establishment."),
    (Day.tuesday, "TIDE WIG NATURE LIBRARY COMB", "We'll be back."),
    (Day.monday, "ORANGE VAN BRAVE HAMMER HAT BEA↓D", "Not one morsel. Shameful."),
  )
  var game = game_after(day, cuts)
  game.play(:sweep)
  expect read_idle_bubble(game) == ["", remark, ""]
}

// Each thing that it says in turn, while the cut of `last` is acted out. The letters in it are the
// playback's, once they've all come to rest there.
fn read_playback(day: Day, cuts: Str, last: Str) -> List<Text> {
  before = game_after(day, cuts)
  var playback = Playback(act_in(before, move_for(before, last)))
  idle = forecast_of(playback.after.preview(:cut([])))
  var said = List<Text>()
  while not playback.is_done() {
    lines = read_thought(playback.after, idle, [], playback: playback)
    spelled = playback.pieces(wide).filter(piece => piece.at.y == wide.thought.at(0.5, 0.49).y)
    word = text_of(spelled.map(piece => piece.link))
    is_settled =
      playback.course() is none or playback.preview.meal.words.any(eaten => eaten.text == word)
    line = [lines[0], lines[1] + word, lines[2]].join(" ").trim()
    if is_settled and said.last() != line { said.push(line) }
    playback.elapsed += 0.05
  }

  said
}

test "while a cut is acted out, it remarks on the scraps, and scores each word as it's eaten" {
  expect read_playback(:thursday, "CLOCK", "SHOE") == ["Not even a crumb?"]
  expect read_playback(:monday, "", "ORANGE") == ["We can't spell with that."]
  expect read_playback(:monday, "ORANGE BRAVE", "HERE") == [
    "How very kind.",
    "DOWN THE HATCH LARVA 10 points",
    "DOWN THE HATCH HAM 6 points",
    "How very kind.",
  ]
}
