// A save holds only seeds and moves, so it means what the stuffing and the word lists make of it.
// If one of these fails, your change alters the days that people have under way. Before you update
// what's pinned, decide what becomes of their saves.
import json
import random
import ./advice { hint_for }
import ./days { Day, replay, sausage_for }
import ./game { Game, Move }
import ./helpers { fingerprint }
import ./links { Word, text_of }
import ./week { Week }
import ./words { everyday, menu }

fn stuffing(day: Day, seed: Int) -> Text {
  sausage = sausage_for(day, seed)
  "{sausage.letters.utf8_lossy()} {sausage.old_butchers_margin}"
}

test "each day's first sausage, and the old butcher's margin, are as they were" {
  expect Day.all.map(day => stuffing(day, 1)) == [
    "AORANHGEVAPNLLBRAVERHAMMEYREHATIRLBEDILL 69",
    "BTIDSESWIGGNWEATHUERLLAKEUPENRLIBRARHOYCNFOAMUEBPE 59",
    "RESHBADELPOTPWAERRLCELNIBBAKEMBPIGEESTIORMNTLAODDEWRNKMITEKR 53",
    "OCONRAALFEOUGCEKSHOETTSTGREALMDONALPEHAINLKBEYRSSWONDEFREUVP 23",
    "SWTATTCHODWAITNDOWUPLIGERFROESTLJUSNGLLHEGARLETTUCEEIWTULIRP 51",
  ]
}

test "other seeds give the sausages that they did" {
  seeds = [0, 2, 40_503, 999_999_999]
  expect fingerprint(Day.all.flat_map(day => seeds.map(seed => stuffing(day, seed))))
    == "63ac8e9f0d40db99"
}

// The menu decides each meal, and so which sausages the old butcher can win with. Its order
// doesn't.
test "the storks' menu is as it was" {
  expect (menu.size, fingerprint(menu.sorted())) == (303, "44ed9a90b9b505da")
}

// A sausage's words are drawn by their places in this list.
test "the everyday words are as they were, in order" {
  expect fingerprint(everyday) == "35591134ea4d18ec"
}

const saved_week: Str = embed "saved_week.json"

fn spelled(words: [Word]) -> Text { words.map(word => word.text).join(" ") }

test "a week that was saved earlier replays to the same games" {
  week = json.decode<Week>(saved_week)
  games = Day.all.map(day => {
    round = week.rounds[Int(day)]
    game = replay(day, sausage_for(day, round.seed).letters, round.moves)
    (spelled(game.parcels), game.takings(), spelled(game.eaten), game.stork_score())
  })

  expect games == [
    ("ORANGE VAN BRAVE HAMMER HAIR BED", 79, "HEART", 10),
    ("HARP BOY", 16, "", 0),
    ("SHADE POT PARCEL BAKE PIG STORM LADDER KITE", 104, "BREW BRINE BILL NEWT", 51),
    ("PARTY BUN SOUP", 31, "RAT", 12),
    ("WATCH WINDOW PIG FROST", 57, "TOAD SUET", 40),
  ]
  expect week.today == :thursday and week.round().hints_left() == 1
  expect week.rounds.map(round => round.best) == [3, 1, 3, 0, 2]
  expect not week.rounds.any(round => round.has_rosette)
}

// Each cut is saved with a stray position, which may be a scrap's. That has never been a rescue.
fn careless_day(day: Day, seed: Int) -> Text {
  letters = sausage_for(day, seed).letters
  var game = Game(letters, day.storks), rng = random.new(seed), saved = List<Text>()
  while hint_for(game) is some(positions) {
    saved.push("\{\"cut\":{json.encode(positions + [rng.below(positions[0] + 1)])}}")
    game.play(:cut(positions))
  }

  if seed % 2 == 0 { saved.push(`"sweep"`) }
  opened = replay(day, letters, json.decode<List<Move>>("[{saved.join(",")}]"))
  "{spelled(opened.parcels)}, {text_of(opened.pavement)}, {spelled(opened.eaten)}, {opened.lead()}"
}

test "days that were saved before there were rescues open as they did" {
  expect fingerprint(Day.all.flat_map(day => [1, 2, 3, 4].map(seed => careless_day(day, seed))))
    == "40ca5097f3e2dd8e"
}

// The proofs don't rule out a panic.
test "any week that can be read can be played on, and saved again" (saved: Week) {
  var week = json.decode<Week>(json.encode(saved))
  expect week == saved and week.apply(:undo, copy week)
  if hint_for(week.game()) is some(positions) {
    expect week.apply(:hint(positions), copy week) and week.round().has_shown(positions)
    expect week.apply(:make(:cut(positions)), copy week)
    expect week.game().parcels.last()?.links.map(link => link.position) == positions
  }

  expect week.apply(:make(:sweep), copy week) and week.game().is_over()
  expect json.decode<Week>(json.encode(week)) == week
}
