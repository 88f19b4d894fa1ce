// The champion's margin, the rosette for matching it, and the champion's words.
import random
import test_tabs { BrowserTab, css }
import ./rules/days { Day, sausage_for }
import ./rules/week { Round }
import ./helpers {
  chop, cut_by, directions_in, open_shop, open_still, outlook_of, saved_week, verdict_of, week_on,
}

with test_tabs

const ask = "How the champion cut it"

fn cut_as_shown(tab: BrowserTab) { cut_by(tab, directions_in(tab, ".champion")) }

test "the champion's margin is shown with the stars' goals" {
  tab = open_shop(saved: `{"today":"tuesday"}`)
  expect outlook_of(tab).ends_with("Win by 30 for two stars, 59 for three, 88 for a rosette.")
}

test "matching the champion earns a rosette, which outlasts Undo, a new sausage and a reload" {
  set_time_limit(120s)
  tab = open_still()
  chop(tab, "orange van brave hammer hair bed")
  expect verdict_of(tab) == "You beat the storks, 79 to 10!"
  expect outlook_of(tab)
    == "That's three stars. The old butcher would be proud. Win by the champion's 81 for a rosette."
  expect tab.is_visible("Monday, 3 stars") and tab.count(css(".rosette")) == 0
  tab.click(ask)
  expect tab.texts(css(".champion b"))
    == ["ORANGE", "VAN", "BEAR", "HAMMER", "PEARL", "BED", "HILL"]
  expect tab.texts(css(".champion mark")) == ["A", "P", "H"]
  tab.click("Try again")
  cut_as_shown(tab)
  expect verdict_of(tab) == "You beat the storks, 89 to 8!"
  expect outlook_of(tab) == "That's three stars and a rosette. The champion wins by 81."
  tab.click("Undo")
  tab.click("New sausage")
  tab.click("Start over")
  expect not tab.is_visible(ask)
  tab.reload()
  expect tab.is_visible("Monday, 3 stars and a rosette") and tab.count(css(".rosette")) == 1
}

test "a day that was saved with the lead but no rosette earns it when its last move is made again" {
  set_time_limit(120s)
  tab = open_still()
  chop(tab, "orange van bea↓r hammer p↓earl bed h↓ill")
  tab.store(:local, "week", saved_week(tab).replace(`,"has_rosette":true`, ""))
  expect tab.is_visible("Monday, 3 stars") and outlook_of(tab).ends_with("81 for a rosette.")
  tab.click("Undo")
  chop(tab, "h↓ill")
  expect tab.is_visible("Monday, 3 stars and a rosette")
}

// The old butcher's cuts have earned three stars.
fn won_week(day: Day, seed: Int) -> Text {
  week_on(day, round: Round { seed, moves: sausage_for(day, seed).solution, best: 3 })
}

test "the champion's words say to sweep up only if the shop would still be open" {
  set_time_limit(120s)
  (day, seed, ending) = each(
    (Day.monday, 1, "That sells out, and wins"),
    (Day.wednesday, 1, "The shop then closes by itself, and you win"),
    (Day.monday, 0, "Then sweep up, to win"),
  )
  tab = open_still(saved: won_week(day, seed))
  tab.click(ask)
  expect tab.has_text(css(".champion p"), "as typing does. {ending} ")
}

// Monday's sausage 0 has to be closed early. The last two are sausages where the champion needs a
// link that isn't the nearest.
test "cutting the champion's words as shown wins by just the champion's margin" {
  set_time_limit(300s)
  (day, seed) = each(
    (Day.tuesday, 1),
    (Day.wednesday, 1),
    (Day.thursday, 1),
    (Day.friday, 1),
    (Day.monday, 0),
    (Day.monday, 2915),
    (Day.friday, 1917),
  )
  tab = open_still(saved: won_week(day, seed))
  tab.click(ask)
  tab.click("Try again")
  goals = outlook_of(tab)
  cut_as_shown(tab)
  [ours, theirs] = tab.texts(css(".total")).filter_map(text => text.cut_last(' ').1?.to_int())
    else panic("the ledger has two totals")
  expect goals.ends_with(" {ours - theirs} for a rosette.")
  expect tab.has_text(css(".champion p"), " {ours} to {theirs}.")
  expect tab.is_visible("{day.title}, 3 stars and a rosette")
}

test "the champion's words are only offered once the day has ended with three stars" {
  set_time_limit(120s)
  tab = open_still(saved: `{"rounds":[{"best":3},{},{},{},{}]}`)
  chop(tab, "orange van brave hammer")
  expect not tab.is_visible(ask)
  tab.click("Close shop")
  tab.click("Sweep up")
  expect outlook_of(tab).starts_with("Win by") and not tab.is_visible(ask)
  tab.click("Undo")
  chop(tab, "hair bed")
  expect tab.is_visible(ask) and tab.count(css(".champion li")) == 0
  tab.press_in(ask, "enter")
  expect tab.count(css(".champion li")) == 7
  tab.click("Tuesday, 0 stars")
  expect not tab.is_visible(ask)
}

test "asking for one day's champion's words leaves another day's up" {
  set_time_limit(180s)
  tab = open_still(saved: `{"today":"wednesday"}`)
  chop(tab, "shade pot parcel bake bee storm↓ mi↓nt ladder p↓ie")
  tab.click("Monday, 0 stars")
  chop(tab, "orange van brave hammer hair bed")
  for label in [ask, "Try again"] { tab.click(label) }
  chop(tab, "orange")
  for label in ["Wednesday, 3 stars and a rosette", ask, "Monday, 3 stars"] { tab.click(label) }
  expect tab.texts(css(".champion b")).join(" ") == "ORANGE VAN BEAR HAMMER PEARL BED HILL"
  tab.click(ask)
  expect not tab.is_visible(ask)
  tab.click("Wednesday, 3 stars and a rosette")
  expect tab.texts(css(".champion b")).join(" ")
    == "SHADE POT PARCEL BAKE BEE STORM MINT LADDER PIE"
}

// Two days share a seed, and two seeds share a day.
const sausages: List<(Day, Int)> = [(:monday, 1), (:monday, 2), (:tuesday, 1)]

test "whatever is opened or closed elsewhere, a sausage's words are up from asking until closing" {
  set_time_limit(240s)
  var rng = random.new(each(0..3)), are_up = [false; 3]
  tab = open_still()
  for _ in 0..15 {
    (which, is_won) = (rng.below(3), rng.below(3) > 0)
    (day, seed) = sausages[which]
    round = Round { seed, moves: if is_won { sausage_for(day, seed).solution } else { [] } }
    tab.store(:local, "week", week_on(day, round: round))
    expect tab.is_visible(css(".champion ol")) == are_up[which]
    expect tab.is_visible(ask) == (are_up[which] or is_won)
    if tab.is_visible(ask) and rng.below(3) > 0 {
      tab.click(ask)
      are_up[which] = not are_up[which]
    }
  }
}

// How far the end of the champion's list is above the bottom of a window this high.
fn room_below_list(tab: BrowserTab, height: Int) -> F64 {
  list = tab.bounding_box(css(".champion ol"))
  F64(height) - list.y - list.height
}

test "asking for the champion's words scrolls just far enough to show them all" {
  set_time_limit(180s)
  (width, height) = each((1280, 800), (375, 667), (740, 360))
  tab = open_shop()
  tab.resize(width, height)
  chop(tab, "orange van brave hammer hair bed")
  tab.click(ask)
  words = tab.bounding_boxes(css(".champion li"))
  expect words.size == 7
  for word in words {
    expect word.x >= 0.0 and word.x + word.width <= F64(width)
    expect word.y >= 0.0 and word.y + word.height <= F64(height)
  }

  expect room_below_list(tab, height) < 5.0
}

test "the page doesn't scroll if the words fit, or when they come back with their day" {
  set_time_limit(120s)
  tab = open_still(saved: won_week(:monday, 1))
  tab.resize(1280, 1000)
  tab.click(ask)
  expect tab.bounding_box(css("main > header")).y == 0.0 and room_below_list(tab, 1000) > 0.0
  tab.resize(375, 667)
  tab.click("Tuesday, 0 stars")
  tab.click("Monday, 3 stars")
  expect tab.bounding_box(css("main > header")).y == 0.0 and room_below_list(tab, 667) < 0.0
}
