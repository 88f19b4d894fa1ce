// These read the drawing back from the canvas's pixels.
import json
import random
import test_tabs { BrowserTab, css, wait }
import ./helpers { chop, counter_of, open_shop, open_still, saved_week, spell }
import ./rules/days { Day }
import ./rules/game { Game }
import ./rules/links { Link }
import ./rules/week { Week }
import ./rules/words { everyday }
import ./scene/geometry { Point }
import ./scene/layout { wide }
import ./scene/pieces { on_counter, on_pavement }

with test_tabs

const fresh = "c8503f"
const picked = "ffd75e"
const scrap = "ecd6cc"
const doomed = "434a66"

// The colors at some points along a line across the wide scene, in its own units.
fn colors(tab: BrowserTab, xs: [F64], y: F64) -> List<Text> {
  colors_at(tab, xs.map(x => Point(x, y)))
}

fn colors_at(tab: BrowserTab, points: [Point]) -> List<Text> {
  wait(400ms)
  scale = tab.bounding_box(css("canvas")).width / wide.width
  points.map(point => {
    color = tab.color_at(css("canvas"), point.x * scale, point.y * scale)
    "{color.r.hex(2)}{color.g.hex(2)}{color.b.hex(2)}"
  })
}

// The colors of some of Monday's links, just to the right of their letters.
fn link_colors(tab: BrowserTab, positions: [Int]) -> List<Text> {
  colors_at(tab, positions.map(position => wide.link_at(position, 40).moved(17.0, -2.0)))
}

// The same for each scrap, on a pavement that has this many.
fn scrap_colors(tab: BrowserTab, count: Int) -> List<Text> {
  colors_at(tab, List.filled_by(count, index => wide.scrap_at(index, count).moved(16.0, -1.0)))
}

// Those of these links that have a feather, which is the only dark thing at a link's corner.
fn feathered(tab: BrowserTab, positions: [Int]) -> List<Int> {
  corners = positions.map(position => wide.link_at(position, 40).moved(16.5, -21.0))
  var found = List<Int>()
  for i, color in colors_at(tab, corners) {
    if color < "6" { found.push(positions[i]) }
  }

  found
}

test "picked links, trimmings and uncut links each have their own color" {
  tab = open_shop()
  spell(tab, "orange")
  expect link_colors(tab, [0, 1, 5, 7, 8]) == [scrap, picked, scrap, picked, fresh]
}

test "the scraps that would be eaten turn dark, on the counter and the pavement" {
  tab = open_shop()
  chop(tab, "orange")
  wait(3s)

  // The pavement has A and H. Picking B and V drops V A P N L L R A, which makes LARVA.
  expect scrap_colors(tab, 2) == [scrap, scrap]
  spell(tab, "bv")
  expect scrap_colors(tab, 2) == [doomed, scrap]
  expect link_colors(tab, [8, 9, 10, 12, 13, 15]) == [doomed, doomed, scrap, doomed, scrap, doomed]
}

test "a rescued scrap turns gold, and the feathers allow for it" {
  set_time_limit(120s)
  tab = open_shop()
  chop(tab, "orange van")
  wait(3s)

  // The pavement has A, H and P, so the M at link 22 would make HAM.
  expect scrap_colors(tab, 3) == [scrap, scrap, scrap]
  expect feathered(tab, [22]) == [22]
  spell(tab, "h↓")
  expect scrap_colors(tab, 3) == [scrap, picked, scrap]
  expect feathered(tab, [22]) == []
}

test "only the order that the word would fill lights up" {
  tab = open_shop()
  spell(tab, "range")
  expect colors(tab, [285.0, 589.0, 893.0], 140.0) == ["ffffff", "ffcd4d", "ffffff"]
}

test "a feather marks just the links that would finish a word" {
  tab = open_shop()
  chop(tab, "orange brave")
  wait(3s)

  // The second row begins H A M M E Y R. An M makes HAM, an E makes VEAL and an R makes LARVA.
  expect feathered(tab, [20, 21, 22, 23, 24, 25, 26]) == [22, 23, 24, 26]
}

test "picking a letter cuts short the last move's playback, so the preview always shows" {
  tab = open_shop()
  chop(tab, "orange")
  spell(tab, "van")
  expect link_colors(tab, [8, 10, 11]) == [picked, scrap, picked]
}

test "with reduced motion, the scraps are on the pavement at once" {
  tab = open_still()
  chop(tab, "orange")
  expect scrap_colors(tab, 2) == [scrap, scrap]
}

test "before a last cut, each link and scrap is colored for where the sweep leaves it" {
  set_time_limit(120s)
  tab = open_still()
  chop(tab, "hair")

  // The counter has L B E D I L L, and the pavement has A E H N O P R R. The meal is LOIN.
  spell(tab, "bed")
  expect link_colors(tab, [33, 34, 35, 36, 37, 38, 39])
    == [doomed, picked, picked, picked, doomed, scrap, scrap]
  expect scrap_colors(tab, 8) == [scrap, scrap, scrap, doomed, doomed, scrap, scrap, scrap]

  // The I would finish LOIN, so it has a feather once it's no longer about to fall.
  expect feathered(tab, [37, 38, 39]) == []
  tab.press("backspace")
  expect link_colors(tab, [37, 38, 39]) == [fresh, fresh, fresh]
  expect feathered(tab, [37, 38, 39]) == [37]
}

test "before a last cut, a link that would be swept up and not eaten is colored as a scrap" {
  set_time_limit(120s)
  tab = open_shop()
  chop(tab, "valley bea↓d")
  spell(tab, "il↓l")
  expect link_colors(tab, [37, 38, 39]) == [picked, picked, scrap]
}

// The color of each scrap and link of this game, in that order.
fn all_colors(tab: BrowserTab, game: Game) -> List<Text> {
  pieces = game.pavement.map(link => on_pavement(wide, link, game.pavement, :scrap))
    + game.counter.map(link => on_counter(wide, link, game.sausage.size, :fresh))
  colors_at(tab, pieces.map(piece => piece.at.moved(piece.size * 0.3, 0.0)))
}

fn color_for_place(link: Link, game: Game) -> Text {
  if game.counter.has(link) { return fresh }
  if game.pavement.has(link) { return scrap }
  if game.eaten.any(word => word.links.has(link)) { doomed } else { picked }
}

test "all day long, each letter is colored for where it is once the chop has been made" {
  set_time_limit(240s)
  var week = Week { today: Day.all[each(0..5)] }, rng = random.new(Int(week.today))
  week.round().seed = rng.below(1000)
  tab = open_shop(saved: json.encode(week))
  while not week.game().is_over() {
    game = week.game()
    word = rng.choice(everyday.filter(word => game.can_sell(word)))
    if word is some(text) { spell(tab, text.lower_ascii()) } else { tab.click("Close shop") }
    shown = all_colors(tab, game)
    tab.press("enter")
    week = json.decode<Week>(saved_week(tab))
    end = week.game()
    expect shown == (game.pavement + game.counter).map(link => color_for_place(link, end))
  }
}

test "the last cut is acted out, then the sweep, and only then does the closing sign go up" {
  set_time_limit(120s)
  tab = open_shop()
  tab.set_frame_rate(10)
  chop(tab, "orange van brave hammer hair bed")

  // These are the I that BED leaves, the first order and the sign's first star.
  (link, order, star) = ([37], [285.0], [538.0])

  // The cleaver hides the I at first.
  wait(400ms)
  expect link_colors(tab, link) == [fresh] and colors(tab, order, 140.0) == ["ffffff"]
  wait(800ms)
  expect link_colors(tab, link) == [scrap] and colors(tab, order, 140.0) != ["ffffff"]
  wait(600ms)
  expect link_colors(tab, link) != [scrap] and colors(tab, star, 326.0) != ["ffcd4d"]
  wait(600ms)
  expect colors(tab, star, 326.0) == ["ffcd4d"]
}

test "the closing sign fills in the stars that were earned" {
  tab = open_shop()
  chop(tab, "orange brave here")
  tab.click("Close shop")
  tab.click("Sweep up")
  tab.press("escape")
  expect colors(tab, [538.0, 600.0, 662.0], 326.0) == ["ffcd4d", "fff7e6", "fff7e6"]
}

test "the closing sign has a rosette only for a day that has earned one" {
  set_time_limit(120s)
  tab = open_still()
  chop(tab, "orange van bea↓r hammer p↓earl bed h↓ill")
  expect colors(tab, [754.0], 324.0) == ["3f7fe0"]
  tab.click("Undo")
  tab.click("Close shop")
  tab.click("Sweep up")
  expect colors(tab, [662.0, 754.0], 324.0) == ["ffcd4d", "fff7e6"]
}

test "the day's storks are all there, and a served customer gives way to the next" {
  tab = open_shop()
  wing = "343a4e"
  expect colors(tab, [825.0, 980.0, 1135.0], 462.0).map(color => color == wing)
    == [true, true, false]
  expect colors(tab, [706.0], 179.0) == ["ffffff"]
  chop(tab, "orange")
  wait(3s)
  expect colors(tab, [706.0], 179.0) == ["ee9a2c"]
  tab.click("Tuesday, 0 stars")
  expect colors(tab, [825.0, 980.0, 1135.0], 462.0) == [wing, wing, wing]
}

test "the feathers count the scraps that are about to fall" {
  tab = open_shop()
  expect feathered(tab, [22]) == []

  // ORANGE would drop A and H, which leaves the storks an M short of HAM.
  spell(tab, "orange")
  expect feathered(tab, [22]) == [22]
}

test "of the whole counter, only the letters that the storks crave have a feather" {
  set_time_limit(120s)
  (cuts, craved) = each(("orange van brave hammer", "TD"), ("hair", "B"))
  tab = open_still(after: cuts)
  letters = counter_of(tab).replace(" ", "")
  first = 40 - letters.size
  marked = feathered(tab, List.filled_by(letters.size, i => first + i))
  expect marked.map(position => letters[position - first]) == craved.bytes
}
