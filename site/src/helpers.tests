// Steps and questions that the page tests share. They all begin with the first sausage:
//
//     A O R A N H G E V A P N L L B R A V E R
//     H A M M E Y R E H A T I R L B E D I L L
import json
import test_tabs { BrowserTab, css, open_blank_tab }
import ./rules/days { Day }
import ./rules/week { Round, Week }
import ./scene/geometry { Point }
import ./scene/layout { Layout, wide }

pub fn open_shop(saved: Str? = none, has_touch: Bool = false) -> BrowserTab {
  tab = open_blank_tab()
  if has_touch { tab.add_touch_screen() }
  tab.set_frame_rate(5)
  if saved is not none { tab.store(:local, "week", saved) }
  tab.visit("/")
  tab
}

// Opens the shop with reduced motion, so that no move is acted out, and cuts the words in `after`.
pub fn open_still(saved: Str? = none, after: Str = "") -> BrowserTab {
  tab = open_shop(saved: saved)
  tab.set_reduced_motion(true)
  chop(tab, after)
  tab
}

// A saved week that shows this day, and is new but for that day's round.
pub fn week_on(day: Day, round: Round = Round {}) -> Text {
  var week = Week { today: day }
  week.round() = round
  json.encode(week)
}

pub fn saved_week(tab: BrowserTab) -> Text {
  tab.stored(:local, "week") else panic("nothing was saved")
}

// A ↓ or a → in the word presses that arrow.
pub fn spell(tab: BrowserTab, word: Str) {
  for letter in word.chars {
    match letter {
      '↓' => tab.press("down")
      '→' => tab.press("right")
      else => tab.press("{letter}")
    }
  }
}

pub fn chop(tab: BrowserTab, words: Str) {
  for word in words.words() {
    spell(tab, word)
    tab.press("enter")
  }
}

pub fn verdict_of(tab: BrowserTab) -> Text { tab.texts(css(".verdict")).join("") }

pub fn outlook_of(tab: BrowserTab) -> Text { tab.texts(css(".outlook")).join("") }

pub fn rescues_of(tab: BrowserTab) -> Text { tab.texts(css(".rescues")).join("") }

pub fn counter_of(tab: BrowserTab) -> Text { tab.texts(css("#counter p")).join("") }

pub fn pavement_of(tab: BrowserTab) -> Text { tab.texts(css("#pavement p")).join("") }

// How many letters are on the counter, in parcels, on the pavement and inside storks.
pub fn letter_counts(tab: BrowserTab) -> List<Int> {
  tab.texts(css(".ledger small")).filter_map(text => text.cut(' ').0.to_int())
}

// Where a point of the scene is on the canvas, in pixels.
pub fn on_canvas(tab: BrowserTab, layout: Layout, point: Point) -> Point {
  scale = tab.bounding_box(css("canvas")).width / layout.width
  Point(point.x * scale, point.y * scale)
}

pub fn click_scene(tab: BrowserTab, point: Point, layout: Layout = wide) {
  at = on_canvas(tab, layout, point)
  tab.point_at(css("canvas"), at.x, at.y)
  tab.pointer_down()
  tab.pointer_up()
}

// These are positions in one of Monday's sausages, which have 40 links.
pub fn click_links(tab: BrowserTab, positions: [Int], layout: Layout = wide) {
  for position in positions {
    click_scene(tab, layout.link_at(position, 40), layout: layout)
  }
}

// All of the scene and the bar are in the window, and neither covers the other.
pub fn expect_all_in_sight(tab: BrowserTab, width: Int, height: Int) {
  scene = tab.bounding_box(css("canvas"))
  for box in [scene] + tab.bounding_boxes(css(".captions p, .buttons button")) {
    expect box.x >= 0.0 and box.x + box.width <= F64(width)
    expect box.y >= 0.0 and box.y + box.height <= F64(height)
  }

  expect not scene.overlaps(tab.bounding_box(css(".controls")))
  expect not tab.overflows_horizontally(css("html, .buttons button"))
}

// How to follow a list of words, going by nothing but what the page shows.
pub data Directions { words: List<Text>, sweeps_up: Bool }

pub fn directions_in(tab: BrowserTab, list: Str) -> Directions {
  words = List.filled_by(tab.count(css("{list} li")), index => {
    item = "{list} li:nth-child({index + 1})"
    var keys = tab.texts(css("{item} b")).join("")
    if tab.count(css("{item} mark")) == 1 {
      end = tab.texts(css("{item} span, {item} mark")).join("").size
      keys = "{keys[..end]}↓{keys[end..]}"
    }

    if tab.texts(css("{item} small")).join("").words().list() is ["skip", times, ..] {
      keys += "→".repeat(times.to_int() else panic("{times} isn't a number"))
    }

    keys.lower_ascii()
  })

  Directions { words, sweeps_up: tab.has_text(css("{list} p"), "sweep up") }
}

pub fn cut_by(tab: BrowserTab, directions: Directions) {
  chop(tab, directions.words.join(" "))
  if not directions.sweeps_up { return }
  tab.click("Close shop")
  tab.click("Sweep up")
}
