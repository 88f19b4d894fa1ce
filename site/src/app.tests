import json
import test_tabs { BrowserTab, css }
import ./helpers { chop, click_links, click_scene, letter_counts, open_shop, outlook_of, spell, verdict_of }
import ./rules/days { sausage_for }
import ./rules/week { Week }
import ./scene/layout { layout_for, tall, wide }

with test_tabs

test "the shop fits a desk and a phone" {
  tab = open_shop()
  tab.resize(each(1280, 700, 360), 800)
  expect tab.is_visible(css("canvas"))
  expect not tab.overflows_horizontally(css("html"))
}

test "the controls don't hide the pavement on a laptop or a phone" {
  tab = open_shop()
  for (width, height) in [(1366, 680), (375, 720)] {
    tab.resize(width, height)
    scene = tab.bounding_box(css("canvas"))
    expect scene.y + scene.height <= tab.bounding_box(css(".controls")).y + 1.0
  }
}

// All of the scene and the bar are in the window, and neither covers the other.
pub fn expect_all_in_sight(tab: BrowserTab, width: Int, height: Int) {
  scene = tab.bounding_box(css("canvas"))
  for box in [scene] + tab.bounding_boxes(css(".captions p, .buttons button")) {
    expect box.x >= 0.0 and box.x + box.width <= F64(width)
    expect box.y >= 0.0 and box.y + box.height <= F64(height)
  }

  expect not scene.overlaps(tab.bounding_box(css(".controls")))
  expect not tab.overflows_horizontally(css("html, .buttons button"))
}

// How far it is from the middle of one link to the next, in pixels.
fn link_spacing(tab: BrowserTab) -> F64 {
  scene = tab.bounding_box(css("canvas"))
  layout = layout_for(scene.width, scene.height)
  (layout.link_at(1, 60).x - layout.link_at(0, 60).x) * scene.width / layout.width
}

test "on a small phone, Chop is in sight with no scroll" {
  set_time_limit(120s)
  (width, height) = each((375, 553), (360, 550))
  tab = open_shop()
  tab.resize(width, height)
  tab.click("Wednesday, 0 stars")
  spell(tab, "biome")
  expect tab.texts(css(".buttons button")) == ["Undo", "Hint (3)", "Put back", "Chop"]
  expect_all_in_sight(tab, width, height)
  expect link_spacing(tab) >= 20.0
}

test "the longest captions hide nothing, and don't move the links" {
  set_time_limit(120s)
  (width, height) = each((375, 667), (360, 640), (740, 360), (640, 360), (1024, 560), (1366, 680))
  tab = open_shop()
  tab.resize(width, height)
  scene = tab.bounding_box(css("canvas"))

  // The scene mustn't be made to fit by shrinking the links too far.
  link_width = if scene.width < scene.height { 38.0 / 400.0 } else { 56.0 / 1200.0 }
  expect scene.width * link_width >= 21.0
  for label in ["Monday, 0 stars", "Wednesday, 0 stars", "Friday, 0 stars", "Close shop"] {
    tab.click(label)
    expect_all_in_sight(tab, width, height)
  }

  chop(tab, "watch")
  tab.click("Close shop")
  expect outlook_of(tab).starts_with("52 scraps fall")
  expect_all_in_sight(tab, width, height)
  expect tab.bounding_box(css("canvas")) == scene
  tab.press("enter")
  expect tab.is_visible("Stuff another")
  expect_all_in_sight(tab, width, height)
}

// Of 3,000 Fridays, this one has the longest meal to list.
const longest_friday = `{"today":"friday","rounds":[{},{},{},{},{"seed":782}]}`

// The sizes lie on both sides of each change of layout in style.css. A touch screen has larger
// buttons, so each test tries one of those too.
fn expect_upright_windows_fit(tab: BrowserTab) {
  for width in [360, 375, 550, 640, 641, 880] {
    for height in [550, 599, 600, 629, 630, 641, 799, 800, 1200, 1200].filter(
      height => height >= width
    ) {
      tab.resize(width, height)
      expect tab.bounding_box(css("main > header")).y == 0.0
      expect_all_in_sight(tab, width, height)
      expect not tab.overflows_horizontally(css("main > header, nav button"))
      expect link_spacing(tab) >= 20.0
    }
  }
}

test "every upright window from 360 by 550 up shows it all, with the longest meal" {
  set_time_limit(180s)
  tab = open_shop(saved: longest_friday, has_touch: each(false, true))
  tab.click("Close shop")
  expect outlook_of(tab).ends_with("REFUSE, HAM, HAM, HAM and JAW for 290.")
  expect_upright_windows_fit(tab)
}

test "every upright window from 360 by 550 up shows it all, with a notice and the widest buttons" {
  set_time_limit(180s)
  tab = open_shop(saved: `{"today":"tuesday"}`, has_touch: each(false, true))
  var elsewhere = Week { today: :tuesday }
  elsewhere.round().moves = sausage_for(:tuesday, 1).solution
  tab.store(:local, "week", json.encode(elsewhere), is_heard: false)
  tab.click("Hint (3)")
  expect verdict_of(tab).starts_with("The game had moved on") and tab.is_visible("On to Wednesday")
  expect_upright_windows_fit(tab)
}

// Of 1,000 Fridays, this one has the first cut with the most to say of its own meal and the
// sweep's.
const longest_last_cut = `{"today":"friday","rounds":[{},{},{},{},{"seed":969}]}`

test "the windows that show it all still do with a notice, a long meal and the sweep's meal" {
  set_time_limit(180s)
  tab = open_shop(saved: longest_last_cut, has_touch: each(false, true))
  spell(tab, "kite↓")
  expect verdict_of(tab).ends_with("The word is still KITE.")
  expect outlook_of(tab).ends_with("HAM, MUD, ONION and WHEY for 270.")
  expect_upright_windows_fit(tab)
  for (width, height) in [(640, 360), (740, 360), (1024, 560), (1366, 680)] {
    tab.resize(width, height)
    expect_all_in_sight(tab, width, height)
  }
}

// Wednesday has the longest news, and each day has a rosette.
const decorated_week =
  `{"today":"wednesday","rounds":[R,R,R,R,R]}`.replace("R", `{"best":3,"has_rosette":true}`)

test "every upright window from 360 by 550 up shows it all, with the goals and five rosettes" {
  set_time_limit(180s)
  tab = open_shop(saved: decorated_week, has_touch: each(false, true))
  expect outlook_of(tab).ends_with("71 for a rosette.") and tab.count(css(".rosette")) == 5
  expect_upright_windows_fit(tab)
}

test "the goals fit wide windows with a touch screen too" {
  set_time_limit(120s)
  tab = open_shop(saved: decorated_week, has_touch: true)
  for (width, height) in [(640, 360), (740, 360), (760, 660), (1024, 680), (1366, 680)] {
    tab.resize(width, height)
    expect_all_in_sight(tab, width, height)
  }
}

test "every upright window from 360 by 550 up shows it all, with a refused rescue and a long meal" {
  set_time_limit(180s)
  tab = open_shop(saved: `{"today":"friday"}`, has_touch: each(false, true))
  chop(tab, "watch")
  spell(tab, "tulipm↓")
  expect verdict_of(tab).ends_with("further along the sausage. There's no M on the pavement.")
  expect_upright_windows_fit(tab)

  // The other notices, in the two tightest windows.
  for (typed, notice) in [
    ("tulips", "Press ↓ to rescue one."),
    ("s↓tulipm↓", "sausage. A word takes one scrap."),
    ("s↓tulip↓", "The word is still STULIP."),
  ] {
    tab.press("escape")
    spell(tab, typed)
    expect verdict_of(tab).ends_with(notice)
    for height in [550, 630] {
      tab.resize(360, height)
      expect_all_in_sight(tab, 360, height)
    }
  }
}

test "where the bar doesn't fit, it runs off the window and leaves the scene in sight" {
  tab = open_shop()
  tab.click("Friday, 0 stars")
  tab.click("Close shop")
  for (width, height) in [(320, 480), (568, 320), (740, 280), (641, 600), (800, 600), (1280, 600)] {
    tab.resize(width, height)
    scene = tab.bounding_box(css("canvas"))
    expect scene.y >= 0.0 and scene.y + scene.height <= F64(height)
    expect not scene.overlaps(tab.bounding_box(css(".controls")))
  }
}

test "a typed word is priced, chopped and accounted for" {
  tab = open_shop()
  expect verdict_of(tab) == "Spell a word of 4, 5 or 6 letters, from left to right."
  spell(tab, "orange")
  expect verdict_of(tab) == "Chef Amara will pay 21 for ORANGE."
  expect outlook_of(tab) == "2 scraps fall, but the storks can't spell anything yet."
  expect letter_counts(tab) == [40, 0, 0, 0]
  tab.click("Chop")
  expect letter_counts(tab) == [32, 6, 2, 0]
  expect tab.texts(css("#parcels li")) == ["ORANGE 21"]
  expect tab.texts(css("#pavement p")) == ["A H"]
  expect verdict_of(tab) == "Spell a word of 3, 4 or 5 letters, from left to right."
}

test "the storks eat the meal that was previewed" {
  tab = open_shop()
  chop(tab, "orange brave")
  spell(tab, "hammer")
  expect outlook_of(tab) == "2 scraps fall, and the storks eat LARVA for 10."
  tab.press("escape")
  spell(tab, "here")
  expect outlook_of(tab) == "5 scraps fall, and the storks eat LARVA and HAM for 16."
  tab.press("enter")
  expect tab.texts(css("#storks li")) == ["LARVA 10", "HAM 6"]
  expect tab.texts(css("#pavement p")) == ["L M N P Y"]
  expect tab.texts(css("#counter p")) == ["H A T I R L B E D I L L"]
  expect tab.texts(css(".total")) == ["Your takings: 46", "Their score: 16"]
  expect letter_counts(tab) == [12, 15, 5, 8]
}

test "links are picked by clicking in any order, and a second click puts one back" {
  tab = open_shop()
  click_links(tab, [7, 2, 5, 6, 3, 5])
  expect verdict_of(tab) == "Aunt Rose will pay 10 for RAGE."
  tab.press("enter")

  // Nothing is picked where a link used to be, or on a bare part of the pavement.
  click_links(tab, [0])
  click_scene(tab, wide.scraps.at(0.9, 0.5))
  expect verdict_of(tab) == "Spell a word of 3, 5 or 6 letters, from left to right."
}

test "on a phone, the sausage has ten links to a row" {
  tab = open_shop()
  tab.resize(400, 850)
  click_links(tab, [10, 14], layout: tall)
  expect verdict_of(tab) == "PB… The orders are for 4, 5 or 6 letters."
}

test "a mistake is explained, and can't be chopped" {
  tab = open_shop()
  chop(tab, "ran")
  expect verdict_of(tab) == "RAN… The orders are for 4, 5 or 6 letters."
  chop(tab, "h")
  expect verdict_of(tab) == "RANH isn't a word that the customers know." and tab.is_disabled("Chop")
  spell(tab, "z")
  expect verdict_of(tab) == "There's no Z further along the sausage."
  expect letter_counts(tab) == [40, 0, 0, 0]
  for key in ["backspace", "backspace", "ctrl+a", "7", "shift+g"] { tab.press(key) }
  expect verdict_of(tab) == "Aunt Rose will pay 10 for RANG."
}

test "pressing Enter twice chops once" {
  tab = open_shop()
  chop(tab, "orange")
  tab.press("enter")
  expect letter_counts(tab) == [32, 6, 2, 0]
}

test "closing early is previewed, and can be called off" {
  tab = open_shop()
  chop(tab, "orange brave here")
  tab.click("Close shop")
  expect outlook_of(tab) == "12 scraps fall, and the storks eat BELLY, DIRT and HAM for 24."
  tab.click("Stay open")
  tab.press("enter")
  expect letter_counts(tab) == [12, 15, 5, 8]
  tab.click("Close shop")
  tab.click("Sweep up")
  expect verdict_of(tab) == "You beat the storks, 46 to 40!"
}

test "a reload keeps the day, and a move in another tab drops this one's picks" {
  set_time_limit(120s)
  tab = open_shop()
  chop(tab, "orange")
  tab.reload()
  expect letter_counts(tab) == [32, 6, 2, 0]
  spell(tab, "ham")
  chop(open_shop(), "brave")
  expect letter_counts(tab) == [21, 11, 8, 0] and tab.is_disabled("Chop")
}

test "the game goes on when storage is damaged or full" {
  tab = open_shop()
  tab.store(:local, "week", "\{\"today\":")
  tab.reload()
  tab.set_storage_full(true)
  chop(tab, "orange brave")
  expect letter_counts(tab) == [21, 11, 8, 0]
}

test "random clicks and keys don't break the page" {
  set_time_limit(120s)
  tab = open_shop()
  chop(tab, "orange")
  tab.run_random_steps(40)
}

test "a save that can't be read doesn't take the player's stars without a word" {
  tab = open_shop(saved: `{"rounds":[{"best":4},{"best":3},{},{},{}]}`)
  expect tab.is_visible("Tuesday, 0 stars")
  expect verdict_of(tab) == "Your saved week couldn't be read, so this is a new one."
  spell(tab, "orange")
  expect verdict_of(tab) == "Chef Amara will pay 21 for ORANGE."
  tab.press("enter")
  tab.store(:local, "week", "[]")
  expect verdict_of(tab).starts_with("Your saved week couldn't be read")
}
