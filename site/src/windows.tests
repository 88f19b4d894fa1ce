// What is in sight, and how large, in windows of many sizes.
import json
import test_tabs { BrowserTab, css }
import ./helpers { chop, expect_all_in_sight, open_shop, outlook_of, spell, verdict_of }
import ./rules/days { sausage_for }
import ./rules/week { Week }
import ./scene/layout { layout_for, wide }

with test_tabs

test "the shop fits a desk and a phone" {
  tab = open_shop()
  tab.resize(each(1280, 700, 360), 800)
  expect tab.is_visible(css("canvas"))
  expect not tab.overflows_horizontally(css("html"))
}

test "the controls don't hide the pavement on a laptop or a phone" {
  tab = open_shop()
  for (width, height) in [(1366, 680), (375, 720)] {
    tab.resize(width, height)
    scene = tab.bounding_box(css("canvas"))
    expect scene.y + scene.height <= tab.bounding_box(css(".controls")).y + 1.0
  }
}

// How far it is from the middle of one link to the next, in pixels.
fn link_spacing(tab: BrowserTab) -> F64 {
  scene = tab.bounding_box(css("canvas"))
  layout = layout_for(scene.width, scene.height)
  (layout.link_at(1, 60).x - layout.link_at(0, 60).x) * scene.width / layout.width
}

test "on a small phone, Chop is in sight with no scroll" {
  set_time_limit(120s)
  (width, height) = each((375, 553), (360, 550))
  tab = open_shop()
  tab.resize(width, height)
  tab.click("Wednesday, 0 stars")
  spell(tab, "biome")
  expect tab.texts(css(".buttons button")) == ["Undo", "Hint (3)", "Put back", "Chop"]
  expect_all_in_sight(tab, width, height)
  expect link_spacing(tab) >= 20.0
}

test "the longest captions hide nothing, and don't move the links" {
  set_time_limit(120s)
  (width, height) = each((375, 667), (360, 640), (740, 360), (640, 360), (1024, 560), (1366, 680))
  tab = open_shop()
  tab.resize(width, height)
  scene = tab.bounding_box(css("canvas"))

  // The scene mustn't be made to fit by shrinking the links too far.
  link_width = if scene.width < scene.height { 38.0 / 400.0 } else { 56.0 / 1200.0 }
  expect scene.width * link_width >= 21.0
  for label in ["Monday, 0 stars", "Wednesday, 0 stars", "Friday, 0 stars", "Close shop"] {
    tab.click(label)
    expect_all_in_sight(tab, width, height)
  }

  chop(tab, "watch")
  tab.click("Close shop")
  expect outlook_of(tab).starts_with("52 scraps fall")
  expect_all_in_sight(tab, width, height)
  expect tab.bounding_box(css("canvas")) == scene
  tab.press("enter")
  expect tab.is_visible("Stuff another")
  expect_all_in_sight(tab, width, height)
}

// Of 3,000 Fridays, this one has the longest meal to list.
const longest_friday = `{"today":"friday","rounds":[{},{},{},{},{"seed":782}]}`

// The sizes lie on both sides of each change of layout in style.css. A touch screen has larger
// buttons, so each test tries one of those too.
fn expect_upright_windows_fit(tab: BrowserTab) {
  for width in [360, 375, 550, 640, 641, 880] {
    for height in [550, 599, 600, 629, 630, 641, 799, 800, 1200, 1200].filter(
      height => height >= width
    ) {
      tab.resize(width, height)
      expect tab.bounding_box(css("main > header")).y == 0.0
      expect_all_in_sight(tab, width, height)
      expect not tab.overflows_horizontally(css("main > header, nav button"))
      expect link_spacing(tab) >= 20.0
    }
  }
}

test "every upright window from 360 by 550 up shows it all, with the longest meal" {
  set_time_limit(180s)
  tab = open_shop(saved: longest_friday, has_touch: each(false, true))
  tab.click("Close shop")
  expect outlook_of(tab).ends_with("REFUSE, HAM, HAM, HAM and JAW for 290.")
  expect_upright_windows_fit(tab)
}

test "every upright window from 360 by 550 up shows it all, with a notice and the widest buttons" {
  set_time_limit(180s)
  tab = open_shop(saved: `{"today":"tuesday"}`, has_touch: each(false, true))
  var elsewhere = Week { today: :tuesday }
  elsewhere.round().moves = sausage_for(:tuesday, 1).solution
  tab.store(:local, "week", json.encode(elsewhere), is_heard: false)
  tab.click("Hint (3)")
  expect verdict_of(tab).starts_with("The game had moved on") and tab.is_visible("On to Wednesday")
  expect_upright_windows_fit(tab)
}

// Of 1,000 Fridays, this one has the first cut with the most to say of its own meal and the
// sweep's.
const longest_last_cut = `{"today":"friday","rounds":[{},{},{},{},{"seed":969}]}`

test "the windows that show it all still do with a notice, a long meal and the sweep's meal" {
  set_time_limit(180s)
  tab = open_shop(saved: longest_last_cut, has_touch: each(false, true))
  spell(tab, "kite↓")
  expect verdict_of(tab).ends_with("The word is still KITE.")
  expect outlook_of(tab).ends_with("HAM, MUD, ONION and WHEY for 270.")
  expect_upright_windows_fit(tab)
  for (width, height) in [(640, 360), (740, 360), (1024, 560), (1366, 680)] {
    tab.resize(width, height)
    expect_all_in_sight(tab, width, height)
  }
}

// Wednesday has the longest news, and each day has a rosette.
const decorated_week =
  `{"today":"wednesday","rounds":[R,R,R,R,R]}`.replace("R", `{"best":3,"has_rosette":true}`)

test "every upright window from 360 by 550 up shows it all, with the goals and five rosettes" {
  set_time_limit(180s)
  tab = open_shop(saved: decorated_week, has_touch: each(false, true))
  expect outlook_of(tab).ends_with("71 for a rosette.") and tab.count(css(".rosette")) == 5
  expect_upright_windows_fit(tab)
}

test "the goals fit wide windows with a touch screen too" {
  set_time_limit(120s)
  tab = open_shop(saved: decorated_week, has_touch: true)
  for (width, height) in [(640, 360), (740, 360), (760, 660), (1024, 680), (1366, 680)] {
    tab.resize(width, height)
    expect_all_in_sight(tab, width, height)
  }
}

test "every upright window from 360 by 550 up shows it all, with a refused rescue and a long meal" {
  set_time_limit(180s)
  tab = open_shop(saved: `{"today":"friday"}`, has_touch: each(false, true))
  chop(tab, "watch")
  spell(tab, "tulipm↓")
  expect verdict_of(tab).ends_with("further along the sausage. There's no M on the pavement.")
  expect_upright_windows_fit(tab)

  // The other notices, in the two tightest windows.
  for (typed, notice) in [
    ("tulips", "Press ↓ to rescue one."),
    ("s↓tulipm↓", "sausage. A word takes one scrap."),
    ("s↓tulip↓", "The word is still STULIP."),
  ] {
    tab.press("escape")
    spell(tab, typed)
    expect verdict_of(tab).ends_with(notice)
    for height in [550, 630] {
      tab.resize(360, height)
      expect_all_in_sight(tab, 360, height)
    }
  }
}

test "where the bar doesn't fit, it runs off the window and leaves the scene in sight" {
  tab = open_shop()
  tab.click("Friday, 0 stars")
  tab.click("Close shop")
  for (width, height) in [(320, 480), (568, 320), (740, 280), (641, 600), (800, 600), (1280, 600)] {
    tab.resize(width, height)
    scene = tab.bounding_box(css("canvas"))
    expect scene.y >= 0.0 and scene.y + scene.height <= F64(height)
    expect not scene.overlaps(tab.bounding_box(css(".controls")))
  }
}

test "each dialog opens with its title in sight, however small the window" {
  set_time_limit(120s)
  tab = open_shop()
  chop(tab, "orange")
  for (width, height) in [(320, 480), (375, 553), (568, 320), (740, 280), (1280, 600)] {
    tab.resize(width, height)
    for label in ["How to play", "New sausage"] {
      tab.click(label)
      (title, box) = (tab.bounding_box(css("dialog h2")), tab.bounding_box(css("dialog")))
      expect 0.0 <= box.y <= title.y and title.y + title.height <= F64(height)
      tab.press("escape")
    }
  }
}
