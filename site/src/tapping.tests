// Rescuing scraps with a mouse or a finger.
import test_tabs { BrowserTab, css, wait }
import ./helpers {
  chop, click_links, click_scene, expect_all_in_sight, on_canvas, open_shop, open_still, outlook_of,
  rescues_of, saved_week, spell, verdict_of,
}
import ./scene/geometry { Point }
import ./scene/layout { tall, wide }

with test_tabs

// ORANGE and VAN leave these three on the pavement.
fn click_scrap(tab: BrowserTab, letter: u8) {
  click_scene(tab, wide.scrap_at("AHP".bytes.find(letter) else panic("it isn't a scrap"), 3))
}

test "a click adds a scrap to the word, a second scrap is refused, and a second click puts it back" {
  set_time_limit(120s)
  tab = open_still(after: "orange van")
  click_links(tab, [14, 18])
  click_scrap(tab, 'A')
  click_links(tab, [19])
  expect verdict_of(tab) == "Aunt Rose will pay 10 for BEAR."
  expect outlook_of(tab) == "5 scraps fall, but the storks can't spell anything yet."
  click_scrap(tab, 'H')
  expect verdict_of(tab) == "A word takes one scrap. The word is still BEAR."
  expect tab.is_enabled("Chop")
  click_scrap(tab, 'A')
  expect verdict_of(tab).starts_with("BER…") and rescues_of(tab) == "3 rescues left"
}

test "the scrap keeps its place as links come and go, and a typed letter always goes last" {
  set_time_limit(120s)
  tab = open_still(after: "orange van")
  click_links(tab, [18])
  click_scrap(tab, 'A')
  for (position, word) in [
    (19, "EAR"), (14, "BEAR"), (18, "BAR"), (18, "BEAR"), (19, "BEA"), (18, "BA"),
  ] {
    click_links(tab, [position])
    expect verdict_of(tab).replace("…", " ").replace(".", " ").words().list().has(word)
  }

  // This is link 15, which comes before the E that the scrap was added after.
  spell(tab, "r")
  expect verdict_of(tab).starts_with("BAR…")
}

test "a click on a scrap ends a stop, and calls off closing" {
  set_time_limit(120s)
  tab = open_still(after: "orange van")
  if each(true, false) { spell(tab, "z") } else { tab.click("Close shop") }
  click_scrap(tab, 'H')
  spell(tab, "air")
  expect verdict_of(tab) == "Aunt Rose will pay 10 for HAIR."
}

test "a click on a fourth scrap says why it's refused, even when there's nothing left to cut" {
  set_time_limit(120s)
  tab = open_still(after: "orange van")
  chop(tab, "bea↓r h↓ammer p↓earl")
  tab.click("Close shop")
  click_scene(tab, wide.scrap_at(0, 6))
  expect verdict_of(tab) == "You have no rescues left."
  chop(tab, "bed")

  // Only an older save can have just the sweep left.
  tab.store(:local, "week", saved_week(tab).replace(`,"sweep"`, ""))
  click_scene(tab, wide.scrap_at(0, 6))
  expect verdict_of(tab).starts_with("You have no rescues left. No order can be cut")
}

test "while the storks eat, a click finds the scrap that's drawn there" {
  set_time_limit(120s)
  tab = open_shop()
  chop(tab, "orange brave here")
  wait(1200ms)

  // Of A A A H L L M M N P R V Y, the storks are about to leave L M N P Y.
  click_scene(tab, wide.scrap_at(3, 13))
  expect verdict_of(tab).starts_with("Spell a word")
  click_scene(tab, wide.scrap_at(12, 13))
  expect verdict_of(tab).starts_with("Y…")
}

test "on the smallest phone, scraps are far enough apart to be tapped" {
  set_time_limit(120s)
  tab = open_shop(has_touch: true)
  tab.set_reduced_motion(true)
  tab.resize(360, 550)
  chop(tab, "orange van brave hammer")
  expect tab.texts(css("#pavement p")) == ["A H L L P R Y"]
  pixel = on_canvas(tab, tall, Point(1.0, 1.0)).x
  for count in 2..=12 {
    for later in 1..count {
      for earlier in 0..later {
        expect tall.scrap_at(earlier, count).gap_to(tall.scrap_at(later, count)) * pixel >= 20.0
      }
    }
  }

  for point in [tall.scrap_at(6, 7)] + [29, 32, 36].map(position => tall.link_at(position, 40)) {
    at = on_canvas(tab, tall, point)
    tab.finger_down(css("canvas"), at.x, at.y)
    tab.finger_up()
  }

  expect verdict_of(tab) == "Aunt Rose will pay 10 for YARD."
  expect_all_in_sight(tab, 360, 550)
}
