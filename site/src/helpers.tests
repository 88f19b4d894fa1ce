// Steps and questions that the page tests share. They all begin with the first sausage:
//
//     A O R A N H G E V A P N L L B R A V E R
//     H A M M E Y R E H A T I R L B E D I L L
import test_tabs { BrowserTab, css, open_blank_tab }

pub fn open_shop(saved: Str? = none, has_touch: Bool = false) -> BrowserTab {
  tab = open_blank_tab()
  if has_touch { tab.add_touch_screen() }
  tab.set_frame_rate(5)
  if saved is not none { tab.store(:local, "week", saved) }
  tab.visit("/")
  tab
}

pub fn saved_week(tab: BrowserTab) -> Text {
  tab.stored(:local, "week") else panic("nothing was saved")
}

// A ↓ in the word presses that arrow.
pub fn spell(tab: BrowserTab, word: Str) {
  for letter in word.chars {
    tab.press(if letter == '↓' { "down" } else { "{letter}" })
  }
}

pub fn chop(tab: BrowserTab, words: Str) {
  for word in words.words() {
    spell(tab, word)
    tab.press("enter")
  }
}

pub fn verdict_of(tab: BrowserTab) -> Text { tab.texts(css(".verdict")).join("") }

pub fn outlook_of(tab: BrowserTab) -> Text { tab.texts(css(".outlook")).join("") }

pub fn rescues_of(tab: BrowserTab) -> Text { tab.texts(css(".rescues")).join("") }

pub fn pavement_of(tab: BrowserTab) -> Text { tab.texts(css("#pavement p")).join("") }

// How many letters are on the counter, in parcels, on the pavement and inside storks.
pub fn letter_counts(tab: BrowserTab) -> List<Int> {
  tab.texts(css(".ledger small")).filter_map(text => text.cut(' ').0.to_int())
}

// Clicks a point that's given as fractions of the canvas's width and height.
pub fn click_scene(tab: BrowserTab, across: F64, down: F64) {
  box = tab.bounding_box(css("canvas"))
  tab.point_at(css("canvas"), box.width * across, box.height * down)
  tab.pointer_down()
  tab.pointer_up()
}
