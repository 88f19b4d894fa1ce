// The end of a day, when links are left on the counter.
import test_tabs { BrowserTab, css, wait }
import ./helpers {
  chop, counter_of, letter_counts, open_still, outlook_of, pavement_of, rescues_of, spell,
  verdict_of,
}

with test_tabs

fn score_of(tab: BrowserTab) -> Text {
  tab.texts(css(".total")).filter_map(text => text.cut_last(' ').1).join(" to ")
}

test "a cut that leaves no order to fill ends the day, and one Undo takes back both" {
  set_time_limit(120s)
  tab = open_still()
  chop(tab, "orange van brave hammer hair bed")
  for _ in 0..2 {
    expect verdict_of(tab) == "You beat the storks, 79 to 10!" and tab.is_visible("Monday, 3 stars")
    expect letter_counts(tab) == [0, 27, 8, 5] and pavement_of(tab) == "I L L L L L P Y"
    tab.press("enter")
    tab.reload()
  }

  tab.click("Undo")
  expect score_of(tab) == "73 to 10" and counter_of(tab) == "L B E D I L L"
  expect pavement_of(tab) == "L L P Y" and tab.is_visible("Monday, 3 stars")
  tab.click("Undo")
  expect score_of(tab) == "63 to 0"
}

const wednesday_before_pie = "shade pot parcel bake bee storm↓ mi↓nt ladder"

test "a day that the shop sweeps up can earn a rosette, and Undo gives back the last rescue" {
  set_time_limit(120s)
  tab = open_still(saved: `{"today":"wednesday"}`)
  chop(tab, "{wednesday_before_pie} p↓ie")
  expect verdict_of(tab) == "You beat the storks, 110 to 39!"
  expect pavement_of(tab) == "G K K L M R T W"
  expect tab.is_visible("Wednesday, 3 stars and a rosette")
  tab.click("Undo")
  expect score_of(tab) == "104 to 27" and counter_of(tab) == "N K M I T E K R"
  expect rescues_of(tab) == "1 rescue left" and tab.is_visible("Wednesday, 3 stars and a rosette")
}

test "what the storks would eat from the shop's own sweep is previewed before the cut" {
  set_time_limit(120s)
  tab = open_still()
  spell(tab, "hill")
  expect outlook_of(tab)
    == "With the sweep after it, the storks eat MEATBALL, DINNER, GRAVY, HAM and LARVA for 54."
  tab.press("enter")
  expect tab.texts(css("#storks li"))
    == ["MEATBALL 16", "DINNER 12", "GRAVY 10", "HAM 6", "LARVA 10"]

  // The sweep that follows BED feeds them nothing.
  tab.click("Try again")
  chop(tab, "orange van brave hammer hair")
  spell(tab, "bed")
  expect outlook_of(tab) == "With the sweep after it, the storks go hungry."
}

test "the caption of a last cut gives its meal and the sweep's together" {
  set_time_limit(120s)
  (day, cuts, last, meal, score) = each(
    ("monday", "hair", "bed", "eat LOIN for 8", "16 to 50"),
    ("monday", "orange van brave", "hall", "eat MEATBALL, DRIP and EEL for 30", "52 to 30"),
    ("thursday", "pond", "el↓f", "eat SOUR for 16", "16 to 172"),
    ("monday", "valley bea↓d", "il↓l", "go hungry", "37 to 48"),
  )
  tab = open_still(saved: "\{\"today\":\"{day}\"}")
  chop(tab, cuts)
  spell(tab, last)
  expect outlook_of(tab) == "With the sweep after it, the storks {meal}."
  tab.press("enter")
  expect score_of(tab) == score and counter_of(tab) == "Nothing"
  if last == "bed" { expect pavement_of(tab) == "A E H L L P R R" }
  if last == "il↓l" { expect pavement_of(tab) == "L P R" }
}

test "no sweep is previewed while a missing letter stops the last word" {
  tab = open_still()
  chop(tab, "hair")
  spell(tab, "bedz")
  expect outlook_of(tab) == "1 scrap falls, but the storks can't spell anything yet."
  tab.press("backspace")
  expect outlook_of(tab) == "With the sweep after it, the storks eat LOIN for 8."
}

test "Undo takes back just the sweep, if the shop was closed with an order left to cut" {
  set_time_limit(120s)
  tab = open_still()
  chop(tab, "orange van bea↓r hammer p↓earl bed")
  expect counter_of(tab) == "I L L"
  tab.click("Close shop")
  tab.click("Sweep up")
  expect verdict_of(tab) == "You beat the storks, 79 to 8!"
  tab.click("Undo")
  expect counter_of(tab) == "I L L" and rescues_of(tab) == "1 rescue left"
  chop(tab, "h↓ill")
  expect verdict_of(tab) == "You beat the storks, 89 to 8!"
}

// The page wrote this before the shop swept up by itself.
const week_with_only_the_sweep = """
  \{"today":"monday","rounds":[
    \{"seed":1,"moves":[
      \{"cut":[1,2,3,4,6,7]},\{"cut":[8,9,11]},\{"cut":[14,15,16,17,18]},
      \{"cut":[20,21,22,23,24,26]},\{"cut":[28,29,31,32]},\{"cut":[34,35,36]}
    ],"hinted_at":[],"best":0,"has_rosette":false},
    \{"seed":1,"moves":[],"hinted_at":[],"best":0,"has_rosette":false},
    \{"seed":1,"moves":[],"hinted_at":[],"best":0,"has_rosette":false},
    \{"seed":1,"moves":[],"hinted_at":[],"best":0,"has_rosette":false},
    \{"seed":1,"moves":[],"hinted_at":[],"best":0,"has_rosette":false}
  ]}
  """

test "a day that was saved with only the sweep left waits for it, and Undo takes the cut too" {
  set_time_limit(120s)
  tab = open_still(saved: week_with_only_the_sweep)
  wait(5s)
  expect score_of(tab) == "79 to 10" and counter_of(tab) == "I L L"
  expect verdict_of(tab) == "No order can be cut from what's left, so it's time to sweep up."
  expect tab.is_visible("Monday, 0 stars")
  if each(true, false) { tab.click("Sweep up") } else { tab.press_in(css("#stage"), "enter") }
  expect tab.is_visible("Monday, 3 stars")
  tab.click("Undo")
  expect score_of(tab) == "73 to 10" and counter_of(tab) == "L B E D I L L"
  expect pavement_of(tab) == "L L P Y" and tab.is_visible("Monday, 3 stars")
}

test "Undo takes back just one cut of a day that was saved with only the sweep left" {
  tab = open_still(saved: week_with_only_the_sweep)
  tab.click("Undo")
  expect score_of(tab) == "73 to 10" and counter_of(tab) == "L B E D I L L"
}
