// No new sausage spells a slur or an obscenity, but every seed keeps its letters.
import json
import test_tabs { BrowserTab, css }
import ./helpers { open_shop }
import ./rules/days { Day, sausage_for }
import ./rules/week { Week }

with test_tabs

type NoLottery {}

NoLottery is Lottery {
  fn draw(self) -> Int { panic("the test gives each draw") }
}

fn counter_of(tab: BrowserTab) -> Text { tab.texts(css("#counter p")).join("").replace(" ", "") }

test "a draw that would spell a slur deals another sausage, and any other draw stands"
    with Lottery = NoLottery {} {
  set_time_limit(120s)
  (day, draw, stands) = each(
    (Day.wednesday, 155, false),
    (Day.wednesday, 104, false),
    (Day.friday, 113, false),
    (Day.friday, 155, true),
  )
  tab = open_shop(saved: json.encode(Week { today: day }))
  tab.click("New sausage")
  Lottery.draw.answer_next(draw)
  tab.click("Start over")
  dealt = counter_of(tab)
  expect not ["COON", "FAG", "KIKE", "WOP", "SLUT", "TWAT"].any(word => dealt.contains(word))
  expect (dealt.bytes == sausage_for(day, draw).letters) == stands
  expect dealt.size == 60 and dealt.bytes != sausage_for(day, 1).letters
}

const week_with_155 =
  `{"today":"wednesday","rounds":[{},{},{"seed":155,"moves":[{"cut":[0,2,4,6]}]},{},{}]}`

test "a day that was saved on such a sausage keeps its moves, and its letters for another try" {
  set_time_limit(120s)
  letters = "COONACTLBARTRETLMAPULIMPKVINFLEDOVEREITBMBEONHBOBRCHVAGRDOUR"
  tab = open_shop(saved: week_with_155)
  expect tab.texts(css("#parcels li")) == ["COAT 10"] and counter_of(tab) == letters[7..]
  for label in ["Close shop", "Sweep up", "Try again"] { tab.click(label) }
  expect counter_of(tab) == letters
}
