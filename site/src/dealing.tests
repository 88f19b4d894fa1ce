// No new sausage spells a slur or an obscenity, but every seed keeps its letters.
import test_tabs { css }
import ./helpers { counter_of, open_shop, week_on }
import ./rules/days { Day, sausage_for }

with test_tabs

type NoLottery {}

NoLottery is Lottery {
  fn draw(self) -> Int { panic("the test gives each draw") }
}

test "a draw that would spell a slur deals another sausage, and any other draw stands"
    with Lottery = NoLottery {} {
  set_time_limit(120s)
  (day, draw, stands) = each(
    (Day.wednesday, 155, false),
    (Day.wednesday, 104, false),
    (Day.friday, 113, false),
    (Day.friday, 155, true),
  )
  tab = open_shop(saved: week_on(day))
  tab.click("New sausage")
  Lottery.draw.answer_next(draw)
  tab.click("Start over")
  dealt = counter_of(tab).replace(" ", "")
  expect not ["COON", "FAG", "KIKE", "WOP", "SLUT", "TWAT"].any(word => dealt.contains(word))
  expect (dealt.bytes == sausage_for(day, draw).letters) == stands
  expect dealt.size == 60 and dealt.bytes != sausage_for(day, 1).letters
}

const week_with_155 =
  `{"today":"wednesday","rounds":[{},{},{"seed":155,"moves":[{"cut":[0,2,4,6]}]},{},{}]}`

test "a day that was saved on such a sausage keeps its moves, and its letters for another try" {
  set_time_limit(120s)
  letters = "COONACTLBARTRETLMAPULIMPKVINFLEDOVEREITBMBEONHBOBRCHVAGRDOUR"
  tab = open_shop(saved: week_with_155)
  expect tab.texts(css("#parcels li")) == ["COAT 10"]
  expect counter_of(tab).replace(" ", "") == letters[7..]
  for label in ["Close shop", "Sweep up", "Try again"] { tab.click(label) }
  expect counter_of(tab).replace(" ", "") == letters
}
