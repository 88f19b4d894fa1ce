import ./days { Day, sausage_for }
import ./links { text_of }

test "the old butcher's cuts can be given as steps that win by as much" (day: Day, seed: Int) {
  sausage = sausage_for(day, seed)
  start = Game(sausage.letters, day.storks)
  steps = steps_for(start, sausage.solution) else panic("a cut was refused")
  expect follow(start, steps)?.lead() == sausage.old_butchers_margin
}

test "a cut only needs a twist if its last link isn't the nearest" {
  start = Game("LLAMBXBB", 2)
  (last, twist) = each((4, Twist.plain), (6, Twist.slide(1)), (7, Twist.slide(2)))
  expect steps_for(start, [:cut([1, 2, 3, last])]) == [Step { word: "LAMB", twist }]
}

test "steps are followed with their rescues, and the rest is swept up" {
  start = Game("HLAMBATZ", 2)
  end = follow(start, [Step { word: "LAMB" }, Step { word: "HAT", twist: :rescue(0) }])
  expect end?.takings() == 16 and end.map(game => text_of(game.pavement)) == "Z"
  expect follow(start, [Step { word: "LAMB" }, Step { word: "HAT" }]) is none
}

test "steps only leave the shop open if another order can be cut, with a rescue or without" {
  (rest, is_open) = each(("", false), ("QZ", false), ("CAT", true), ("AT", true))
  expect leaves_shop_open(Game("HLAMB{rest}", 2), [Step { word: "LAMB" }]) == is_open
}
