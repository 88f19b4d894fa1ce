// Enter chops the word that was typed, or nothing.
import random
import test_tabs { css }
import ./helpers { chop, click_links, letter_counts, open_shop, spell, verdict_of }
import ./rules/days { Day, sausage_for }
import ./rules/game { Game }
import ./rules/words { everyday, is_word }

with test_tabs

test "a letter that isn't there stops the word, until it's taken back" {
  tab = open_shop()
  chop(tab, "chair")
  expect verdict_of(tab) == "There's no C further along the sausage."
  expect letter_counts(tab) == [40, 0, 0, 0] and tab.is_visible("Close shop")
  tab.press("escape")
  chop(tab, "oranges")
  expect verdict_of(tab) == "There's no S further along the sausage."
  expect letter_counts(tab) == [40, 0, 0, 0] and tab.is_visible("Put back")
  expect tab.is_disabled("Chop")
  tab.press("backspace")
  tab.press("enter")
  expect tab.texts(css("#parcels li")) == ["ORANGE 21"]
  expect tab.texts(css("#pavement p")) == ["A H"]
}

// Each word would sell, but for a stray letter that's typed before it, inside it or after it.
test "whatever is typed, Enter sells all of it or does nothing" {
  set_time_limit(180s)
  day = Day.all[each(0..5)]
  game = Game(sausage_for(day, 1).letters, day.storks)
  tab = open_shop(saved: "\{\"today\":\"{day.name}\"}")
  var rng = random.new(Int(day))
  word = rng.choice(everyday.filter(word => game.can_sell(word))) else panic("nothing can be sold")
  for at in 0..=word.size {
    stray = ["C", "E", "Q", "S", "É"][(at + Int(day)) % 5]
    typed = "{word[..at]}{stray}{word[at..]}"
    if rng.below(3) == 0 { tab.click("Close shop") }
    chop(tab, typed.lower_ascii())
    if is_word(typed) and game.can_sell(typed) {
      expect tab.texts(css("#parcels li")).map(parcel => parcel.cut(' ').0) == [typed]
      tab.click("Undo")
    }

    expect letter_counts(tab) == [day.links, 0, 0, 0]
    tab.press("escape")
  }
}

test "Backspace takes back just the missing letter, however many were typed after it" {
  tab = open_shop()
  spell(tab, "oraxnzge")
  expect verdict_of(tab) == "There's no X further along the sausage."
  tab.press("backspace")
  expect verdict_of(tab).starts_with("ORA…")
  tab.press("backspace")
  expect verdict_of(tab).starts_with("OR…")
}

test "whatever changes the picks or puts them back ends the stop" {
  set_time_limit(120s)
  tab = open_shop()
  for (way, picked) in [
    ("click", "ORAN"),
    ("right", "ORA"),
    ("Put back", ""),
    ("Hint (3)", "ORANGE"),
    ("Tuesday, 0 stars", ""),
  ] {
    spell(tab, "oraz")
    match way {
      "click" => click_links(tab, [4])
      "right" => tab.press(way)
      else => tab.click(way)
    }

    spell(tab, "b")
    expect verdict_of(tab).starts_with("{picked}B")
    tab.press("escape")
  }
}

test "an arrow that moves nothing leaves the word stopped" {
  tab = open_shop()
  spell(tab, "oranges")
  tab.press("left")
  tab.press("enter")
  expect verdict_of(tab) == "There's no S further along the sausage."
  expect letter_counts(tab) == [40, 0, 0, 0]
}
