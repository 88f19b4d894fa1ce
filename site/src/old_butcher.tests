import test_tabs { css }
import ./helpers { cut_by, directions_in, open_still, outlook_of, verdict_of, week_on }
import ./rules/days { Day }
import ./rules/week { Round }

with test_tabs

const ask = "How the old butcher cut it"

test "the old butcher's words say where he takes a later link" {
  set_time_limit(120s)
  tab = open_still(saved: week_on(:friday, round: Round { moves: [:sweep] }))
  tab.click(ask)
  expect tab.has_text(css(".old-butcher"), "skip 1 E before its last letter, with →")
  expect tab.texts(css(".old-butcher b"))
    == ["WATCH", "WINDOW", "PIG", "FROST", "JUNGLE", "LETTUCE", "TULIP"]
  expect tab.texts(css(".old-butcher li:has(small) b")) == ["LETTUCE"]
  expect tab.has_text(css(".old-butcher p"), " 121 to 70.")
}

test "the old butcher's words say to sweep up only if the shop would still be open" {
  set_time_limit(120s)
  (day, words, ending) = each(
    (Day.tuesday, "TIDE WIG WEATHER LAKE PEN LIBRARY FOAM", "Then sweep up, to win 98 to 39."),
    (
      Day.monday,
      "ORANGE VAN BRAVE HAMMER HAIR BED",
      "The shop then closes by itself, and you win 79 to 10.",
    ),
  )
  tab = open_still(saved: week_on(day, round: Round { moves: [:sweep] }))
  tab.click(ask)
  expect tab.has_text(css(".old-butcher p"), ending)
  expect tab.texts(css(".old-butcher li")).join(" ") == words
}

// His list goes with the ended day, so it's read before Try again.
test "cutting the old butcher's words as shown ends with the score that's given for them" {
  set_time_limit(300s)
  (day, seed) = each(
    (Day.monday, 1),
    (Day.tuesday, 1),
    (Day.wednesday, 1),
    (Day.thursday, 1),
    (Day.friday, 1),
    (Day.monday, 2915),
    (Day.friday, 1917),
  )
  tab = open_still(saved: week_on(day, round: Round { seed, moves: [:sweep] }))
  tab.click(ask)
  (directions, given) =
    (directions_in(tab, ".old-butcher"), tab.texts(css(".old-butcher p")).join(""))
  tab.click("Try again")
  cut_by(tab, directions)
  score = verdict_of(tab).strip_prefix("You beat the storks, ") else panic("the day wasn't won")
  expect given.ends_with(" {score.replace("!", ".")}")
    and outlook_of(tab).starts_with("That's three stars")
}
