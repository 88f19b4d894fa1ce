// The two ways to replace a day's sausage. `seen` is the week that the player was asked about.
import ./play
import ./rules/days { seed_to_deal }
import ./rules/week { Week, first_seed }

pub fn stuff_another(seen: Week) {
  _ = play.apply(:restart(seed_to_deal(seen.today, Lottery.draw())), seen)
}

pub fn go_back_to_first(seen: Week) { _ = play.apply(:restart(first_seed), seen) }

// A test can't choose the browser's random numbers, so it answers here.
pub port Lottery {
  draw() -> Int
}

pub data BrowserLottery {}

pub BrowserLottery is Lottery {
  fn draw(self) -> Int { Random.below(1_000_000_000) }
}
