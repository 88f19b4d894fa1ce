// The draw for a new sausage.

// A test can't choose the browser's random numbers, so it answers here.
pub port Lottery {
  draw() -> Int
}

pub data BrowserLottery {}

pub BrowserLottery is Lottery {
  fn draw(self) -> Int { Random.below(1_000_000_000) }
}
