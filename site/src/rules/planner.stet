// Searches for a good way to cut a whole sausage. It plays on tallies of letters, since a Game is
// too slow for thousands of tries, so what it finds is only a proposal for the real rules to play.
import ./customers { Line, price_of }
import ./game { rescues_per_round }
import ./steps { Step }
import ./words { everyday, menu }

// These two trade the champion's margins against the wait for them. A change to either moves the
// goals that people are playing for.
const plans_kept = 10
const most_skipped = 9

// How many scraps there are of each letter.
type Tally = [Int; 26]

// The cuts that have been made so far, and where they've led.
pub type Plan {
  pub readonly steps: List<Step> = [],
  line: Line = Line(),
  scraps: Tally = [0; 26],
  lead: Int = 0,
  // Twice the lead that it's likely to keep.
  promise: Int = 0,
}

// A word that can be cut from some place, and the position just past its last link.
data Opening { step: Step, end: Int }

// Works along the sausage, and at each place goes on from the most promising plans that reach it.
// They only compete with those that have spent as many rescues.
pub fn plan_for(letters: [u8], storks: Int) -> Plan {
  var reaching = List.filled(letters.size + 1, List.filled(rescues_per_round + 1, List<Plan>()))
  reaching[0][0].push(Plan {})
  var reached = List<(Int, Plan)>()
  for start in 0..=letters.size {
    if reaching[start].all(plans => plans.is_empty()) { continue }
    openings = openings_in(letters, start)
    for spent, plans in replace(edit reaching[start], []) {
      for plan in plans {
        for opening in openings {
          total = spent + Int(opening.step.twist is :rescue(_))
          if total > rescues_per_round { continue }
          plan.offer(
            opening.step,
            letters[start..opening.end],
            storks,
            edit reaching[opening.end][total],
          )
        }

        reached.push((start, plan))
      }
    }
  }

  // Closing never adds to a lead, so most of the shorter plans needn't be tried.
  var best = Plan { lead: Int.min_value() }
  for (start, plan) in reverse reached {
    if plan.lead < best.lead { continue }
    closed = plan.closed(letters[start..], storks)
    if closed.lead >= best.lead { best = closed }
  }

  best
}

// The most promising come first, and one that's only a worse way to the same place is dropped.
fn keep(edit plans: List<Plan>, take plan: Plan) {
  place = plans.count(other => other.promise >= plan.promise)
  if plans[..place].any(other => other.scraps == plan.scraps and other.line == plan.line) { return }
  plans.insert(place, plan)
  plans.truncate(plans_kept)
}

fn openings_in(letters: [u8], start: Int) -> List<Opening> {
  lacking = ~bits_of(tally_of(letters[start..].first_items(longest_word + most_skipped)))
  var found = List<Opening>()
  for Spelling { word, bits } in spellings {
    // A rescue only makes up for one letter that's out of reach.
    if (bits & lacking).count_ones() > 1 { continue }
    for index in -1..word.size {
      end = end_of(word, index, letters, start) else continue
      found.push(Opening {
        step: Step { word, twist: if index < 0 { :plain } else { :rescue(index) } },
        end,
      })
    }
  }

  found
}

// Where a word's nearest links end, leaving out the letter at `rescued` unless that's -1.
fn end_of(word: Str, rescued: Int, letters: [u8], start: Int) -> Int? {
  var at = start, skipped = 0
  for index, letter in word.bytes {
    if index == rescued { continue }
    while (try letters.get(at)) != letter {
      if skipped == most_skipped { return none }
      skipped += 1
      at += 1
    }

    at += 1
  }

  at
}

// Takes the step if it can, and keeps the plan if it's among the best of its rivals. `stretch` is
// all that the cut takes off the counter.
fn Plan.offer(self, step: Step, stretch: [u8], storks: Int, edit rivals: List<Plan>) {
  if step.twist is :rescue(index) and @scraps[slot(step.word[index])] == 0 { return }
  spot = @line.spot_for(step.word.size) else return
  price = price_of(step.word.size)

  // Most scraps are eaten sooner or later, so each counts half against a plan until it is.
  unfed = @promise + 2 * price - (stretch.size - step.word.size) * storks
  if rivals.size == plans_kept and unfed <= rivals[plans_kept - 1].promise { return }
  var next = copy self
  next.steps.push(step)
  next.line.serve(spot)
  for letter in stretch { next.scraps[slot(letter)] += 1 }
  for letter in step.word.bytes { next.scraps[slot(letter)] -= 1 }
  points = feed(edit next.scraps) * storks
  next.lead += price - points
  next.promise = unfed - points
  keep(edit rivals, next)
}

fn Plan.closed(self, rest: [u8], storks: Int) -> Plan {
  var closed = copy self
  for letter in rest { closed.scraps[slot(letter)] += 1 }
  closed.lead -= feed(edit closed.scraps) * storks
  closed
}

fn slot(letter: u8) -> Int { Int(letter - 'A') }

// A word, with a bit for each letter that's in it.
data Spelling { word: Text, bits: u32 }

fn spelling_of(word: Str) -> Spelling { Spelling { word, bits: bits_of(tally_of(word)) } }

const spellings: List<Spelling> = everyday.map(word => spelling_of(word))
const longest_word = everyday.map(word => word.size).max() else 0

// These are in the order that the storks like them.
const dishes: List<Spelling> =
  menu.sorted().sorted_by(word => -word.size).map(word => spelling_of(word))

fn tally_of(letters: [u8]) -> Tally {
  var tally: Tally = [0; 26]
  for letter in letters { tally[slot(letter)] += 1 }
  tally
}

fn bits_of(tally: Tally) -> u32 {
  var bits = u32(0)
  for index, count in tally {
    if count > 0 { bits |= 1 << index }
  }

  bits
}

// Takes the storks' meal out of the scraps, and returns how many letters it has.
fn feed(edit scraps: Tally) -> Int {
  var eaten = 0
  lacking = ~bits_of(scraps)
  for dish in dishes {
    if (dish.bits & lacking) != 0 { continue }
    while take_word(edit scraps, dish.word) { eaten += dish.word.size }
  }

  eaten
}

// If the scraps can't spell it, this leaves them as they were.
fn take_word(edit scraps: Tally, word: Str) -> Bool {
  for letter in word.bytes { scraps[slot(letter)] -= 1 }
  if word.bytes.all(letter => scraps[slot(letter)] >= 0) { return true }
  for letter in word.bytes { scraps[slot(letter)] += 1 }
  false
}
