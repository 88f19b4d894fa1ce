// What the storks eat, given the scraps on the pavement and their menu of words.
import ./links { Link, Word, copies_in }

// The words that the storks swallow, in order, and the scraps that they leave.
pub data Meal { words: List<Word>, leftovers: List<Link> }

// How many scraps with this letter are still there, once some words have been eaten.
spec fn supply(letter: u8, scraps: [Link], eaten: [Word]) -> Int {
  scraps.count(scrap => scrap.letter == letter)
    - eaten.sum(word => word.links.count(scrap => scrap.letter == letter))
}

pub spec fn is_available(word: Str, scraps: [Link], eaten: [Word]) -> Bool {
  every letter in word.bytes {
    word.bytes.count(other => other == letter) <= supply(letter, scraps, eaten)
  }
}

// Taking a scrap away never makes a word available.
pub proof fn needs_no_fewer(word: Str, scraps: [Link], taken: Link?) {
  require not is_available(word, scraps, [])
  claim not is_available(word, scraps.filter(link => taken != link), [])
}

// No available word is longer than this one, and none of its length comes earlier in the alphabet.
spec fn is_best(word: Str, scraps: [Link], eaten: [Word], menu: [Text]) -> Bool {
  menu.has(word) and is_available(word, scraps, eaten) and every other in menu {
    if is_available(other, scraps, eaten) {
      other.size < word.size or (other.size == word.size and word <= other)
    }
  }
}

// This is the storks' whole rule. Each word is the best that the earlier ones leave available, and
// the meal ends only when none is.
pub spec fn is_greedy(eaten: [Word], scraps: [Link], menu: [Text]) -> Bool {
  (every i, word in eaten { is_best(word.text, scraps, eaten[..i], menu) })
    and every word in menu { not is_available(word, scraps, eaten) }
}

pub fn meal_from(scraps: [Link], menu: [Text]) -> Meal {
  claim is_greedy(result.words, scraps, menu)
  claim every link: Link {
    copies_in(result.words, link) + result.leftovers.count_of(link) == scraps.count_of(link)
  }

  claim every word in menu { not is_available(word, result.leftovers, []) }
  claim result.words.is_empty() == every word in menu { not is_available(word, scraps, []) }

  var words = List<Word>(), leftovers = scraps.list()
  while best_word(leftovers, menu) is some(text) {
    invariant every letter: u8 {
      supply(letter, leftovers, []) == supply(letter, scraps, words)
    }

    invariant every i, word in words { is_best(word.text, scraps, words[..i], menu) }

    words.push(pick_out(text, edit leftovers))
  }

  Meal { words, leftovers }
}

fn best_word(scraps: [Link], menu: [Text]) -> Text? {
  claim if result is some(word) { is_best(word, scraps, [], menu) }
  claim if result is none {
    every word in menu { not is_available(word, scraps, []) }
  }

  var best: Text? = none
  for word in menu {
    if best is some(rival) and not is_tastier(word, rival) { continue }
    if can_spell(word, scraps) { best = word }
  }

  best
}

fn is_tastier(word: Str, other: Str) -> Bool {
  if word.size == other.size { word < other } else { word.size > other.size }
}

fn can_spell(word: Str, scraps: [Link]) -> Bool {
  claim result == is_available(word, scraps, [])

  word.bytes.all(letter => {
    word.bytes.count(other => other == letter) <= scraps.count(scrap => scrap.letter == letter)
  })
}

// Of several scraps with the same letter, a stork takes the one that fell first.
fn pick_out(text: Str, edit scraps: List<Link>) -> Word {
  proved require is_available(text, scraps, [])
  claim result.text == text
  claim every link: Link {
    result.links.count_of(link) + scraps.count_of(link) == (old scraps).count_of(link)
  }

  claim every letter: u8 {
    supply(letter, scraps, []) == supply(letter, old scraps, [result])
  }

  var links = List<Link>()
  for letter in text.bytes {
    invariant every other: u8 {
      supply(other, scraps, []) + supply(other, links, []) == supply(other, old scraps, [])
    }

    at = scraps.find_where(scrap => scrap.letter == letter) else panic("{text} isn't available")
    links.push(scraps.remove(at))
  }

  Word(text, links)
}
