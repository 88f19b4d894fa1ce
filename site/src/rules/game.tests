import ./days { Day, sausage_for }
import ./helpers { move_for }
import ./links { text_of }
import ./words { everyday }

fn texts(words: [Word]) -> List<Text> { words.map(word => word.text) }

fn orders(game: Game) -> List<Int> { game.line.at_counter().map(customer => customer.length) }

test "a cut parcels the word, and drops what's before it and between its letters" {
  var game = Game("XLAZMBQUIT", 2)
  game.play(move_for(game, "LAMB"))
  expect texts(game.parcels) == ["LAMB"]
  expect text_of(game.pavement) == "XZ"
  expect text_of(game.counter) == "QUIT"
  expect (game.takings(), game.stork_score()) == (10, 0)
}

test "a profitable cut can hand the storks the vowel that they needed" {
  var game = Game("JLNAKMBSTUEAKZ", 3)
  game.play(move_for(game, "LAMB"))
  expect texts(game.preview(move_for(game, "STEAK")).meal.words) == ["JUNK"]
  game.play(move_for(game, "STEAK"))
  expect texts(game.eaten) == ["JUNK"] and game.pavement.is_empty()
  expect (game.takings(), game.stork_score(), game.lead()) == (25, 12, 13)
}

test "the next in line takes the spot of whoever was served" {
  var game = Game("STEAKLAMBHAM", 2)
  expect orders(game) == [4, 5, 6]
  game.play(move_for(game, "STEAK"))
  expect orders(game) == [4, 3, 6]
  game.play(move_for(game, "LAMB"))
  expect orders(game) == [7, 3, 6]
  game.play(move_for(game, "HAM"))
  expect orders(game) == [7, 5, 6] and game.is_over()
}

test "a cut is refused unless it's a word that someone has ordered" {
  var game = Game("HAMXZQ", 2)
  expect game.play(:cut([0, 1, 2])) fails Refusal.no_order
  expect game.play(:cut([0, 1, 2, 3])) fails Refusal.not_a_word
  expect game.play(:cut([0, 1, 2, 2, 99, -1])) fails Refusal.no_order
  expect game.play(:cut([])) fails Refusal.no_order
}

test "a word reads along the sausage, whatever order it was picked in" {
  var game = Game("LAMB", 2)
  game.play(:cut([3, 0, 2, 1]))
  expect texts(game.parcels) == ["LAMB"]
}

test "a sweep gives the storks all that's left" {
  var game = Game("XAWZ", 2)
  expect not game.has_a_cut() and Game("XLAMZB", 2).has_a_cut()
  game.play(:sweep)
  expect texts(game.eaten) == ["WAX"] and text_of(game.pavement) == "Z" and game.is_over()
}

// A slow model of the storks, which tries the whole menu in order of preference after every word.
fn model_meal(edit scraps: List<u8>) -> List<Text> {
  for word in menu.sorted().sorted_by(word => -word.size) {
    scraps = without(scraps, word) else continue
    return [word] + model_meal(edit scraps)
  }

  []
}

fn without(take scraps: List<u8>, word: Str) -> List<u8>? {
  for letter in word.bytes { _ = scraps.remove(try scraps.find(letter)) }
  scraps
}

// Marks the letter at `index` as a scrap.
fn with_arrow(word: Str, index: Int) -> Text { "{word[..=index]}↓{word[index + 1..]}" }

// Each everyday word that's been ordered and can be rescued, with the index of its scrap.
fn rescuable(game: Game) -> List<(Text, Int?)> {
  var found = List<(Text, Int?)>()
  for word in everyday.filter(word => orders(game).has(word.size)) {
    for index in 0..word.size {
      if game.find_rescue(word, index) is not none { found.push((word, index)) }
    }
  }

  found
}

test "a day of careless cuts and rescues matches a plain model" (
  day: Day,
  seed: u8,
  choices: [(u16, Bool); 4],
) {
  var counter = sausage_for(day, seed).letters, scraps = List<u8>(), eaten = List<Text>()
  var game = Game(counter, day.storks), takings = 0, rescues = 3
  for (choice, is_rescue) in choices {
    options: List<(Text, Int?)> = if is_rescue and not scraps.is_empty() {
      rescuable(game)
    } else {
      everyday.filter(word => game.can_sell(word)).map(word => (word, none))
    }

    if options.is_empty() { break }
    (word, rescued) = options[Int(choice) % options.size]
    game.play(move_for(game, if rescued is some(index) { with_arrow(word, index) } else { word }))
    if rescued is some(index) {
      scraps = without(scraps, word[index..=index]) else panic("that scrap isn't there")
      rescues -= 1
    }

    for index, letter in word.bytes {
      if rescued == index { continue }
      while counter[0] != letter { scraps.push(counter.remove(0)) }
      _ = counter.remove(0)
    }

    takings += word.size * (word.size + 1) / 2
    eaten += model_meal(edit scraps)
    expect texts(game.eaten) == eaten and text_of(game.counter).bytes == counter
    expect texts(game.parcels).last() == word and game.rescues_left() == rescues
  }

  game.play(:sweep)
  scraps += counter
  eaten += model_meal(edit scraps)
  expect texts(game.eaten) == eaten and text_of(game.pavement).bytes == scraps
  expect game.lead() == takings - eaten.join("").size * day.storks
}

// LAMB has been sold, which leaves these scraps, and orders for 3, 5 and 6 letters.
fn with_scraps(scraps: Str, counter: Str) -> Game {
  var game = Game("{scraps}LAMB{counter}", 2)
  game.play(:cut(List.filled_by(4, i => scraps.size + i)))
  game
}

test "a scrap can go at any place in a word, and earns the full price" {
  index = each(0..5)
  var game = with_scraps("CHAIR"[index..=index], "Q{"CHAIR"[..index]}Z{"CHAIR"[index + 1..]}X")
  game.play(move_for(game, with_arrow("CHAIR", index)))
  expect texts(game.parcels) == ["LAMB", "CHAIR"] and game.takings() == 25
  expect game.rescued == [game.sausage[0]] and game.parcels[1].links[index] == game.sausage[0]
  expect text_of(game.pavement + game.counter) == "QZX" and game.rescues_left() == 2
}

test "the storks go without a rescued scrap, but may eat its twin" {
  game = with_scraps("WA", "XCAT")
  expect texts(game.preview(move_for(game, "CA↓T")).meal.words) == ["WAX"]
  lone = with_scraps("WA", "XCT")
  expect lone.preview(move_for(lone, "CA↓T")).meal.words.is_empty()
}

test "only a link that's already on the pavement can be rescued" {
  // The A's are in a stork, in a parcel, about to fall, picked, and further along.
  var game = with_scraps("WAX", "ACATA")
  scrap = each(1, 4, 7, 9, 11, -1, 99)
  expect game.play(:rescue([8, 10], Rescue { scrap, after: 8 })) fails NoRescue {}
  expect game.play(:rescue([8, 9, 10], Rescue { scrap, after: 10 })) fails NoRescue {}
}

test "a fourth rescue is refused, even in a replay" {
  var game = with_scraps("SSSS", "TEAKEAHOPUNSET")
  for word in ["S↓TEAK", "S↓EA", "S↓HOP"] { game.play(move_for(game, word)) }
  fourth = move_for(game, "S↓UNSET")
  expect game.sale_of(game.preview(fourth).chosen).word.text == "SUNSET"
  expect game.play(fourth, is_replay: each(false, true)) fails NoRescue {}
}

test "each weeded word is refused in a new cut, and stands in a replay" {
  for word in weeded {
    // Someone at the counter wants three letters once STEAK is sold, and seven once LAMB is.
    opening = if word.size == 3 { "STEAK" } else if word.size == 7 { "STEAK LAMB" } else { "" }
    var game = Game(opening + word, 2)
    for sold in opening.words() { game.play(move_for(game, sold)) }
    cut = move_for(game, word)
    expect game.play(cut) fails Refusal.not_a_word
    game.play(cut, is_replay: true)
    expect game.parcels.last()?.text == word
  }
}
