// The built-in words, which are all in capitals.

const menu_text: Str = embed "../words/menu.txt"
const everyday_text: Str = embed "../words/everyday.txt"
const dictionary_text: Str = embed "../words/dictionary.txt"
const weeded_text: Str = embed "../words/weeded.txt"
const offensive_text: Str = embed "../words/offensive.txt"

// The only words that the storks know.
pub const menu: List<Text> = list_words(menu_text)

// Words that anyone would know. Sausages are stuffed with these, and hints come from them.
pub const everyday: List<Text> = list_words(everyday_text)

// The dictionary's slurs and abbreviations, as far as they've been found by hand.
pub const weeded: List<Text> = list_words(weeded_text)

// Slurs and obscenities that a new sausage mustn't spell. This too is made by hand.
pub const offensive: List<Text> = list_words(offensive_text)

fn list_words(text: Str) -> List<Text> {
  var found = List<Text>()
  for word in text.words() { found.push(word) }
  found
}

// Whether a customer would accept this as a word.
pub fn is_word(text: Str) -> Bool { is_listed(text) and not weeded.has(text) }

// Weeded words stay in the dictionary, since a saved day may have sold one.
pub fn is_listed(text: Str) -> Bool {
  claim result == any word in dictionary_text.words() { word == text }

  any_listed(word => word == text)
}

pub fn any_word(fits: fn(Str) -> Bool) -> Bool {
  claim every text: Text {
    if is_word(text) and fits(text) { result }
  }

  any_listed(word => fits(word) and not weeded.has(word))
}

// The dictionary stays one text, since a list of its words would make the page much larger.
fn any_listed(fits: fn(Str) -> Bool) -> Bool {
  for word in dictionary_text.words() {
    if fits(word) { return true }
  }

  false
}
