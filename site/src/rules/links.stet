// One letter of the sausage. Its position tells it from others that bear the same letter.
pub data Link { position: Int, letter: u8 }

// A word, and the links that spell it.
pub type Word { pub readonly text: Text, pub readonly links: List<Link> }
  claim @links.map(link => link.letter) == @text.bytes

pub fn Word.new(text: Str, links: [Link]) -> Word {
  proved require links.map(link => link.letter) == text.bytes

  Word { text, links }
}

pub fn links_of(letters: [u8]) -> List<Link> {
  claim result.size == letters.size
  claim every i, link in result { link.position == i and link.letter == letters[i] }

  List.filled_by(letters.size, position => Link { position, letter: letters[position] })
}

pub fn text_of(links: [Link]) -> Text { links.map(link => link.letter).utf8_lossy() }

pub spec fn letters_in(words: [Word]) -> Int { words.sum(word => word.links.size) }

pub spec fn copies_in(words: [Word], link: Link) -> Int {
  words.sum(word => word.links.count_of(link))
}
