import ./helpers { fingerprint }

test "customers take real words, including plurals and both spellings" {
  expect ["AAH", "HAM", "STORKS", "COLOR", "COLOUR", "ZYGOTES"].all(word => is_word(word))
}

test "customers who take COLOUR take KERB and TYRE too" {
  expect is_word("KERB") and is_word("TYRE")
}

test "customers take both sides of each way that the two spellings differ" {
  pairs = """
    ARMOR ARMOUR  CENTER CENTRE  DEFENSE DEFENCE  DIALED DIALLED  MOLD MOULD  GRAY GREY
    REALIZE REALISE  ANALYZE ANALYSE  ANEMIA ANAEMIA  FETUS FOETUS  LEARNED LEARNT  SPELLED SPELT
    FULFILL FULFIL  PLOW PLOUGH  DRAFT DRAUGHT  AGING AGEING  COZY COSY  SKEPTIC SCEPTIC
    """
  expect list_words(pairs).filter(word => not is_word(word)) == []
}

test "customers refuse fragments, abbreviations and numerals" {
  expect not ["", "STOR", "TORKS", "HAM HAP", "MPH", "ETC", "XIV"].any(word => is_word(word))
}

test "customers refuse slurs, their plurals, and more abbreviations" {
  refused = """
    PAPIST PAPISTS  WHITEY WHITEYS  KRAUT KRAUTS  GRINGO GRINGOS  LIMEY LIMEYS  MICK MICKS
    MDSE QTY HGWY PKWY PHYS TTYS YRS ELEV
    """
  expect list_words(refused).filter(word => is_word(word)) == []
}

test "customers refuse each weeded word" { expect weeded.filter(word => is_word(word)) == [] }

test "each weeded word is spelled as in the dictionary, and its plural is weeded too" {
  known = Set.of(list_words(dictionary_text))
  expect weeded.filter(word => not known.has(word)) == []
  expect weeded.map(word => "{word}S").filter(word => known.has(word) and not weeded.has(word))
    == ["PRESS"]
}

test "no weeded word is hidden in a sausage, hinted at or eaten" {
  expect (everyday + menu).filter(word => weeded.has(word)) == []
}

test "customers take a word that has a harmless sense, and the five that the owner asked for" {
  taken = "PADDY CHINK QUEER SPOOK LAB GYM  OFFCUT OFFCUTS CHORIZO BANGERS BIOME"
  expect list_words(taken).filter(word => not is_word(word)) == []
}

test "the offensive words are in capitals, and have the six that the owner asked for" {
  expect offensive.all(word => word.bytes.all(letter => letter is 'A'..='Z'))
  expect list_words("COON FAG KIKE WOP SLUT TWAT").all(word => offensive.has(word))
}

test "customers take every everyday word" {
  known = Set.of(list_words(dictionary_text))
  expect everyday.filter(word => not known.has(word)) == []
}

test "the menu has each word once, in capitals" {
  expect Set.of(menu).size == menu.size
  expect menu.all(word => word.size >= 3 and word.bytes.all(letter => letter is 'A'..='Z'))
}

// Adding a word is harmless. But a saved day stops short at a word that's been taken out, so put
// it in weeded.txt instead.
test "the dictionary is as it was" {
  expect fingerprint(list_words(dictionary_text).sorted()) == "b94c881b9104a476"
}
