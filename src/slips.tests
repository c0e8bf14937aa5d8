import ./keys

test "each kind of slip is named" {
  expect find_slip(:qwerty, "perro", "pwrro") == :near_key
  expect find_slip(:qwerty, "canción", "cancion") == :accent
  expect find_slip(:qwerty, "perro", each("eprro", "prero", "peror")) == :swapped
  expect find_slip(:qwerty, "perro", each("erro", "pero", "perr")) == :dropped_letter
  expect find_slip(:qwerty, "l'eau", "leau") == :dropped_letter
  expect find_slip(:qwerty, "perro", each("operro", "perrro", "perrto", "perrop")) == :extra_letter
}

test "a key that the thumb was nowhere near isn't a slip" {
  expect find_slip(:qwerty, "perro", each("parro", "berro", "perros", "pemrro")) is none
}

test "two slips in a word, or one in a short word, are too many" {
  expect find_slip(:qwerty, "perro", each("pwrrp", "prro!", "per", "eprrp")) is none
  expect find_slip(:qwerty, "sol", each("spl", "so", "soll", "slo")) is none
}

test "a word isn't a slip for itself" (keyboard: Keyboard, word: Text) {
  expect find_slip(keyboard, word, word) is none
}

test "the keyboard decides what's near" {
  expect find_slip(:azerty, "merci", "mzrci") == :near_key
  expect find_slip(:qwerty, "merci", "mzrci") is none
  expect find_slip(:russian, "собака", "собпка") == :near_key
}

test "one letter for another is an accent on the same key, and a slip on one that touches it" {
  keyboard = each(Keyboard.all)
  neighbors = keys.neighbors(keyboard)
  letters = keys.letters(keyboard)
  for meant, meant_key in letters {
    for typed, typed_key in letters {
      if typed == meant { continue }
      expected: Slip? = if typed_key == meant_key {
        :accent
      } else if neighbors[meant_key].has(typed_key) {
        :near_key
      } else {
        none
      }

      expect (meant, typed, find_slip(keyboard, "word{meant}", "word{typed}"))
        == (meant, typed, expected)
    }
  }
}

test "ё, ъ, ß and a stress mark on ü are accents, as they have no keys of their own" {
  expect find_slip(:russian, "ёлка", "елка") == :accent
  expect find_slip(:russian, "объём", "обьём") == :accent
  expect find_slip(:qwertz, "groß", "gros") == :accent
  expect find_slip(:qwertz, "mǘtter", "mütter") == :accent
  expect find_slip(:qwertz, "mǘtter", "mutter") is none
}

test "digits and syllables are never slips" {
  expect find_slip(:qwerty, "1984", each("1985", "198", "1948", "19844")) is none
  expect find_slip(:qwerty, "안녕하세요", each("안녕하세", "안녕하서요")) is none
}

test "an accent that stays a character of its own is still an accent" {
  expect find_slip(:russian, "соба\u{301}ка", each("собака", "соба\u{300}ка")) == :accent
  expect find_slip(:russian, "собака", "соба\u{301}ка") == :accent
  expect find_slip(:qwerty, "i\u{307}zmir", "izmir") == :accent  // This is İzmir in lower case.
  expect find_slip(:qwerty, "соба\u{301}ка", "собака") is none
  expect find_slip(:russian, "соба\u{301}ка", each("собажка", "со\u{301}бака", "собпка")) is none
  expect find_slip(:russian, "собака", "\u{301}собака") is none
}

test "a word's length is in letters, and not in bytes or accents" {
  expect find_slip(:russian, "она", "рна") is none
  expect find_slip(:russian, "она\u{301}", each("рна\u{301}", "она\u{300}")) is none
  expect find_slip(:russian, "окно\u{301}", "ркно\u{301}") == :near_key
}

test "accents left off are one slip, however many they are and however short the word is" {
  expect find_slip(:qwerty, "téléphone", "telephone") == :accent
  expect find_slip(:qwerty, "día", "dia") == :accent
  expect find_slip(:russian, "она\u{301}", "она") == :accent
}

test "accents left off leave no room for another slip" {
  expect find_slip(:qwerty, "téléphone", each("telephome", "telèphone", "telephoné")) is none
  expect find_slip(:qwerty, "l'été", each("lete", "l'eet", "l'et")) is none
}

test "only one accent may be added or changed, and not in a short word" {
  expect find_slip(:qwerty, "téléphone", each("télèphone", "téléphoné")) == :accent
  expect find_slip(:qwerty, "téléphone", each("tèlèphone", "téléphóné")) is none
  expect find_slip(:qwerty, "día", each("dìa", "díá")) is none
}

// Every word of up to five letters from a, b and c.
fn small_words() -> List<Text> {
  var words: List<Text> = [""], at = 0
  while words[at].size < 5 {
    for letter in ["a", "b", "c"] { words.push("{words[at]}{letter}") }
    at += 1
  }

  words
}

test "one edit is what trying every edit gives" {
  words = small_words()
  for word in words {
    var edited = Set<Text>()
    for at in 0..=word.size {
      for letter in ["a", "b", "c"] { edited.add("{word[..at]}{letter}{word[at..]}") }
    }

    for at in 0..word.size {
      for letter in ["", "a", "b", "c"] { edited.add("{word[..at]}{letter}{word[at + 1..]}") }
    }

    for at in 1..word.size {
      edited.add("{word[..at - 1]}{word[at..at + 1]}{word[at - 1..at]}{word[at + 1..]}")
    }

    expect words.all(other => is_one_edit(word, other) == (other != word and edited.has(other)))
  }
}
