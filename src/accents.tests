import unicode
import ./keys
import ./model { Model }

test "some or all of a word's accents may be left off" {
  expect lacks_accents(:azerty, "téléphoné", each("telephone", "télephone", "telephoné"))
  expect lacks_accents(:qwerty, "à", "a")
  expect lacks_accents(:russian, "её\u{301}", each("ее", "её", "ее\u{301}"))
  expect lacks_accents(:qwerty, "größe", each("grose", "gröse", "große"))
  expect lacks_accents(:qwerty, "2ème-犬", "2eme-犬")
}

test "a letter with two accents may lose either or both" {
  expect lacks_accents(:qwerty, "số", each("sô", "só", "so"))
  expect lacks_accents(:qwerty, "ǿ", each("ø", "ó", "o"))
  expect lacks_accents(:qwerty, "ọ\u{300}", each("ọ", "ò", "o"))
  expect lacks_accents(:qwerty, "ṝ", "r\u{304}")  // It has more characters with one accent fewer.
}

test "an accent that's added, changed or moved isn't left off, and nor is a letter" {
  expect not lacks_accents(:qwerty, "élève", each("élève", "eléve", "elevé", "elev", "elevr", ""))
  expect not lacks_accents(:qwerty, "ø", each("ó", "œ", "ǿ", ""))
  expect not lacks_accents(:qwerty, "số", each("sồ", "sò", "só\u{302}"))
  expect not lacks_accents(:qwerty, "straße", "strasse")
}

test "the letter has to have a key, and stay on it" {
  expect lacks_accents(:qwerty, "compañía", "compania")
  expect lacks_accents(:spanish, "compañía", "compañia")
  expect not lacks_accents(:spanish, "compañía", each("compania", "companía"))
  expect lacks_accents(:qwertz, "ǘ", "ü")
  expect not lacks_accents(:qwertz, "ǘ", each("u", "ú"))
  expect not lacks_accents(:qwerty, "она\u{301}", "она")
  expect not lacks_accents(:qwerty, each("1\u{301}a", "\u{301}1a"), "1a")
}

test "every letter for another, with or without a stress mark, agrees with the model" {
  set_time_limit(120s)
  keyboard = each(Keyboard.all)
  plain = Model(keyboard)
  letters = keys.entries(keys.held)
    .flat_map(((base, accented)) => [base] + accented)
    .flat_map(letter => ["{letter}", unicode.nfc("{letter}\u{301}")])
  for meant in letters {
    lacking = plain.lacking_accents(meant)
    expect (meant, letters.filter(typed => lacks_accents(keyboard, meant, typed)))
      == (meant, letters.filter(typed => lacking.has(typed)))
  }

  var index = AccentIndex(), fuller = Map<Text, List<Text>>()
  for meant in letters {
    index.add(meant)
    for typed in plain.lacking_accents(meant) { fuller.get_or_insert(typed, []).push(meant) }
  }

  for typed in letters {
    expect (typed, index.restore(keyboard, typed)) == (typed, fuller.get(typed) else [])
  }
}

test "an index gives back each word whose accents were left off, in order" {
  var index = AccentIndex()
  for word in ["côté", "cote", "", "coté", "côtés", "côte"] { index.add(word) }
  expect index.restore(:azerty, "cote") == ["côté", "coté", "côte"]
  expect index.restore(:azerty, "côte") == ["côté"]
  expect index.restore(:azerty, each("côté", "cotè", "cot", "")).is_empty()
}
