// These tests go from a deck's text to the verdict, in real languages and on every keyboard. The
// program gets words with capitals, punctuation and loose accents, and the model gets them plain.
import unicode
import ./fixtures { Listed, deck_of, listed, marked }
import ./keyboard { Keyboard }
import ./keys
import ./model { Entry, Model }
import ./sketches { Look, Sketch, Typings, Typist, entries_in }
import ./wording

// A | comes before a protected ending. Many of the words are one edit apart, and many have a letter
// of several bytes before or after the |.
table vocabulary(keyboard: Keyboard) -> Str {
  :qwerty  => "fal|o fal|ou avó avô irmã irmã|s cora|ção pão żółt|y żółt|ą việt hǣl|an 1984 犬が好|き"
  :spanish => "habl|o habl|ó hablo |está esta año|s niñ|o niñ|a perro pero él sí si no sino"
  :qwertz  => "schön schon schön|e größ|er groß|e maße masse für tür tür|en |über zähl|t zahl|t"
  :azerty  => "cré|é cré|ée cré|e l'eau l'homm|e peut-être œuf|s où ou ça été a |a-t-il côte côté"
  :russian => "собак|а собак|и соба\u{301}к|а рук|а\u{301} она\u{301} она ёлк|а мойка объём ид|ёт"
}

// These have four characters or more, but fewer letters.
const short_words = "j'ai t'a|s j|'ai po' 'em o'1 4'x м'яч я\u{301}'ю 10km n-te а-ля"

fn entries(keyboard: Keyboard) -> List<Entry> { entries_in("{vocabulary(keyboard)} {short_words}") }

// Edits use a key, one of the language's letters or a stray one.
fn typist_on(keyboard: Keyboard, list: [Listed] = []) -> Typist {
  words = entries(keyboard)
  var letters = Set.of(keys.neighbors(keyboard).keys())
  letters.extend("éж7\u{300}\u{301}".char_list())
  for word in words { letters.extend(word.text().char_list()) }
  Typist { words, letters: letters.keys(), model: Model(keyboard, list) }
}

test "a word is correct and keeps its ending, however it's written and typed" {
  keyboard = each(Keyboard.all)
  for word in entries(keyboard) {
    for written in Look.all {
      cards = deck_of([written.notation(word)])
      read = cards.cards["0"].answer.words()
      expect read.map(each => (each.stem().utf8_lossy(), each.ending().utf8_lossy()))
        == [(word.stem, word.ending)]
      for look in Look.all {
        expect marked(cards, look.typed(word.text()), keyboard).verdict == :correct
      }
    }
  }
}

test "another card's word is wrong, however it's written and typed" {
  keyboard = each(Keyboard.all)
  words = entries(keyboard)
  for at, written in Look.all {
    look = Look.all[(at + 1) % Look.all.size]
    cards = deck_of(words.map(word => written.notation(word)))
    for id, word in words {
      for other in words.filter(other => other.text() != word.text()) {
        expect marked(cards, look.typed(other.text()), keyboard, id).verdict == :wrong
      }
    }
  }
}

test "every single edit of every real word agrees with the model" {
  set_time_limit(120s)
  keyboard = each(Keyboard.all)
  plain = Model(keyboard)
  for id, word in entries(keyboard) {
    cards = deck_of([Look.all[id % Look.all.size].notation(word)])
    for at, edited in typist_on(keyboard).edits(word.text()) {
      typed = Look.all[at % Look.all.size].typed(edited)
      expect (word, typed, marked(cards, typed, keyboard).verdict)
        == (word, typed, plain.verdict([[word]], [word], [edited]))
    }
  }
}

// ## Words with apostrophes

// A slip in one of these, or a missing space after it, often gives a part of another.
const elisions = """
  l'ami amie ami|s d'amie ange l'angle lame la l'a qu'elle quelle que l' quel'un po' bien
  aujourd'hui huit grand-père pères
  """

test "every slip agrees with the model, whichever other word is in the deck" {
  set_time_limit(120s)
  keyboard = each(Keyboard.qwerty, Keyboard.azerty)  // Only azerty has a key for the apostrophe.
  plain = Model(keyboard)
  words = entries_in(elisions)
  for word in words {
    slips = typist_on(keyboard).slips(word)
    for id, other in words {
      look = Look.all[id % Look.all.size]
      cards = deck_of([look.notation(word), look.notation(other)])
      for typed in slips {
        expect (word, other, typed, marked(cards, typed, keyboard).verdict)
          == (word, other, typed, plain.verdict([[word]], [word, other], [typed]))
      }
    }
  }
}

test "every missing space agrees with the model, whichever other word is in the deck" {
  set_time_limit(120s)
  plain = Model(:qwerty)
  words = entries_in(elisions)
  for first in words {
    for second in words {
      answer = "{Look.plain.notation(first)} {Look.plain.notation(second)}"
      typed = first.text() + second.text()
      for other in words {
        cards = deck_of([answer, Look.plain.notation(other)])
        expect (answer, other, marked(cards, typed).verdict)
          == (answer, other, plain.verdict([[first, second]], [first, second, other], [typed]))
      }
    }
  }
}

// ## Whole decks

type Sketches = List<Sketch> where 1 <= it.size <= 4

fn expect_model_verdicts(
  keyboard: Keyboard,
  list: [Listed],
  drawn: Sketches,
  pick: u8,
  typings: Typings,
  look: Look,
) {
  words = entries(keyboard)
  plain = Model(keyboard, list)
  typist = typist_on(keyboard, list)
  cards = deck_of(drawn.map(sketch => sketch.notation(words)), list)
  allowed = drawn.map(sketch => sketch.answers(words))
  in_deck = words.filter(word => allowed.any(answers => answers.any(answer => answer.has(word))))
  for id, answers in allowed {
    meant = answers[Int(pick) % answers.size]
    for text in typist.tries(meant, typings) {
      // An apostrophe or a hyphen by itself is punctuation.
      typed = unicode.nfc(text).words().map(word => copy word).filter(word => word is not "'" | "-")
      expect (text, marked(cards, look.typed(text), keyboard, id).verdict)
        == (text, plain.verdict(answers, in_deck, typed))
    }
  }
}

test "whole decks of real words agree with the model" (
  keyboard: Keyboard,
  drawn: Sketches,
  pick: u8,
  typings: Typings,
  look: Look,
) {
  expect_model_verdicts(keyboard, [], drawn, pick, typings, look)
}

// "bonit" is a slip in three of these, and spoils the ending of one. "bonitaa" is a missing space,
// a slip, and an edit into another ending. So the verdict turns on which words can replace which.
const rivals = "bonit|o bonita bonite bonita|s a"

test "an ending counts just where its word could stand, whatever the card's shape" (
  sketch: Sketch,
) {
  set_time_limit(120s)
  words = entries_in(rivals)
  plain = Model(:qwerty)
  notation = sketch.notation(words)
  cards = deck_of([notation])
  answers = Set.of(sketch.answers(words)).keys()
  in_deck = words.filter(word => answers.any(answer => answer.has(word)))

  var tries = Set<List<Text>>()
  for answer in answers.first_items(2) + answers.last_items(2) {
    meant = answer.map(word => word.text())
    for start in 0..meant.size {
      for end in start + 1..=meant.size {
        tries.add(meant[..start] + List.filled(end - start, "bonit") + meant[end..])
        if end - start <= 2 { tries.add(meant[..start] + ["bonitaa"] + meant[end..]) }
      }
    }
  }

  for typed in tries {
    expect "{typed} for {notation}: {marked(cards, typed.join(" ")).verdict}"
      == "{typed} for {notation}: {plain.verdict(answers, in_deck, typed)}"
  }
}

// ## With a list of forms

// Many of these are a slip apart, and many of the whole words are short.
table sets(keyboard: Keyboard) -> Str {
  :qwerty  => "verb: -o -ou -i; plural: - -s; gender: -ó -ô; bread: pão pães mão; few: po' pó"
  :spanish => "verb: -o -ó -a -á; plural: - -s; word: él el sí; link: si no ni sino"
  :qwertz  => "adjective: - -e -en -er -es; vowel: -on -ön; word: für tür; link: fürs"
  :azerty  => "past: -é -ée -e; plural: - -s -x; have: ai as a; water: eau eaux; link: où ou ça sa"
  :russian => "case: -а -и -ы -; verb: -ёт -ём; pronoun: он она оно"
}

test "with a list, every single edit of a word without brackets agrees with the model" {
  set_time_limit(120s)
  keyboard = each(Keyboard.all)
  list = listed(sets(keyboard))
  plain = Model(keyboard, list)
  for entry in entries(keyboard) {
    word = Entry { stem: entry.text(), ending: "" }
    cards = deck_of([word.stem], list)
    for typed in typist_on(keyboard).edits(word.stem) {
      words = typed.words().map(each => copy each)  // Dropping the only letter leaves no word.
      expect "{typed} for {word.stem}: {marked(cards, typed, keyboard).verdict}"
        == "{typed} for {word.stem}: {plain.verdict([[word]], [word], words)}"
    }
  }
}

test "with a list, whole decks agree with the model" (
  keyboard: Keyboard,
  drawn: Sketches,
  pick: u8,
  typings: Typings,
  look: Look,
) {
  set_time_limit(120s)
  expect_model_verdicts(keyboard, listed(sets(keyboard)), drawn, pick, typings, look)
}

// ## Accents left off

const accented_words = """
  à día enseñó compañía l'été côté créée œufs größe für lǜ số được ǿl ọ\u{300}rọ\u{300} żółć
  её\u{301} объём мо\u{301}й
  """

const accented_sets = "verb: -o -ó -ía -ia; past: -e -é -ée; plural: - -s; word: a fur ete été"

test "every choice of accents left off agrees with the model, wherever the bracket is" {
  set_time_limit(120s)
  keyboard = each(Keyboard.all)
  list = listed(each("", accented_sets))
  plain = Model(keyboard, list)
  other = Entry { stem: "d'cote", ending: "" }
  for id, text in accented_words.words().list() {
    look = Look.all[id % Look.all.size]
    tries = Model(:qwerty).lacking_accents(text) + Model(:russian).lacking_accents(text)
    expect not tries.is_empty()
    for letters in 0..=unicode.grapheme_count(text) {
      stem = unicode.first_graphemes(text, letters)
      word = Entry { stem, ending: text[stem.size..] }
      cards = deck_of([look.notation(word), other.stem], list)
      for typed in tries {
        expect (word, typed, marked(cards, look.typed(typed), keyboard).verdict)
          == (word, typed, plain.verdict([[word]], [word, other], [typed]))
      }
    }
  }
}

test "every single edit of a word that has lost its accents agrees with the model" {
  set_time_limit(120s)
  keyboard = each(Keyboard.all)
  plain = Model(keyboard)
  for word in entries(keyboard) {
    cards = deck_of([Look.plain.notation(word)])
    for typed in plain.lacking_accents(word.text())
        .flat_map(lacking => typist_on(keyboard).edits(lacking)) {
      expect (word, typed, marked(cards, typed, keyboard).verdict)
        == (word, typed, plain.verdict([[word]], [word], [typed]))
    }
  }
}

// A plain letter, the same with an accent, and another. In words of these, a letter that has lost
// its accent is easily taken for the one beside it.
table look_alikes(keyboard: Keyboard) -> Str {
  :qwerty  => "o ố p"
  :spanish => "i í o"
  :qwertz  => "s ß e"
  :azerty  => "e é s"
  :russian => "а а\u{301} п"
}

// Returns every run of up to this many of them, starting with the empty one.
fn runs(keyboard: Keyboard, max_letters: Size) -> List<Text> {
  var found: List<Text> = [""]
  for _ in 0..max_letters {
    found = [""] + found.flat_map(run => look_alikes(keyboard).words().map(last => run + last))
  }

  found
}

test "only the exact ending may follow a stem, whichever of its accents are typed" {
  set_time_limit(120s)
  keyboard = each(Keyboard.all)
  plain = Model(keyboard)
  for stem in runs(keyboard, 3)[1..] {
    for ending in runs(keyboard, 2)[1..] {
      cards = deck_of(["{stem}[{ending}]"])
      for typed_stem in plain.lacking_accents(stem) + [stem] {
        for rest in runs(keyboard, 2) {
          (typed, meant) = (typed_stem + rest, stem + ending)
          expected = if rest != ending {
            "wrong: {meant}\n  {typed} for {meant} (wrong ending)\n"
          } else if typed_stem != stem {
            "typo: {meant}\n  {typed} for {meant} (an accent)\n"
          } else {
            "correct\n"
          }

          expect wording.feedback(marked(cards, typed, keyboard)) == expected
        }
      }
    }
  }
}

// Returns each pair of different endings.
fn ending_pairs(keyboard: Keyboard) -> List<(Text, Text)> {
  endings = runs(keyboard, 2)
  endings.flat_map(
    own => endings.filter(other => other != own).map(other => (copy own, copy other))
  )
}

// It's long enough for a slip, and ends in an accent.
fn long_stem(keyboard: Keyboard) -> Text {
  letters = runs(keyboard, 1)
  letters[3].repeat(3) + letters[2]
}

test "a deck's word or another form agrees with the model, whichever accents it lacks" {
  set_time_limit(120s)
  keyboard = each(Keyboard.all)
  for (own, other) in ending_pairs(keyboard) {
    for (joiner, sets) in [("", ""), ("", "any: -{own} -{other}"), ("'", "any: {own} {other}")] {
      stem = long_stem(keyboard) + joiner
      plain = Model(keyboard, listed(sets))
      both = entries_in("{stem}{own} {stem}{other}")
      words = if sets.is_empty() { both[..] } else { both[..1] }
      cards = deck_of(words.map(word => word.text()), listed(sets))
      for typed in plain.lacking_accents(stem + other) {
        expect "{typed} for {stem}{own}, {sets}: {marked(cards, typed, keyboard).verdict}"
          == "{typed} for {stem}{own}, {sets}: {plain.verdict([[words[0]]], words, [typed])}"
      }
    }
  }
}

test "of a card's two words, the one that only lacks accents is always shown" {
  set_time_limit(120s)
  keyboard = each(Keyboard.all)
  plain = Model(keyboard)
  for (own, other) in ending_pairs(keyboard) {
    (meant, near) = (long_stem(keyboard) + own, long_stem(keyboard) + other)
    as_near = plain.lacking_accents(near) + [near]
    for answer in [
      "{near}/{meant}",
      "{meant}/{near}",
      "{near}; {meant}",
      "({meant}) {near}; {meant}",
    ] {
      cards = deck_of([answer])
      for typed in plain.lacking_accents(meant).filter(lacking => not as_near.has(lacking)) {
        expect wording.feedback(marked(cards, typed, keyboard))
          == "typo: {meant}\n  {typed} for {meant} (an accent)\n"
      }
    }
  }
}
