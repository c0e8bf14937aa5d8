// These tests go from a deck's text to the verdict, in real languages and on every keyboard. The
// program gets words with capitals, punctuation and loose accents, and the model gets them plain.
import unicode
import ./fixtures { Listed, deck_of, listed, marked }
import ./keyboard { Keyboard }
import ./keys
import ./model { Entry, Model }
import ./wording

// A | comes before a protected ending. Many of the words are one edit apart, and many have a letter
// of several bytes before or after the |.
table vocabulary(keyboard: Keyboard) -> Str {
  :qwerty  => "fal|o fal|ou avó avô irmã irmã|s cora|ção pão żółt|y żółt|ą việt hǣl|an 1984 犬が好|き"
  :spanish => "habl|o habl|ó hablo |está esta año|s niñ|o niñ|a perro pero él sí si no sino"
  :qwertz  => "schön schon schön|e größ|er groß|e maße masse für tür tür|en |über zähl|t zahl|t"
  :azerty  => "cré|é cré|ée cré|e l'eau l'homm|e peut-être œuf|s où ou ça été a |a-t-il côte côté"
  :russian => "собак|а собак|и соба\u{301}к|а рук|а\u{301} она\u{301} она ёлк|а мойка объём ид|ёт"
}

// These have four characters or more, but fewer letters.
const short_words = "j'ai t'a|s j|'ai po' 'em o'1 4'x м'яч я\u{301}'ю 10km n-te а-ля"

fn entries(keyboard: Keyboard) -> List<Entry> { entries_in("{vocabulary(keyboard)} {short_words}") }

fn entries_in(list: Str) -> List<Entry> {
  list.words().map(word => {
    (stem, ending) = word.cut('|')
    Entry { stem, ending: ending else "" }
  })
}

// Ways to write a word that should make no difference.
table Look   | opening: Str | closing: Str | is_upper: Bool | is_decomposed: Bool {
  plain      | ""           | ""           | false          | false
  shouted    | "¡"          | "!"          | true           | false
  decomposed | ""           | ","          | false          | true
  asked      | "¿"          | "?"          | true           | true
  quoted     | "\""         | ".\""        | false          | false
  typeset    | "«\u{200b}"  | "…»"         | false          | false
}

fn Look.letters(self, text: Str) -> Text {
  if self == :typeset { return text.replace("'", "’").replace("-", "\u{2011}") }
  cased = if @is_upper { unicode.upper(text.replace("ß", "ẞ")) } else { copy text }
  if @is_decomposed { unicode.nfd(cased) } else { cased }
}

fn Look.typed(self, word: Str) -> Text { "{@opening}{@letters(word)}{@closing}" }

fn Look.notation(self, word: Entry) -> Text {
  @typed(if word.ending.is_empty() { word.stem } else { "{word.stem}[{word.ending}]" })
}

// Returns the word after each edit that uses a key, one of the language's letters or a stray one.
fn edits(keyboard: Keyboard, text: Str) -> List<Text> {
  var letters = Set.of(keys.neighbors(keyboard).keys())
  letters.extend("éж7\u{300}\u{301}".char_list())
  for entry in entries(keyboard) { letters.extend(entry.text().char_list()) }

  word = text.char_list()
  var edited = List<List<Char>>()
  for at in 0..word.size { edited.push(word[..at] + word[at + 1..]) }
  for at in 1..word.size {
    edited.push(word[..at - 1] + [word[at], word[at - 1]] + word[at + 1..])
  }

  for letter in letters {
    for at in 0..word.size { edited.push(word[..at] + [letter] + word[at + 1..]) }
    for at in 0..=word.size { edited.push(word[..at] + [letter] + word[at..]) }
  }

  edited.map(chars => unicode.nfc(chars.map(c => "{c}").join("")))
}

test "a word is correct and keeps its ending, however it's written and typed" {
  keyboard = each(Keyboard.all)
  for word in entries(keyboard) {
    for written in Look.all {
      cards = deck_of([written.notation(word)])
      read = cards.cards["0"].answer.words()
      expect read.map(each => (each.stem().utf8_lossy(), each.ending().utf8_lossy()))
        == [(word.stem, word.ending)]
      for look in Look.all {
        expect marked(cards, look.typed(word.text()), keyboard).verdict == :correct
      }
    }
  }
}

test "another card's word is wrong, however it's written and typed" {
  keyboard = each(Keyboard.all)
  words = entries(keyboard)
  for at, written in Look.all {
    look = Look.all[(at + 1) % Look.all.size]
    cards = deck_of(words.map(word => written.notation(word)))
    for id, word in words {
      for other in words.filter(other => other.text() != word.text()) {
        expect marked(cards, look.typed(other.text()), keyboard, id).verdict == :wrong
      }
    }
  }
}

test "every single edit of every real word agrees with the model" {
  set_time_limit(120s)
  keyboard = each(Keyboard.all)
  plain = Model(keyboard)
  for id, word in entries(keyboard) {
    cards = deck_of([Look.all[id % Look.all.size].notation(word)])
    for at, edited in edits(keyboard, word.text()) {
      typed = Look.all[at % Look.all.size].typed(edited)
      expect (word, typed, marked(cards, typed, keyboard).verdict)
        == (word, typed, plain.verdict([[word]], [word], [edited]))
    }
  }
}

// ## Words with apostrophes

// A slip in one of these, or a missing space after it, often gives a part of another.
const elisions = """
  l'ami amie ami|s d'amie ange l'angle lame la l'a qu'elle quelle que l' quel'un po' bien
  aujourd'hui huit grand-père pères
  """

test "every slip agrees with the model, whichever other word is in the deck" {
  set_time_limit(120s)
  keyboard = each(Keyboard.qwerty, Keyboard.azerty)  // Only azerty has a key for the apostrophe.
  plain = Model(keyboard)
  words = entries_in(elisions)
  for word in words {
    slips = edits(keyboard, word.text()).filter(edited => plain.is_slip(word, edited))
    for id, other in words {
      look = Look.all[id % Look.all.size]
      cards = deck_of([look.notation(word), look.notation(other)])
      for typed in slips {
        expect (word, other, typed, marked(cards, typed, keyboard).verdict)
          == (word, other, typed, plain.verdict([[word]], [word, other], [typed]))
      }
    }
  }
}

test "every missing space agrees with the model, whichever other word is in the deck" {
  set_time_limit(120s)
  plain = Model(:qwerty)
  words = entries_in(elisions)
  for first in words {
    for second in words {
      answer = "{Look.plain.notation(first)} {Look.plain.notation(second)}"
      typed = first.text() + second.text()
      for other in words {
        cards = deck_of([answer, Look.plain.notation(other)])
        expect (answer, other, marked(cards, typed).verdict)
          == (answer, other, plain.verdict([[first, second]], [first, second, other], [typed]))
      }
    }
  }
}

// ## Whole decks

data Pick { entry: u8, look: Look }
type Choice = List<Pick> where 1 <= it.size <= 2
type Run = List<Choice> where it.size <= 2
data Wording { before: Run, first: Choice, between: Run, rest: Run }
type Sketch = List<Wording> where 1 <= it.size <= 2
type Sketches = List<Sketch> where 1 <= it.size <= 4

fn Pick.among(self, words: [Entry]) -> Entry { words[Int(@entry) % words.size] }

// Returns each run of words, and whether it's optional.
fn Wording.runs(self) -> List<(Run, Bool)> {
  all: List<(Run, Bool)> = [(@before, true), ([@first], false), (@between, true), (@rest, false)]
  all.filter(((run, _)) => not run.is_empty())
}

// The shortest words go first, since after a long one they would be refused as endings.
fn choice_notation(choice: Choice, words: [Entry]) -> Text {
  picks = choice.sorted_by(pick => min(pick.among(words).letters(), 3))
  picks.map(pick => pick.look.notation(pick.among(words))).join("/")
}

fn Wording.notation(self, words: [Entry]) -> Text {
  @runs()
    .map(((run, is_optional)) => {
      choices = run.map(choice => choice_notation(choice, words))
      if is_optional { "({choices.join(" ")})" } else { choices.join(" ") }
    })
    .join(" ")
}

fn Wording.answers(self, words: [Entry]) -> List<List<Entry>> {
  var answers: List<List<Entry>> = [[]]
  for (run, is_optional) in @runs() {
    var longer = copy answers
    for choice in run {
      longer = longer.flat_map(start => choice.map(pick => start + [pick.among(words)]))
    }

    answers = if is_optional { longer + answers } else { longer }
  }

  answers
}

type Typing = slipped(u16) | edited(u16) | barer(u8) | no_space | left_out | instead(Pick) | exactly

fn type_out(keyboard: Keyboard, plain: Model, word: Entry, typing: Typing) -> Text {
  match typing {
    :slipped(n) => {
      // Many of these land in an ending, or on another word of the deck.
      slips = edits(keyboard, word.text()).filter(edited => plain.is_slip(word, edited))
      if slips.is_empty() { "{word.text()} " } else { "{slips[Int(n) % slips.size]} " }
    }
    :edited(n) => {
      all = edits(keyboard, word.text())
      "{all[Int(n) % all.size]} "
    }
    :barer(n) => {
      all = plain.barer_words(word.text()) + [word.text()]
      "{all[Int(n) % all.size]} "
    }
    :no_space => word.text()
    :left_out => ""
    :instead(pick) => "{pick.among(entries(keyboard)).text()} "
    :exactly => "{word.text()} "
  }
}

fn expect_model_verdicts(
  keyboard: Keyboard,
  list: [Listed],
  sketches: Sketches,
  pick: u8,
  typings: [Typing; 7],
  look: Look,
) {
  words = entries(keyboard)
  plain = Model(keyboard, list)
  notations = sketches.map(sketch => sketch.map(each => each.notation(words)).join(";"))
  cards = deck_of(notations, list)
  allowed = sketches.map(sketch => sketch.flat_map(each => each.answers(words)))
  in_deck = words.filter(word => allowed.any(answers => answers.any(answer => answer.has(word))))
  for id, answers in allowed {
    meant = answers[Int(pick) % answers.size]
    exact = meant.map(word => type_out(keyboard, plain, word, :exactly))
    mistyped = List.filled_by(meant.size, at => type_out(keyboard, plain, meant[at], typings[at]))

    // Most random typings are plainly wrong, so one or two at a time are also tried.
    var tries = [exact, mistyped].map(pieces => pieces.join(""))
    for start in 0..meant.size {
      for end in start + 1..=min(start + 2, meant.size) {
        tries.push((exact[..start] + mistyped[start..end] + exact[end..]).join(""))
      }
    }

    for text in tries {
      // An apostrophe or a hyphen by itself is punctuation.
      typed = unicode.nfc(text).words().map(word => copy word).filter(word => word is not "'" | "-")
      expect (text, marked(cards, look.typed(text), keyboard, id).verdict)
        == (text, plain.verdict(answers, in_deck, typed))
    }
  }
}

test "whole decks of real words agree with the model" (
  keyboard: Keyboard,
  sketches: Sketches,
  pick: u8,
  typings: [Typing; 7],
  look: Look,
) {
  expect_model_verdicts(keyboard, [], sketches, pick, typings, look)
}

// "bonit" is a slip in three of these, and spoils the ending of one. "bonitaa" is a missing space,
// a slip, and an edit into another ending. So the verdict turns on which words can replace which.
const rivals = "bonit|o bonita bonite bonita|s a"

test "an ending counts just where its word could stand, whatever the card's shape" (
  sketch: Sketch,
) {
  set_time_limit(120s)
  words = entries_in(rivals)
  plain = Model(:qwerty)
  notation = sketch.map(each => each.notation(words)).join(";")
  cards = deck_of([notation])
  answers = Set.of(sketch.flat_map(each => each.answers(words))).keys()
  in_deck = words.filter(word => answers.any(answer => answer.has(word)))

  var tries = Set<List<Text>>()
  for answer in answers.first_items(2) + answers.last_items(2) {
    meant = answer.map(word => word.text())
    for start in 0..meant.size {
      for end in start + 1..=meant.size {
        tries.add(meant[..start] + List.filled(end - start, "bonit") + meant[end..])
        if end - start <= 2 { tries.add(meant[..start] + ["bonitaa"] + meant[end..]) }
      }
    }
  }

  for typed in tries {
    expect "{typed} for {notation}: {marked(cards, typed.join(" ")).verdict}"
      == "{typed} for {notation}: {plain.verdict(answers, in_deck, typed)}"
  }
}

// ## With a list of forms

// Many of these are a slip apart, and many of the whole words are short.
table sets(keyboard: Keyboard) -> Str {
  :qwerty  => "verb: -o -ou -i; plural: - -s; gender: -ó -ô; bread: pão pães mão; few: po' pó"
  :spanish => "verb: -o -ó -a -á; plural: - -s; word: él el sí; link: si no ni sino"
  :qwertz  => "adjective: - -e -en -er -es; vowel: -on -ön; word: für tür; link: fürs"
  :azerty  => "past: -é -ée -e; plural: - -s -x; have: ai as a; water: eau eaux; link: où ou ça sa"
  :russian => "case: -а -и -ы -; verb: -ёт -ём; pronoun: он она оно"
}

test "with a list, every single edit of a word without brackets agrees with the model" {
  set_time_limit(120s)
  keyboard = each(Keyboard.all)
  list = listed(sets(keyboard))
  plain = Model(keyboard, list)
  for entry in entries(keyboard) {
    word = Entry { stem: entry.text(), ending: "" }
    cards = deck_of([word.stem], list)
    for typed in edits(keyboard, word.stem) {
      words = typed.words().map(each => copy each)  // Dropping the only letter leaves no word.
      expect "{typed} for {word.stem}: {marked(cards, typed, keyboard).verdict}"
        == "{typed} for {word.stem}: {plain.verdict([[word]], [word], words)}"
    }
  }
}

test "with a list, whole decks agree with the model" (
  keyboard: Keyboard,
  sketches: Sketches,
  pick: u8,
  typings: [Typing; 7],
  look: Look,
) {
  set_time_limit(120s)
  expect_model_verdicts(keyboard, listed(sets(keyboard)), sketches, pick, typings, look)
}

// ## Accents left off

const accented_words = """
  à día enseñó compañía l'été côté créée œufs größe für lǜ số được ǿl ọ\u{300}rọ\u{300} żółć
  её\u{301} объём мо\u{301}й
  """

const accented_sets = "verb: -o -ó -ía -ia; past: -e -é -ée; plural: - -s; word: a fur ete été"

test "every choice of accents left off agrees with the model, wherever the bracket is" {
  set_time_limit(120s)
  keyboard = each(Keyboard.all)
  list = listed(each("", accented_sets))
  plain = Model(keyboard, list)
  other = Entry { stem: "d'cote", ending: "" }
  for id, text in accented_words.words().list() {
    look = Look.all[id % Look.all.size]
    tries = Model(:qwerty).barer_words(text) + Model(:russian).barer_words(text)
    expect not tries.is_empty()
    for letters in 0..=unicode.grapheme_count(text) {
      stem = unicode.first_graphemes(text, letters)
      word = Entry { stem, ending: text[stem.size..] }
      cards = deck_of([look.notation(word), other.stem], list)
      for typed in tries {
        expect (word, typed, marked(cards, look.typed(typed), keyboard).verdict)
          == (word, typed, plain.verdict([[word]], [word, other], [typed]))
      }
    }
  }
}

test "every single edit of a word that has lost its accents agrees with the model" {
  set_time_limit(120s)
  keyboard = each(Keyboard.all)
  plain = Model(keyboard)
  for word in entries(keyboard) {
    cards = deck_of([Look.plain.notation(word)])
    for typed in plain.barer_words(word.text()).flat_map(barer => edits(keyboard, barer)) {
      expect (word, typed, marked(cards, typed, keyboard).verdict)
        == (word, typed, plain.verdict([[word]], [word], [typed]))
    }
  }
}

// A plain letter, the same with an accent, and another. In words of these, a letter that has lost
// its accent is easily taken for the one beside it.
table look_alikes(keyboard: Keyboard) -> Str {
  :qwerty  => "o ố p"
  :spanish => "i í o"
  :qwertz  => "s ß e"
  :azerty  => "e é s"
  :russian => "а а\u{301} п"
}

// Returns every run of up to this many of them, starting with the empty one.
fn runs(keyboard: Keyboard, max_letters: Size) -> List<Text> {
  var found: List<Text> = [""]
  for _ in 0..max_letters {
    found = [""] + found.flat_map(run => look_alikes(keyboard).words().map(last => run + last))
  }

  found
}

test "only the exact ending may follow a stem, whichever of its accents are typed" {
  set_time_limit(120s)
  keyboard = each(Keyboard.all)
  plain = Model(keyboard)
  for stem in runs(keyboard, 3)[1..] {
    for ending in runs(keyboard, 2)[1..] {
      cards = deck_of(["{stem}[{ending}]"])
      for typed_stem in plain.barer_words(stem) + [stem] {
        for rest in runs(keyboard, 2) {
          (typed, meant) = (typed_stem + rest, stem + ending)
          expected = if rest != ending {
            "wrong: {meant}\n  {typed} for {meant} (wrong ending)\n"
          } else if typed_stem != stem {
            "typo: {meant}\n  {typed} for {meant} (an accent)\n"
          } else {
            "correct\n"
          }

          expect wording.feedback(marked(cards, typed, keyboard)) == expected
        }
      }
    }
  }
}

// Returns each pair of different endings.
fn ending_pairs(keyboard: Keyboard) -> List<(Text, Text)> {
  endings = runs(keyboard, 2)
  endings.flat_map(
    own => endings.filter(other => other != own).map(other => (copy own, copy other))
  )
}

// It's long enough for a slip, and ends in an accent.
fn long_stem(keyboard: Keyboard) -> Text {
  letters = runs(keyboard, 1)
  letters[3].repeat(3) + letters[2]
}

test "a deck's word or another form agrees with the model, whichever accents it lacks" {
  set_time_limit(120s)
  keyboard = each(Keyboard.all)
  for (own, other) in ending_pairs(keyboard) {
    for (joiner, sets) in [("", ""), ("", "any: -{own} -{other}"), ("'", "any: {own} {other}")] {
      stem = long_stem(keyboard) + joiner
      plain = Model(keyboard, listed(sets))
      both = entries_in("{stem}{own} {stem}{other}")
      words = if sets.is_empty() { both[..] } else { both[..1] }
      cards = deck_of(words.map(word => word.text()), listed(sets))
      for typed in plain.barer_words(stem + other) {
        expect "{typed} for {stem}{own}, {sets}: {marked(cards, typed, keyboard).verdict}"
          == "{typed} for {stem}{own}, {sets}: {plain.verdict([[words[0]]], words, [typed])}"
      }
    }
  }
}

test "of a card's two words, the one that only lacks accents is always shown" {
  set_time_limit(120s)
  keyboard = each(Keyboard.all)
  plain = Model(keyboard)
  for (own, other) in ending_pairs(keyboard) {
    (meant, near) = (long_stem(keyboard) + own, long_stem(keyboard) + other)
    as_near = plain.barer_words(near) + [near]
    for answer in [
      "{near}/{meant}",
      "{meant}/{near}",
      "{near}; {meant}",
      "({meant}) {near}; {meant}",
    ] {
      cards = deck_of([answer])
      for typed in plain.barer_words(meant).filter(barer => not as_near.has(barer)) {
        expect wording.feedback(marked(cards, typed, keyboard))
          == "typo: {meant}\n  {typed} for {meant} (an accent)\n"
      }
    }
  }
}
