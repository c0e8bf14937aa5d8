// Generates cards, and ways to mistype their answers, for the tests that compare marks with a
// model.
import unicode
import ./model { Entry, Model }

// ## Words

// Reads words that are written as in "perro habl|o", where a | comes before a protected ending.
pub fn entries_in(list: Str) -> List<Entry> {
  list.words().map(word => {
    (stem, ending) = word.cut('|')
    Entry { stem, ending: ending else "" }
  })
}

// Ways to write a word that should make no difference.
pub table Look | opening: Str | closing: Str | is_upper: Bool | is_decomposed: Bool {
  plain        | ""           | ""           | false          | false
  shouted      | "¡"          | "!"          | true           | false
  decomposed   | ""           | ","          | false          | true
  asked        | "¿"          | "?"          | true           | true
  quoted       | "\""         | ".\""        | false          | false
  typeset      | "«\u{200b}"  | "…»"         | false          | false
}

fn Look.letters(self, text: Str) -> Text {
  if self == :typeset { return text.replace("'", "’").replace("-", "\u{2011}") }
  cased = if @is_upper { unicode.upper(text.replace("ß", "ẞ")) } else { copy text }
  if @is_decomposed { unicode.nfd(cased) } else { cased }
}

pub fn Look.typed(self, word: Str) -> Text { "{@opening}{@letters(word)}{@closing}" }

pub fn Look.notation(self, word: Entry) -> Text {
  @typed(if word.ending.is_empty() { word.stem } else { "{word.stem}[{word.ending}]" })
}

// ## Cards

pub data Pick { entry: u8, look: Look }
type Choice = List<Pick> where 1 <= it.size <= 2
type Run = List<Choice> where it.size <= 2
data Wording { before: Run, first: Choice, between: Run, rest: Run }
type Wordings = List<Wording> where 1 <= it.size <= 2

// The shape of a card's answer. Its picks are filled from whichever words a test gives it.
pub data Sketch { wordings: Wordings }

pub fn Pick.among(self, words: [Entry]) -> Entry { words[Int(@entry) % words.size] }

// Returns each run of words, and whether it's optional.
fn Wording.runs(self) -> List<(Run, Bool)> {
  all: List<(Run, Bool)> = [(@before, true), ([@first], false), (@between, true), (@rest, false)]
  all.filter(((run, _)) => not run.is_empty())
}

// The shortest words go first, since after a long one they would be refused as endings.
fn choice_notation(choice: Choice, words: [Entry]) -> Text {
  picks = choice.sorted_by(pick => min(pick.among(words).letters(), 3))
  picks.map(pick => pick.look.notation(pick.among(words))).join("/")
}

fn Wording.notation(self, words: [Entry]) -> Text {
  @runs()
    .map(((run, is_optional)) => {
      choices = run.map(choice => choice_notation(choice, words))
      if is_optional { "({choices.join(" ")})" } else { choices.join(" ") }
    })
    .join(" ")
}

fn Wording.answers(self, words: [Entry]) -> List<List<Entry>> {
  var answers: List<List<Entry>> = [[]]
  for (run, is_optional) in @runs() {
    var longer = copy answers
    for choice in run {
      longer = longer.flat_map(start => choice.map(pick => start + [pick.among(words)]))
    }

    answers = if is_optional { longer + answers } else { longer }
  }

  answers
}

pub fn Sketch.notation(self, words: [Entry]) -> Text {
  @wordings.map(wording => wording.notation(words)).join(";")
}

// Writes out every answer that the card allows.
pub fn Sketch.answers(self, words: [Entry]) -> List<List<Entry>> {
  @wordings.flat_map(wording => wording.answers(words))
}

// ## Typed answers

pub type Typing =
  | slipped(u16)
  | edited(u16)
  | lacking_accents(u8)
  | no_space
  | left_out
  | instead(Pick)
  | and_then(Pick)
  | exactly

// There's one for each word of a sketch's longest answer.
pub type Typings = [Typing; 7]

// Wrong words come from `words`, and wrong letters from `letters`. The model picks out the slips.
pub data Typist { words: List<Entry>, letters: List<Char>, model: Model }

// Returns the word after each single edit.
pub fn Typist.edits(self, text: Str) -> List<Text> {
  word = text.char_list()
  var edited = List<List<Char>>()
  for at in 0..word.size { edited.push(word[..at] + word[at + 1..]) }
  for at in 1..word.size {
    edited.push(word[..at - 1] + [word[at], word[at - 1]] + word[at + 1..])
  }

  for letter in @letters {
    for at in 0..word.size { edited.push(word[..at] + [letter] + word[at + 1..]) }
    for at in 0..=word.size { edited.push(word[..at] + [letter] + word[at..]) }
  }

  edited.map(chars => unicode.nfc(chars.map(c => "{c}").join("")))
}

// Many of these land in an ending, or on another word of the deck.
pub fn Typist.slips(self, word: Entry) -> List<Text> {
  @edits(word.text()).filter(edited => @model.is_slip(word, edited))
}

fn Typist.type_out(self, word: Entry, typing: Typing) -> Text {
  text = word.text()
  match typing {
    :slipped(n) => {
      slips = @slips(word)
      if slips.is_empty() { "{text} " } else { "{one_of(slips, n)} " }
    }
    :edited(n) => "{one_of(@edits(text), n)} "
    :lacking_accents(n) => "{one_of(@model.lacking_accents(text) + [text], n)} "
    :no_space => text
    :left_out => ""
    :instead(pick) => "{pick.among(@words).text()} "
    :and_then(pick) => "{text} {pick.among(@words).text()} "
    :exactly => "{text} "
  }
}

fn one_of(texts: [Text], n: Int) -> Str { texts[n % texts.size] }

// Most random typings are plainly wrong, so one or two at a time are also tried.
pub fn Typist.tries(self, meant: [Entry], typings: Typings) -> List<Text> {
  exact = meant.map(word => @type_out(word, :exactly))
  mistyped = List.filled_by(meant.size, at => @type_out(meant[at], typings[at]))
  var tries = [exact, mistyped].map(pieces => pieces.join(""))
  for start in 0..meant.size {
    for end in start + 1..=min(start + 2, meant.size) {
      tries.push((exact[..start] + mistyped[start..end] + exact[end..]).join(""))
    }
  }

  tries
}
