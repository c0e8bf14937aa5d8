// The learner's cards, the words that are on them, and the forms that those words take.
import csv
import ./accents { AccentIndex, lacks_accents }
import ./answer { Answer, is_on_card }
import ./forms { Forms }
import ./keyboard { Keyboard }
import ./notation
import ./sheet
import ./spelling { has_part }

pub data Card { id: Text, prompt: Text, answer: Answer }

// These give the id of the first card that has each word, and each part of a word.
type Index {
  words: Map<Text, Text> = Map(),
  parts: Map<Text, Text> = Map(),
  accents: AccentIndex = AccentIndex(),
}
  claim every word: Text { @accents.has(word) == @words.has(word) }
  claim every part: Text {
    @parts.has(part) == any word, _ in @words { has_part(word, part) }
  }

fn Index.add(edit self, word: Str, card: Str) {
  claim every text: Text { @words.has(text) == ((old @words).has(text) or text == word) }

  if @words.has(word) { return }

  @words[word] = card
  @accents.add(word)
  parts = spelling.parts(word)
  for done, part in parts {
    invariant every text: Text {
      @parts.has(text) == ((old @parts).has(text) or parts[..done].has(text))
    }

    _ = @parts.get_or_insert(part, card)
  }
}

// `cards` is by id, in the file's order.
pub type Deck {
  pub readonly cards: Map<Text, Card> = Map(),
  pub readonly forms: Forms,
  index: Index = Index {},
}
  // No word of any card is missing from the index.
  claim every word: Text {
    if is_on_a_card(@cards, word) { @index.words.has(word) }
  }

  // Nor does it have any others, which would make slips into mistakes.
  claim every word, _ in @index.words { is_on_a_card(@cards, word) }

spec fn is_on_a_card(cards: Map<Text, Card>, text: Str) -> Bool {
  any _, card in cards { is_on_card(card.answer, text) }
}

pub spec fn is_in_deck(deck: Deck, text: Str) -> Bool { is_on_a_card(deck.cards, text) }

pub spec fn is_part_in_deck(deck: Deck, part: Str) -> Bool {
  any word: Text { is_in_deck(deck, word) and has_part(word, part) }
}

pub spec fn lacks_accents_of_deck_word(deck: Deck, keyboard: Keyboard, typed: Str) -> Bool {
  any word: Text {
    is_in_deck(deck, word) and lacks_accents(keyboard, word, typed)
  }
}

// Returns the id of the first card that has this word anywhere in its answer.
pub fn Deck.card_with(self, word: Str) -> Str? {
  claim (result is not none) == is_in_deck(self, word)

  @index.words.get(word)
}

// Returns the id of the first card that has this as a part of any word in its answer.
pub fn Deck.card_with_part(self, part: Str) -> Str? {
  claim (result is not none) == is_part_in_deck(self, part)

  @index.parts.get(part)
}

// Returns the id of the first card that has a word whose accents the typed one lacks.
pub fn Deck.card_with_accented(self, keyboard: Keyboard, typed: Str) -> Str? {
  claim (result is not none) == lacks_accents_of_deck_word(self, keyboard, typed)

  words = @index.accents.restore(keyboard, typed)
  @index.words.get(try words.first())
}

fn Deck.add(edit self, take card: Card) {
  require not @cards.has(card.id)

  for word in card.answer.words() { @index.add(word.text, card.id) }
  @cards[card.id] = card
}

pub data InvalidCard { line: Size, reason: Text }

InvalidCard is Shown {
  fn text(self) -> Text { "line {@line}: {@reason}" }
}

data Row { id: Text, prompt: Text, answer: Text }

Row is csv.Csv

pub fn read(text: Str, take forms: Forms = Forms()) -> Deck {
  claim if succeeds { identical(result.forms, old forms) }

  var deck = Deck { forms }
  for (line, row) in sheet.read<Row>(text) {
    if row.id.is_empty() { fail InvalidCard { line, reason: "the card has no id" } }
    if deck.cards.has(row.id) {
      fail InvalidCard { line, reason: "an earlier card has the id {row.id}" }
    }

    answer = notation.parse(row.answer) catch e { fail InvalidCard { line, reason: e.message } }
    deck.add(Card { id: row.id, prompt: row.prompt, answer })
  }

  deck
}
