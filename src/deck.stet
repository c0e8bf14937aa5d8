// The learner's cards, and the words that are on them.
import csv
import ./answer { Answer, is_on_card }
import ./notation
import ./sheet
import ./spelling { has_part, parts }

pub data Card { id: Text, prompt: Text, answer: Answer }

pub type Deck {
  pub readonly cards: Map<Text, Card> = Map(),  // by id, in the file's order
  owners: Map<Text, Text> = Map(),              // the first card that has each word
  part_owners: Map<Text, Text> = Map(),         // the first card that has each part of a word
}
  // No word of any card is missing from the index.
  claim every word: Text {
    if is_on_a_card(@cards, word) { @owners.has(word) }
  }

  // Nor does it have any others, which would make slips into mistakes.
  claim every word, _ in @owners { is_on_a_card(@cards, word) }

  // The same goes for the words' parts.
  claim every part: Text { @part_owners.has(part) == is_part_on_a_card(@cards, part) }

spec fn is_on_a_card(cards: Map<Text, Card>, text: Str) -> Bool {
  any _, card in cards { is_on_card(card.answer, text) }
}

spec fn is_part_on_a_card(cards: Map<Text, Card>, part: Str) -> Bool {
  any word: Text { is_on_a_card(cards, word) and has_part(word, part) }
}

pub spec fn is_in_deck(deck: Deck, text: Str) -> Bool { is_on_a_card(deck.cards, text) }

pub spec fn is_part_in_deck(deck: Deck, part: Str) -> Bool { is_part_on_a_card(deck.cards, part) }

// Returns the id of the first card that has this word anywhere in its answer.
pub fn Deck.card_with(self, word: Str) -> Str? {
  claim (result is not none) == is_in_deck(self, word)

  @owners.get(word)
}

// Returns the id of the first card that has this as a part of any word in its answer.
pub fn Deck.card_with_part(self, part: Str) -> Str? {
  claim (result is not none) == is_part_in_deck(self, part)

  @part_owners.get(part)
}

fn Deck.add(edit self, take card: Card) {
  require not @cards.has(card.id)

  for word in card.answer.words() {
    _ = @owners.get_or_insert(word.text, card.id)
    for part in parts(word.text) { _ = @part_owners.get_or_insert(part, card.id) }
  }

  @cards[card.id] = card
}

pub data InvalidCard { line: Size, reason: Text }

InvalidCard is Shown {
  fn text(self) -> Text { "line {@line}: {@reason}" }
}

data Row { id: Text, prompt: Text, answer: Text }

Row is csv.Csv

pub fn read(text: Str) -> Deck {
  var deck = Deck {}
  for (line, row) in sheet.read<Row>(text) {
    if row.id.is_empty() { fail InvalidCard { line, reason: "the card has no id" } }
    if deck.cards.has(row.id) {
      fail InvalidCard { line, reason: "an earlier card has the id {row.id}" }
    }

    answer = notation.parse(row.answer) catch e { fail InvalidCard { line, reason: e.message } }
    deck.add(Card { id: row.id, prompt: row.prompt, answer })
  }

  deck
}
