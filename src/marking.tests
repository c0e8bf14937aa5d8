import ./old_check

// Marks an answer to the first card of a deck with these answers.
fn marked(answers: [Str], typed: Str) -> Mark {
  var text = "id,prompt,answer\n"
  for id, answer in answers { text.add("{id},,{answer}\n") }
  cards = deck.read(text)
  card = cards.cards.get("0") else panic("the card is missing")
  mark(cards, card.answer, :qwerty, old_check.words(typed))
}

fn verdict(answers: [Str], typed: Str) -> Verdict { marked(answers, typed).verdict }

test "an allowed answer is correct, even if another card has it too" {
  expect verdict(["(el) coche/auto", "auto"], each("auto", "El  coche!")) == :correct
}

test "each word may have a slip" {
  expect verdict(["(el) coche/auto roj[o]"], each("el cpche rpjo", "atuo rojo")) == :typo
}

test "one mistake outweighs any slips" {
  expect verdict(["(el) coche roj[o]"], each("cpche roja", "la cpche rojo", "cpche", "")) == :wrong
}

test "a missing space is let off if it's the only slip" {
  expect verdict(["(el) coche roj[o]"], each("elcoche rojo", "cocherojo")) == :typo
  expect verdict(["(el) coche roj[o]"], each("elcpche rojo", "elcoche rpjo", "cocheroja")) == :wrong
}

test "another card's word is wrong, alone or among others" {
  expect verdict(["(el) perro"], each("pero", "el pero")) == :typo
  expect verdict(["(el) perro", "pero"], each("pero", "el pero")) == :wrong
  expect verdict(["por que", "porque"], "porque") == :wrong
}

test "a wrong answer is explained by the closest allowed one" {
  expect marked(["(yo) charl[o]/habl[o]"], "habla").notes
    == [Note { step: :paired("habla", "hablo"), finding: :mistake(:wrong_ending) }]
}
