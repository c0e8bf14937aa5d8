const header = "id,prompt,answer\n"

test "columns are found by name, and others are ignored" {
  deck = read("answer,due,id,prompt\n\"Sí, señor\",3, yes ,Yes sir\n")
  card = deck.cards.get("yes") else panic("the card is missing")
  expect card.prompt == "Yes sir" and card.answer.in_full() == "sí señor"
}

test "every word of every card can be found" {
  deck = read("{header}car,,(el) coche/auto; carro\ndog,,el perr[o]\n")
  expect deck.card_with(each("el", "coche", "auto", "carro")) == "car"
  expect deck.card_with("perro") == "dog"
  expect deck.card_with(each("perr", "dog", "")) is none
}

test "apostrophes make parts, but hyphens don't, and a prompt has none" {
  deck = read("{header}friend,pal,l'ami\nmaybe,,peut-être\nbit,,un po'\nagain,,ami\n")
  expect deck.card_with_part(each("l", "ami")) == "friend"
  expect deck.card_with_part(each("un", "po")) == "bit"
  expect deck.card_with_part(each("l'ami", "peut", "pal", "")) is none
}

test "a bad card is refused with its line" {
  expect read("{header}a,,uno\na,,dos\n") fails InvalidCard {
    line: 3,
    reason: "an earlier card has the id a",
  }

  expect read("{header},,uno\n") fails InvalidCard { line: 2, reason: "the card has no id" }
  expect read("{header}a,,uno\n\nb,,(dos\n") fails InvalidCard { line: 4, .. }
  expect read("id,prompt\na,one\n") fails csv.RecordError { column: "answer", .. }
}

test "a file with no header isn't an empty deck" {
  expect read(each("", "dog,the dog,el perro\n")) fails csv.RecordError { column: "id", .. }
}

test "a spreadsheet's blank row is skipped" {
  expect read("{header}a,,uno\n,,\nb,,dos\n").cards.keys() == ["a", "b"]
}
