// Builds the decks and lists of forms that the other tests use.
import ./deck { Deck }
import ./forms
import ./keyboard { Keyboard }
import ./marking { Mark }
import ./old_check

// A row of a list of forms. The models take the form to be normalized already.
pub data Listed { set: Text, form: Text }

// Reads sets that are written as in "verb: -o -a; article: el la".
pub fn listed(sets: Str) -> List<Listed> {
  sets.split(';').list().flat_map(text => {
    (set, members) = text.cut(':')
    (members else "").words().map(form => Listed { set: set.trim(), form })
  })
}

pub fn forms_file(list: [Listed]) -> Text {
  "set,form\n" + list.map(row => "{row.set},{row.form}\n").join("")
}

// Writes a card for each answer. The cards' ids are their positions, from 0.
pub fn deck_file(answers: [Text]) -> Text {
  var text = "id,prompt,answer\n"
  for id, answer in answers { text.add("{id},,\"{answer.replace("\"", "\"\"")}\"\n") }
  text
}

pub fn deck_of(answers: [Text], list: [Listed] = []) -> Deck {
  deck.read(deck_file(answers), forms.read(forms_file(list)))
}

// Marks an answer as it was typed, to the first card unless another `id` is given.
pub fn marked(cards: Deck, typed: Str, keyboard: Keyboard = :qwerty, id: Int = 0) -> Mark {
  marking.mark(cards, cards.cards["{id}"].answer, keyboard, old_check.words(typed))
}
