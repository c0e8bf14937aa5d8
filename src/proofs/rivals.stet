// Terms and lemmas for the proof that an answer with only slips is found, whatever its rivals.
part of rivals

spec fn is_guess(question: Question, typed: Text, guessed: Guess) -> Bool {
  guessed.typed == typed
    and (every rival: Text {
      guessed.rivals.has(rival) == spoils(question.words, typed, rival)
    })
    and every meant: Text {
      guessed.words.has(meant)
        == ((any word in question.words { word.text == meant })
          and is_at_most_a_slip(question, typed, meant))
    }
}

proof fn readings_are_forgivable(
  question: Question,
  typed: [Text],
  guesses: [Guess],
  meant: List<Text>,
) {
  require guesses.size == typed.size
  require every at in 0..typed.size { is_guess(question, typed[at], guesses[at]) }

  claim is_forgivable_as(question, typed, meant) == is_reading(question.answer, guesses, meant)

  if not is_allowed(question.answer, meant) or meant.size != typed.size { return }

  allowed_words_are_on_card(question.answer, meant)

  prove every at in 0..meant.size {
    spares_rivals(question, meant[..at], typed[at], meant[at + 1..])
      == every rival in guesses[at].rivals {
        not is_allowed(question.answer, replaced(meant, at, rival))
      }
  } by {
    prove every rival: Text {
      replaced(meant, at, rival) == meant[..at] + [rival] + meant[at + 1..]
    }
  }
}

proof fn one_word_each(steps: [Step], meant: [Text]) {
  require steps.size == meant.size
    and every at, step in steps { step is :paired(_, word) and word == meant[at] }
  claim steps.flat_map(step => step.meant_words()) == meant

  if not steps.is_empty() {
    one_word_each(steps[..steps.size - 1], meant[..meant.size - 1])
  }
}
