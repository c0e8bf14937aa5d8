// The card that's being asked, with all else that decides how an answer to it is marked.
import ./answer { Answer, Word, is_on_card }
import ./deck { Deck }
import ./keyboard { Keyboard }

pub type Question {
  pub readonly deck: read Deck,
  pub readonly answer: read Answer,
  pub readonly keyboard: Keyboard,
  pub readonly words: List<Word>,  // every word on the card
}
  claim @words == @answer.words()

  // This follows from the claim above, but a proof can use it without knowing that `words` returns.
  claim every text: Text {
    if is_on_card(@answer, text) {
      any word in @words { word.text == text }
    }
  }

pub fn Question.new(deck: Deck, answer: Answer, keyboard: Keyboard) -> Question {
  claim identical(result.deck, deck) and result.answer == answer and result.keyboard == keyboard

  Question { deck, answer, keyboard, words: answer.words() }
}
