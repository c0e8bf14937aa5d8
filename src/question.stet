// The card that's being asked, with all else that decides how an answer to it is marked.
import ./answer { Answer, Word }
import ./deck { Deck }
import ./keyboard { Keyboard }

pub type Question {
  pub readonly deck: read Deck,
  pub readonly answer: read Answer,
  pub readonly keyboard: Keyboard,
  pub readonly words: List<Word>,  // every word on the card
}
  claim @words == @answer.words()

pub fn Question.new(deck: Deck, answer: Answer, keyboard: Keyboard) -> Question {
  Question { deck, answer, keyboard, words: answer.words() }
}
