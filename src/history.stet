// Reads the learner's saved attempts, and marks each of them again.
import csv
import time
import ./deck { Deck }
import ./keyboard { Keyboard }
import ./marking { Mark }
import ./old_check { OldCheck }

pub type SavedMark = pass | fail

pub data Attempt { date: time.Date, card: Text, typed: Text, mark: SavedMark? }

Attempt is csv.Csv

pub data Remarked { attempt: Attempt, passed_before: Bool, mark: Mark }

pub fn Remarked.passes_now(self) -> Bool { @mark.verdict.passes() }

// `remarked` is oldest first. An attempt is `unmarked` if its card is no longer in the deck.
pub data History { remarked: List<Remarked> = [], unmarked: List<Attempt> = [] }

pub fn read(text: Str) -> List<Attempt> {
  csv.decode<Attempt>(text, ',', csv.RecordOptions { allow_missing: ["mark"], trim_cells: true })
}

// Attempts on the same day stay in the order that they're given in.
pub fn remark(deck: Deck, keyboard: Keyboard, take attempts: List<Attempt>) -> History {
  // No attempt is lost.
  claim result.remarked.size + result.unmarked.size == (old attempts).size

  attempts.sort_by(attempt => attempt.date)
  var history = History {}
  for attempt in take attempts {
    card = deck.cards.get(attempt.card) else {
      history.unmarked.push(attempt)
      continue
    }

    passed_before = match attempt.mark {
      some(saved) => saved == :pass
      none => OldCheck.accepts(attempt.typed, card.answer.in_full())
    }

    mark = marking.mark(deck, card.answer, keyboard, old_check.words(attempt.typed))
    history.remarked.push(Remarked { attempt, passed_before, mark })
  }

  history
}
