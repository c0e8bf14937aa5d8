// Reads the learner's saved attempts, and marks each of them again.
import csv
import time
import ./deck { Deck }
import ./keyboard { Keyboard }
import ./marking { Mark }
import ./old_check { OldCheck }
import ./sheet

pub type SavedMark = pass | fail

pub data Attempt { date: time.Date, card: Text, typed: Text, mark: SavedMark? }

Attempt is csv.Csv

pub data Remarked { attempt: Attempt, passed_before: Bool, mark: Mark }

pub fn Remarked.passes_now(self) -> Bool { @mark.verdict.passes() }

// `remarked` is oldest first. An attempt is `unmarked` if its card is no longer in the deck.
pub data History { remarked: List<Remarked> = [], unmarked: List<Attempt> = [] }

pub fn read(text: Str) -> List<Attempt> {
  sheet.read<Attempt>(text, optional: ["mark"]).map(((_, attempt)) => attempt)
}

// The sort is stable, so attempts on the same day stay in the order that they're given in.
pub spec fn oldest_first(attempts: [Attempt]) -> [Attempt] {
  attempts.sorted_by(attempt => attempt.date)
}

pub fn remark(deck: Deck, keyboard: Keyboard, take attempts: List<Attempt>) -> History {
  // No attempt is lost.
  claim result.remarked.size + result.unmarked.size == (old attempts).size

  // Each is kept once, unchanged and in order, and is left out only if its card is gone.
  claim result.remarked.map(each => each.attempt)
    == oldest_first(old attempts).filter(attempt => deck.cards.has(attempt.card))
  claim result.unmarked
    == oldest_first(old attempts).filter(attempt => not deck.cards.has(attempt.card))

  // An older attempt never counts as later than a newer one.
  claim result.remarked.sorted((a, b) => a.attempt.date < b.attempt.date)

  // The old mark is the saved one, or else what the old check says of this answer and this card.
  claim every each in result.remarked {
    deck.cards.get(each.attempt.card) is some(card) and match each.attempt.mark {
      some(saved) => each.passed_before == (saved == :pass)
      none => any OldCheck.accepts(typed, answer) returned passed {
        typed == each.attempt.typed
          and answer == card.answer.in_full()
          and passed == each.passed_before
      }
    }
  }

  // The new mark is the one that this answer would get today, once it's normalized.
  claim every each in result.remarked {
    deck.cards.get(each.attempt.card) is some(card) and any old_check.words(typed) returned words {
      typed == each.attempt.typed and each.mark == marking.mark(deck, card.answer, keyboard, words)
    }
  }

  attempts.sort_by(attempt => attempt.date)
  var history = History {}
  spec sorted = attempts
  proof stable_sorts_agree(
    sorted,
    oldest_first(old attempts),
    old attempts,
    (a, b) => a.date < b.date,
  )
  for done, attempt in take attempts {
    invariant history.remarked.map(each => each.attempt)
      == sorted[..done].filter(each => deck.cards.has(each.card))
    invariant history.unmarked == sorted[..done].filter(each => not deck.cards.has(each.card))

    card = deck.cards.get(attempt.card) else {
      history.unmarked.push(attempt)
      continue
    }

    passed_before = match attempt.mark {
      some(saved) => saved == :pass
      none => OldCheck.accepts(attempt.typed, card.answer.in_full())
    }

    mark = marking.mark(deck, card.answer, keyboard, old_check.words(attempt.typed))
    history.remarked.push(Remarked { attempt, passed_before, mark })
  }

  history
}
