import time
import ./history { Attempt }
import ./marking { Mark, Verdict }

table Outcome | passed_before: Bool | verdict: Verdict {
  right       | true                | :correct
  let_through | true                | :wrong
  slipped     | false               | :typo
  wrong       | false               | :wrong
}

fn attempt(card: Str, outcome: Outcome) -> Remarked {
  Remarked {
    attempt: Attempt {
      date: time.Date { year: 2026, month: 3, day: 1 },
      card,
      typed: "",
      mark: none,
    },
    passed_before: outcome.passed_before,
    mark: Mark { verdict: outcome.verdict, notes: [] },
  }
}

fn after(outcomes: [Outcome], streak: Streak = 3) -> Standing {
  standings(outcomes.map(outcome => attempt("a", outcome)), streak)[0]
}

test "a card is wrongly learned if its streak has a real mistake" {
  expect after([:wrong, :let_through, :right, :right]).is_wrongly_learned()
  expect after([:let_through], streak: 1).is_wrongly_learned()
}

test "a mistake before the streak no longer counts" {
  standing = after([:let_through, :right, :right, :right])
  expect standing.was_learned and standing.is_learned
}

test "a card that was never counted as learned isn't wrongly learned" {
  expect not after([:let_through, :let_through]).is_wrongly_learned()
  expect not after([:right, :right, :let_through, :wrong]).is_wrongly_learned()
}

test "a typo doesn't break a streak" {
  expect after([:right, :slipped, :right]).is_learned_after_all()
}

test "other cards' attempts don't break a streak" {
  attempts = [attempt("a", :right), attempt("b", :wrong), attempt("a", :right)]
  expect standings(attempts, 2).map(each => (each.card[..], each.is_learned))
    == [("a", true), ("b", false)]
  expect standings([], 2).is_empty()
}
