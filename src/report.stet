// Compares the old marks with the new ones, for the learner to read.
import unicode
import ./deck { Deck }
import ./history { Attempt, History, Remarked }
import ./marking { Verdict }
import ./mix_ups
import ./progress { Standing, Streak, is_learned_by_new_marks, is_learned_by_old_marks, has_card }
import ./wording

// What matters most comes last, where it's still on the screen.
pub fn comparison(deck: Deck, history: History, streak: Streak, has_forms: Bool) -> Text {
  // The section of wrongly learned cards is made once, and from just the right ones.
  claim wrongly_learned.calls.size == 1
  claim before wrongly_learned(_, reported) {
    every card: Text {
      has_card(reported, card)
        == (is_learned_by_old_marks(history.remarked, card, streak)
          and not is_learned_by_new_marks(history.remarked, card, streak))
    }
  }

  attempts = history.remarked
  changes = progress.changes(attempts, streak)
  sections = [
    totals(attempts) + old_mark_sources(attempts),
    unmarked(history.unmarked),
    changed(
      "Failed before, but pass now",
      attempts.filter(a => a.passes_now() and not a.passed_before),
    ),
    changed(
      "Passed before, but wrong",
      attempts.filter(a => a.passed_before and not a.passes_now()),
    ),
    if has_forms { forms_mixed_up(attempts) } else { "" },
    learned_after_all(deck, changes.learned_after_all),
    wrongly_learned(deck, changes.wrongly_learned),
  ]

  sections.filter(text => not text.is_empty()).join("\n")
}

fn totals(attempts: [Remarked]) -> Text {
  var rows: List<List<Text>> = [["", "correct", "typo", "wrong"]]
  for passed in [true, false] {
    var row: List<Text> = [if passed { "passed before" } else { "failed before" }]
    for verdict in Verdict.all {
      row.push("{attempts.count(a => a.passed_before == passed and a.mark.verdict == verdict)}")
    }

    rows.push(row)
  }

  "Attempts marked again: {attempts.size}\n"
    + indented(unicode.format_table(rows, [:left, :right, :right, :right]))
}

fn old_mark_sources(attempts: [Remarked]) -> Text {
  saved = attempts.count(each => each.attempt.mark is not none)
  "Old marks: {saved} saved, {attempts.size - saved} worked out again\n"
}

fn unmarked(attempts: [Attempt]) -> Text {
  if attempts.is_empty() { return "" }
  section(
    "Left out, as the card isn't in the deck",
    ["date", "card", "typed"],
    attempts.map(attempt => attempt_cells(attempt)),
  )
}

fn changed(title: Str, attempts: [Remarked]) -> Text {
  section(title, ["date", "card", "typed", "why"], attempts.map(each => {
    why = if each.mark.verdict == :correct {
      "the card allows it"
    } else {
      wording.remarks(each.mark).join("; ")
    }

    attempt_cells(each.attempt) + [why]
  }))
}

fn forms_mixed_up(attempts: [Remarked]) -> Text {
  section(
    "Forms mixed up",
    ["set", "wanted", "typed", "times", "latest"],
    mix_ups.tally(attempts).map(each => {
      forms = each.mix_up
      [forms.set, forms.wanted, forms.typed, "{each.times}", wording.subject(each.latest)]
    }),
  )
}

fn learned_after_all(deck: Deck, standings: [Standing]) -> Text {
  section(
    "Learned after all",
    ["card", "prompt", "answer"],
    standings.map(standing => card_cells(deck, standing.card)),
  )
}

fn wrongly_learned(deck: Deck, standings: [Standing]) -> Text {
  section(
    "Wrongly counted as learned",
    ["card", "prompt", "answer", "you typed"],
    standings.map(standing => {
      mistakes = standing.latest.filter(each => not each.passes_now())
      card_cells(deck, standing.card) + [mistakes.map(each => each.attempt.typed[..]).join("; ")]
    }),
  )
}

fn attempt_cells(attempt: Attempt) -> List<Text> { ["{attempt.date}", attempt.card, attempt.typed] }

fn card_cells(deck: Deck, id: Str) -> List<Text> {
  card = deck.cards.get(id) else panic("only attempts at the deck's cards are marked")
  [card.id, card.prompt, card.answer.in_full()]
}

fn section(title: Str, take heading: List<Text>, take rows: List<List<Text>>) -> Text {
  if rows.is_empty() { return "{title}: none\n" }
  "{title}: {rows.size}\n" + indented(in_columns([heading] + rows))
}

const max_aligned_chars = 80

// A row with a very long cell is laid out by itself, so that the others aren't padded to match it.
fn in_columns(rows: [List<Text>]) -> Text {
  aligned = unicode.format_table(rows.filter(row => can_align(row)), [])
  var lines = aligned.lines().reversed(), text = ""
  for row in rows {
    if can_align(row) {
      text.add("{lines.pop() else panic("each row has a line")}\n")
    } else {
      text.add(unicode.format_table([row], []))
    }
  }

  text
}

// The last cell can be any length, since nothing is padded to match it.
fn can_align(row: [Text]) -> Bool {
  row[..row.size - 1].all(cell => cell.char_count() <= max_aligned_chars)
}

fn indented(text: Str) -> Text { text.lines().map(line => "  {line}\n").join("") }
