// Marks a typed answer as correct, a typo or wrong.
import ./alignment { Cost, Step }
import ./answer { Answer, is_allowed }
import ./deck { Deck }
import ./judging { Finding, is_harmless, judge }
import ./keyboard { Keyboard }
import ./slips { is_one_edit }

pub type Verdict = correct | typo | wrong

pub fn Verdict.passes(self) -> Bool { self != :wrong }

pub data Note { step: Step, finding: Finding }

// The notes go through the closest allowed answer, word by word. A correct answer needs none.
pub data Mark { verdict: Verdict, notes: List<Note> }

pub fn mark(deck: Deck, answer: Answer, keyboard: Keyboard, typed: [Text]) -> Mark {
  // Everything that the card allows is correct, and nothing else is.
  claim (result.verdict == :correct) == is_allowed(answer, typed)

  // A typo is an allowed answer in which each word that differs is excusable.
  claim if result.verdict == :typo {
    result.notes.flat_map(note => note.step.typed_words()) == typed
      and is_allowed(answer, result.notes.flat_map(note => note.step.meant_words()))
      and every note in result.notes { is_harmless(deck, answer.words(), note.step) }
  }

  if answer.allows(typed) { return Mark { verdict: :correct, notes: [] } }

  words = answer.words()
  closest = alignment.closest(answer, typed, step => cost(step, judge(deck, words, keyboard, step)))
  closest_mark = mark_steps(deck, answer, keyboard, typed, closest)
  if closest_mark.verdict == :typo { return closest_mark }

  for steps in alignment.with_space_restored(answer, typed) {
    respaced = mark_steps(deck, answer, keyboard, typed, steps)
    if respaced.verdict == :typo { return respaced }
  }

  closest_mark
}

// The weights of mistakes only choose which explanation a wrong answer gets.
fn cost(step: Step, finding: Finding) -> Cost {
  match finding {
    :right => Cost {}
    :slip(_) | :missing_space => Cost { slips: 1 }
    :mistake(:wrong_ending) => Cost { mistakes: 1 }
    :mistake(_) if step is :paired(typed, meant) and is_one_edit(meant, typed) => Cost {
      mistakes: 1,
    }
    :mistake(_) => Cost { mistakes: 3 }
  }
}

// Marks an answer that isn't correct, by steps that a search proposed. The search isn't trusted.
fn mark_steps(
  deck: Deck,
  answer: Answer,
  keyboard: Keyboard,
  typed: [Text],
  steps: [Step],
) -> Mark {
  words = answer.words()
  notes = steps.map(step => Note { step, finding: judge(deck, words, keyboard, step) })
  is_alignment = notes.flat_map(note => note.step.typed_words()) == typed
    and answer.allows(notes.flat_map(note => note.step.meant_words()))
  if not is_alignment {
    panic("the steps don't lead from the typed answer to an allowed one")
  }

  Mark {
    verdict: if notes.any(note => note.finding is :mistake(_)) { :wrong } else { :typo },
    notes,
  }
}
