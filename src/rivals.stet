// Decides when another word's protected ending counts against a mistyped word. It has to be a
// rival: a word that the card allows in that one's place, if the other meant words are kept.
import ./alignment { Step }
import ./answer { allowed_words_are_on_card, is_allowed }
import ./judging { is_at_most_a_slip, is_harmless, judge, spoiled_words, spoils }
import ./question { Question }
import ./readings { Guess, is_reading, replaced }

part proofs/rivals

// The typed word spoils the ending of no word that the card allows between these.
spec fn spares_rivals(question: Question, before: [Text], typed: Str, after: [Text]) -> Bool {
  every rival: Text {
    if spoils(question.words, typed, rival) {
      not is_allowed(question.answer, before + [rival] + after)
    }
  }
}

spec fn step_spares_rivals(question: Question, steps: [Step], at: Int) -> Bool {
  if steps[at].mistyped_word() is some(typed) {
    spares_rivals(
      question,
      steps[..at].flat_map(step => step.meant_words()),
      typed,
      steps[at + 1..].flat_map(step => step.meant_words()),
    )
  }
}

pub spec fn steps_spare_rivals(question: Question, steps: [Step]) -> Bool {
  every at in 0..steps.size { step_spares_rivals(question, steps, at) }
}

// Nothing bars any of the steps, not even a rival.
pub spec fn are_forgivable(question: Question, steps: [Step]) -> Bool {
  steps_spare_rivals(question, steps) and every step in steps { is_harmless(question, step) }
}

// The card allows `meant`, and nothing bars a typed word from standing for the one in its place,
// not even a rival. It has no steps, so it can say what a search has to find.
pub spec fn is_forgivable_as(question: Question, typed: [Text], meant: [Text]) -> Bool {
  is_allowed(question.answer, meant) and meant.size == typed.size and every i in 0..typed.size {
    is_at_most_a_slip(question, typed[i], meant[i])
      and (typed[i] == meant[i] or spares_rivals(question, meant[..i], typed[i], meant[i + 1..]))
  }
}

pub fn spoils_rival(question: Question, steps: [Step], at: Size) -> Bool {
  require at < steps.size
  claim result == not step_spares_rivals(question, steps, at)

  typed = steps[at].mistyped_word() else return false
  spoiled_words(question.words, typed).any(rival => {
    before = steps[..at].flat_map(step => step.meant_words())
    after = steps[at + 1..].flat_map(step => step.meant_words())
    question.answer.allows(before + [rival] + after)
  })
}

// Returns the typed words that spoil a rival's ending.
pub fn find_spoilers(question: Question, steps: [Step]) -> List<Text> {
  claim if result.is_empty() { steps_spare_rivals(question, steps) }

  var spoilers = List<Text>()
  for at, step in steps {
    if spoils_rival(question, steps, at) { spoilers += step.typed_words() }
  }

  spoilers
}

// Looks for steps that are all right or slips, and of which none spoils a rival.
pub fn line_up_without_rivals(question: Question, typed: [Text]) -> List<Step>? {
  claim if result is some(steps) { are_forgivable(question, steps) }

  claim every meant: List<Text> {
    if is_forgivable_as(question, typed, meant) { result is not none }
  }

  guesses = typed.map(word => guess(question, word))
  prove every each: List<Text> {
    is_forgivable_as(question, typed, each) == is_reading(question.answer, guesses, each)
  } by {
    readings_are_forgivable(question, typed, guesses, each)
  }

  pair_up(typed, try readings.find(question.answer, guesses))
}

fn guess(question: Question, typed: Text) -> Guess {
  claim is_guess(question, typed, result)

  var words = List<Text>()
  for done, word in question.words {
    invariant every meant in words { is_at_most_a_slip(question, typed, meant) }
    invariant every meant in words {
      any each in question.words { each.text == meant }
    }

    invariant every each in question.words[..done] {
      if is_at_most_a_slip(question, typed, each.text) { words.has(each.text) }
    }

    finding = judge(question, :paired(typed, word.text), rivals: :unchecked)
    if finding is not :mistake(_) { words.push_unique(word.text) }
  }

  Guess { typed, words, rivals: spoiled_words(question.words, typed) }
}

fn pair_up(typed: [Text], meant: [Text]) -> List<Step> {
  require typed.size == meant.size
  claim result.size == typed.size
  claim every at, step in result {
    step == :paired(typed[at], meant[at])
      and result[..at].flat_map(each => each.meant_words()) == meant[..at]
      and result[at + 1..].flat_map(each => each.meant_words()) == meant[at + 1..]
  } by {
    // Each step has one meant word, on both sides of this one.
    one_word_each(result[..at], meant[..at])
    one_word_each(result[at + 1..], meant[at + 1..])
  }

  List.filled_by(typed.size, at => Step.paired(typed[at], meant[at]))
}
