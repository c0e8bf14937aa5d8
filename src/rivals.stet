// Decides when another word's protected ending counts against a mistyped word. It has to be a
// rival: a word that the card allows in that one's place, if the other meant words are kept.
import ./alignment { Step }
import ./answer { Answer, Word, allowed_words_are_on_card, is_allowed }
import ./deck { Deck }
import ./judging { is_at_most_a_slip, judge, spoiled_words, spoils }
import ./keyboard { Keyboard }
import ./readings { Guess, is_reading, replaced }

part proofs/rivals

// The typed word spoils the ending of no word that the card allows between these.
spec fn spares_rivals(answer: Answer, before: [Text], typed: Str, after: [Text]) -> Bool {
  every rival: Text {
    if spoils(answer.words(), typed, rival) { not is_allowed(answer, before + [rival] + after) }
  }
}

spec fn step_spares_rivals(answer: Answer, steps: [Step], at: Int) -> Bool {
  if steps[at].mistyped_word() is some(typed) {
    spares_rivals(
      answer,
      steps[..at].flat_map(step => step.meant_words()),
      typed,
      steps[at + 1..].flat_map(step => step.meant_words()),
    )
  }
}

pub spec fn steps_spare_rivals(answer: Answer, steps: [Step]) -> Bool {
  every at in 0..steps.size { step_spares_rivals(answer, steps, at) }
}

pub spec fn has_only_slips(
  deck: Deck,
  answer: Answer,
  keyboard: Keyboard,
  typed: [Text],
  meant: [Text],
) -> Bool {
  is_allowed(answer, meant) and meant.size == typed.size and every i in 0..typed.size {
    is_at_most_a_slip(deck, answer.words(), keyboard, typed[i], meant[i])
      and (typed[i] == meant[i] or spares_rivals(answer, meant[..i], typed[i], meant[i + 1..]))
  }
}

pub fn spoils_rival(answer: Answer, words: [Word], steps: [Step], at: Size) -> Bool {
  proved require words == answer.words()
  require at < steps.size
  claim result == not step_spares_rivals(answer, steps, at)

  typed = steps[at].mistyped_word() else return false
  spoiled_words(words, typed).any(rival => {
    before = steps[..at].flat_map(step => step.meant_words())
    after = steps[at + 1..].flat_map(step => step.meant_words())
    answer.allows(before + [rival] + after)
  })
}

// Returns the typed words that spoil a rival.
pub fn barred_words(answer: Answer, steps: [Step]) -> List<Text> {
  claim if result.is_empty() { steps_spare_rivals(answer, steps) }

  words = answer.words()
  var barred = List<Text>()
  for at, step in steps {
    if spoils_rival(answer, words, steps, at) { barred += step.typed_words() }
  }

  barred
}

// Looks for steps that are all right or slips, and of which none spoils a rival.
pub fn line_up_without_rivals(
  deck: Deck,
  answer: Answer,
  keyboard: Keyboard,
  typed: [Text],
) -> List<Step>? {
  claim if result is some(steps) {
    are_at_most_slips(deck, answer, keyboard, steps) and steps_spare_rivals(answer, steps)
  }

  claim every meant: List<Text> {
    if has_only_slips(deck, answer, keyboard, typed, meant) { result is not none }
  }

  words = answer.words()
  guesses = typed.map(word => guess(deck, words, keyboard, word))
  prove every each: List<Text> {
    has_only_slips(deck, answer, keyboard, typed, each) == is_reading(answer, guesses, each)
  } by {
    readings_have_only_slips(deck, answer, keyboard, typed, words, guesses, each)
  }

  pair_up(typed, try readings.find(answer, guesses))
}

fn guess(deck: Deck, card_words: [Word], keyboard: Keyboard, typed: Text) -> Guess {
  claim is_guess(deck, card_words, keyboard, typed, result)

  var words = List<Text>()
  for done, word in card_words {
    invariant every meant in words { is_at_most_a_slip(deck, card_words, keyboard, typed, meant) }
    invariant every meant in words {
      any each in card_words { each.text == meant }
    }

    invariant every each in card_words[..done] {
      if is_at_most_a_slip(deck, card_words, keyboard, typed, each.text) { words.has(each.text) }
    }

    finding = judge(deck, card_words, keyboard, :paired(typed, word.text), spoils_rival: false)
    if finding is not :mistake(_) { words.push_unique(word.text) }
  }

  Guess { typed, words, rivals: spoiled_words(card_words, typed) }
}

fn pair_up(typed: [Text], meant: [Text]) -> List<Step> {
  require typed.size == meant.size
  claim result.size == typed.size
  claim every at, step in result {
    step == :paired(typed[at], meant[at])
      and result[..at].flat_map(each => each.meant_words()) == meant[..at]
      and result[at + 1..].flat_map(each => each.meant_words()) == meant[at + 1..]
  } by {
    // Each step has one meant word, on both sides of this one.
    one_word_each(result[..at], meant[..at])
    one_word_each(result[at + 1..], meant[at + 1..])
  }

  List.filled_by(typed.size, at => Step.paired(typed[at], meant[at]))
}
