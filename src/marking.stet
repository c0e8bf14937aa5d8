// Marks a typed answer as correct, a typo or wrong.
import ./accents { lacks_accents }
import ./alignment { Cost, Rank, Step, is_join_alone }
import ./answer { Answer, allowed_words_are_on_card, is_allowed, is_on_card }
import ./deck { Deck, is_in_deck, is_part_in_deck }
import ./forms { are_forms_of, two_forms_are_a_mix_up }
import ./judging { Finding, RivalEndings, is_excusable, is_harmless, judge }
import ./keyboard { Keyboard }
import ./question { Question }
import ./rivals {
  are_forgivable, find_spoilers, is_forgivable_as, line_up_without_rivals, spoils_rival,
}
import ./slips { is_one_edit }
import ./spelling { has_part }

pub type Verdict = correct | typo | wrong

pub fn Verdict.passes(self) -> Bool { self != :wrong }

pub data Note { step: Step, finding: Finding }

// The notes go through the closest allowed answer, word by word. A correct answer needs none.
pub data Mark { verdict: Verdict, notes: List<Note> }

pub fn mark(deck: Deck, answer: Answer, keyboard: Keyboard, typed: [Text]) -> Mark {
  spec asked = Question(deck, answer, keyboard)

  // Everything that the card allows is correct, and nothing else is.
  claim (result.verdict == :correct) == is_allowed(answer, typed)

  // A typo is an allowed answer in which each word that differs is a slip that nothing bars.
  claim if result.verdict == :typo {
    result.notes.flat_map(note => note.step.typed_words()) == typed
      and is_allowed(answer, result.notes.flat_map(note => note.step.meant_words()))
      and are_forgivable(asked, result.notes.map(note => note.step))
  }

  // A missing space is let off only if it's the answer's one fault.
  claim is_join_alone(result.notes.map(note => note.step))

  // Nobody is failed for slips alone, whichever of the allowed answers they meant.
  claim every meant: List<Text> {
    if is_forgivable_as(asked, typed, meant) { result.verdict != :wrong }
  }

  if answer.allows(typed) { return Mark { verdict: :correct, notes: [] } }

  question = Question(deck, answer, keyboard)
  steps = line_up(question, typed)
  closest = mark_steps(question, typed, steps)
  if closest.verdict == :typo { return closest }

  // The closest answer has a mistake, but the words may still be a typo for another.
  spoilers = find_spoilers(question, steps)
  typo_without_rivals(question, typed, spoilers)
    else typo_with_missing_space(question, typed)
    else best_explanation(question, typed, closest, spoilers)
}

// Rivals that rule out the closest answer may not fit into another that's just as close.
fn typo_without_rivals(question: Question, typed: [Text], spoilers: [Text]) -> Mark? {
  if spoilers.is_empty() { return none }
  mark_steps(question, typed, try line_up_without_rivals(question, typed))
}

fn typo_with_missing_space(question: Question, typed: [Text]) -> Mark? {
  for steps in alignment.with_space_restored(question.answer, typed) {
    respaced = mark_steps(question, typed, steps)
    if respaced.verdict == :typo { return respaced }
  }

  none
}

// Words that spoil a rival may have been lined up as slips, so another answer may explain them
// better.
fn best_explanation(
  question: Question,
  typed: [Text],
  take closest: Mark,
  spoilers: [Text],
) -> Mark {
  if spoilers.is_empty() { return closest }
  mark_steps(question, typed, line_up(question, typed, spoilers))
}

// Finds the closest allowed answer. It judges a word at a time, so it can't see rivals. `spoilers`
// are the typed words that spoiled one in an earlier search.
fn line_up(question: Question, typed: [Text], spoilers: [Text] = []) -> List<Step> {
  claim every step in result { step is not :joined(_, _) }
  claim every meant: List<Text> {
    if spoilers.is_empty() and is_forgivable_as(question, typed, meant) {
      every step in result { is_harmless(question, step) }
    }
  }

  alignment.closest(
    question.answer,
    typed,
    step => cost(question, step, spoilers),
    (word, meant) => rank(question.deck, word, meant),
  )
}

// These only choose which explanation a wrong answer gets. A mix-up is just light enough to be
// chosen over another near miss.
const near_miss_weight = 100
const mix_up_weight = near_miss_weight - 1
const other_mistake_weight = 3 * near_miss_weight

fn cost(question: Question, step: Step, spoilers: [Text]) -> Cost {
  is_spoiler = step is :paired(typed, _) and spoilers.has(typed)
  match judge(question, step, rivals: if is_spoiler { :suspected } else { :unchecked }) {
    :right => Cost {}
    :slip(_) | :missing_space => Cost { slips: 1 }
    :mistake(:mix_up(_)) => Cost { mistakes: mix_up_weight }
    :mistake(:wrong_ending) => Cost { mistakes: near_miss_weight }
    :mistake(_) if is_near_miss(question.keyboard, step) => Cost { mistakes: near_miss_weight }
    :mistake(_) => Cost { mistakes: other_mistake_weight }
  }
}

fn is_near_miss(keyboard: Keyboard, step: Step) -> Bool {
  step is :paired(typed, meant)
    and (is_one_edit(meant, typed) or lacks_accents(keyboard, meant, typed))
}

// A mix-up of several words in a choice goes by the first set, and then the shortest stem.
fn rank(deck: Deck, typed: Str, meant: Str) -> Rank {
  if deck.forms.best_fit(typed, meant) is some(fit) { (fit.set, fit.stem_size) } else { (0, 0) }
}

// Marks an answer that isn't correct, by steps that a search proposed. The search isn't trusted.
fn mark_steps(question: Question, typed: [Text], steps: [Step]) -> Mark {
  claim result.verdict != :correct and result.notes.map(note => note.step) == steps
  claim result.notes.flat_map(note => note.step.typed_words()) == typed
  claim is_allowed(question.answer, result.notes.flat_map(note => note.step.meant_words()))
  claim (result.verdict == :typo) == are_forgivable(question, steps)

  notes = List.filled_by(steps.size, at => {
    endings: RivalEndings = if spoils_rival(question, steps, at) { :spoiled } else { :spared }
    Note { step: steps[at], finding: judge(question, steps[at], endings) }
  })

  is_alignment = notes.flat_map(note => note.step.typed_words()) == typed
    and question.answer.allows(notes.flat_map(note => note.step.meant_words()))
  if not is_alignment {
    panic("the steps don't lead from the typed answer to an allowed one")
  }

  Mark {
    verdict: if notes.any(note => note.finding is :mistake(_)) { :wrong } else { :typo },
    notes,
  }
}

// The harms, however the words were lined up.
pub proof fn a_typo_does_no_harm(deck: Deck, answer: Answer, keyboard: Keyboard, typed: [Text]) {
  require mark(deck, answer, keyboard, typed).verdict == :typo

  spec question = Question(deck, answer, keyboard)

  // It isn't the answer to any card.
  claim every _, card in deck.cards { not is_allowed(card.answer, typed) }

  // It has no word that's from another card, or is another form.
  claim every word in typed { is_on_card(answer, word) or is_excusable(question, word) }

  // Nor has an apostrophe hidden one: a part of a deck's word is there only if this card has it.
  claim every word in typed {
    every part: Text {
      if has_part(word, part) and is_part_in_deck(deck, part) {
        any own: Text { is_on_card(answer, own) and has_part(own, part) }
      }
    }
  }

  notes = mark(deck, answer, keyboard, typed).notes
  harmless_changes_are_excusable(question, notes)
  allowed_words_are_on_card(answer, notes.flat_map(note => note.step.meant_words()))

  // Some word was changed, so it isn't in the deck, and no card's answer has such a word.
  prove any word in typed { not is_in_deck(deck, word) }
  prove every _, card in deck.cards { not is_allowed(card.answer, typed) } by {
    allowed_words_are_on_card(card.answer, typed)
  }
}

// A typo never has another form of one of the card's words, unless the card has that form too.
pub proof fn a_typo_has_no_other_form(
  deck: Deck,
  answer: Answer,
  keyboard: Keyboard,
  typed: [Text],
  stem: Text,
  given: Text,
) {
  require mark(deck, answer, keyboard, typed).verdict == :typo
  require typed.has(given) and not is_on_card(answer, given)
  claim every wanted in answer.words() {
    not are_forms_of(deck.forms, stem, given, wanted.text)
  } by {
    if are_forms_of(deck.forms, stem, given, wanted.text) {
      two_forms_are_a_mix_up(deck.forms, stem, given, wanted.text)
    }
  }

  a_typo_does_no_harm(deck, answer, keyboard, typed)
}

// A deck's word without its accents is let off only as a word whose accents it lacks. So it doesn't
// pass as a slip in another word, and if it's this card's own, the learner is shown missed accents.
pub proof fn a_typo_lacks_only_its_own_accents(
  deck: Deck,
  answer: Answer,
  keyboard: Keyboard,
  typed: [Text],
  accented: Text,
) {
  require mark(deck, answer, keyboard, typed).verdict == :typo and is_in_deck(deck, accented)
  claim every note in mark(deck, answer, keyboard, typed).notes {
    if note.step is :paired(given, meant) and lacks_accents(keyboard, accented, given) {
      given == meant or lacks_accents(keyboard, meant, given)
    }
  }
}

proof fn harmless_changes_are_excusable(question: Question, notes: [Note]) {
  require every note in notes { is_harmless(question, note.step) }

  spec typed = notes.flat_map(note => note.step.typed_words())
  spec meant = notes.flat_map(note => note.step.meant_words())
  claim every word in typed { meant.has(word) or is_excusable(question, word) }
  claim every word in typed {
    every part: Text {
      if has_part(word, part) and is_part_in_deck(question.deck, part) {
        any own in meant { has_part(own, part) }
      }
    }
  }

  claim typed == meant or any word in typed { not is_in_deck(question.deck, word) }

  last = notes.last() else return
  earlier = notes[..notes.size - 1]
  harmless_changes_are_excusable(question, earlier)
  prove typed == earlier.flat_map(note => note.step.typed_words()) + last.step.typed_words()
}
