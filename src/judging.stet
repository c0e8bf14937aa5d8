// Decides whether one step of an alignment is right, a slip or a real mistake.
import ./accents { after_stem, lacks_accents }
import ./alignment { Step }
import ./answer { Word }
import ./deck { Deck, is_in_deck, is_part_in_deck, lacks_accents_of_deck_word }
import ./forms { MixUp, is_mix_up, lacks_accents_of_mix_up }
import ./keyboard { Keyboard }
import ./question { Question }
import ./slips { Slip, find_slip, is_one_edit, is_slip }
import ./spelling { has_part, parts }

pub type Mistake =
  | mix_up(Frozen<MixUp>)  // Held inline, it would double the size of every finding.
  | wrong_ending
  | other_word(card: Text)
  | wrong_form  // a listed word, or another form that isn't a mix-up of the meant word
  | wrong_word
  | missing_word
  | extra_word

pub type Finding = right | slip(Slip) | missing_space | mistake(Mistake)

// Any difference has to be clear of a protected ending from both sides: the typed word has that
// ending, and goes wrong before its stem is over. So "comio" has the wrong ending for com[o].
pub spec fn respects_ending(word: Word, typed: Str) -> Bool {
  word.stem_size == word.text.size
    or (typed.bytes.ends_with(word.text.bytes[word.stem_size..])
      and not typed.bytes.starts_with(word.text.bytes[..word.stem_size]))
}

// It respects the meant word's ending, wherever on the card that's protected.
spec fn respects_own_ending(question: Question, typed: Str, meant: Str) -> Bool {
  every word in question.words {
    if word.text == meant {
      respects_ending(word, typed) and not has_stem_and_other_ending(question.keyboard, word, typed)
    }
  }
}

// The typed word is a single edit into this word's ending, wherever on the card that's protected.
pub spec fn spoils(card_words: [Word], typed: Str, text: Str) -> Bool {
  opaque
  typed.size <= Size.max_items() and any word in card_words {
    word.text == text and is_one_edit(word.text, typed) and not respects_ending(word, typed)
  }
}

// It's another word or form with accents left off. A deck's word doesn't count if it's also the
// meant word with accents left off.
spec fn lacks_accents_of_another(question: Question, typed: Str, meant: Str) -> Bool {
  lacks_accents_of_mix_up(question.deck.forms, question.keyboard, typed, meant)
    or (lacks_accents_of_deck_word(question.deck, question.keyboard, typed)
      and not lacks_accents(question.keyboard, meant, typed))
}

// It's a listed whole word, or a mix-up of some word on the card.
pub spec fn is_another_form(question: Question, typed: Str) -> Bool {
  question.deck.forms.has_word(typed)
    or any word in question.words { is_mix_up(question.deck.forms, typed, word.text) }
}

// What has to be true of a mistyped word before it's let off, whatever it was lined up with.
pub spec fn is_excusable(question: Question, typed: Str) -> Bool {
  typed.size <= Size.max_items()
    and not is_in_deck(question.deck, typed)
    and not is_another_form(question, typed)
}

// No word of the deck has come in as a part of the typed one, unless it was meant.
pub spec fn adds_no_deck_part(deck: Deck, typed: Str, meant: [Str]) -> Bool {
  every part: Text {
    if has_part(typed, part) and is_part_in_deck(deck, part) {
      any word in meant { has_part(word, part) }
    }
  }
}

// The word is right, or the thumb slipped and didn't spoil an ending, or make a deck's word or
// another form.
pub spec fn is_at_most_a_slip(question: Question, typed: Str, meant: Str) -> Bool {
  opaque
  typed == meant
    or (is_slip(question.keyboard, meant, typed, question.deck.forms.has_word(meant))
      and respects_own_ending(question, typed, meant)
      and not is_mix_up(question.deck.forms, typed, meant)
      and not lacks_accents_of_another(question, typed, meant)
      and is_excusable(question, typed)
      and adds_no_deck_part(question.deck, typed, [meant]))
}

// The step could be part of a typo, rivals aside.
pub spec fn is_harmless(question: Question, step: Step) -> Bool {
  match step {
    :paired(typed, meant) => is_at_most_a_slip(question, typed, meant)
    :joined(first, second) => {
      is_excusable(question, first + second)
        and adds_no_deck_part(question.deck, first + second, [first, second])
        and not spoils(question.words, first + second, first)
        and not spoils(question.words, first + second, second)
    }
    :missing(_) | :extra(_) => false
  }
}

// The step `spoils_rival` if it spoils the ending of another word, which the card allows in its
// place.
pub fn judge(question: Question, step: Step, spoils_rival: Bool) -> Finding {
  claim (result is not :mistake(_))
    == (is_harmless(question, step) and (step.mistyped_word() is none or not spoils_rival))

  // Accents left off never pass unmentioned, or as another kind of slip.
  claim if step is :paired(typed, meant) and lacks_accents(question.keyboard, meant, typed) {
    result is :slip(:accent) | :mistake(_)
  }

  // A mix-up is always given as the reason, and nothing else is called one.
  claim (result is :mistake(:mix_up(_)))
    == (step is :paired(typed, meant) and is_mix_up(question.deck.forms, typed, meant))

  match step {
    :paired(typed, meant) if typed == meant => :right
    :paired(typed, meant) if question.deck.forms.mix_up(typed, meant) is some(mix_up) => {
      :mistake(:mix_up(Frozen.of(mix_up)))
    }
    :paired(typed, meant)
        if question.words.any(
          word => word.text == meant and has_stem_and_other_ending(question.keyboard, word, typed)
        ) => {
      :mistake(:wrong_ending)
    }
    :paired(typed, meant) => match find_slip(
      question.keyboard,
      meant,
      typed,
      question.deck.forms.has_word(meant),
    ) {
      some(_) if spoils_rival => :mistake(:wrong_ending)
      some(_)
          if question.words.any(word => word.text == meant and differs_in_ending(word, typed)) => {
        :mistake(:wrong_ending)
      }
      some(_) if objection(question, typed, [meant]) is some(finding) => finding
      some(_) if mistake_lacking_accents(question, typed, meant) is some(mistake) =>
        :mistake(mistake)
      some(slip) => :slip(slip)
      none => :mistake(name_mistake(question, typed, meant))
    }
    :joined(first, second) => {
      spoiled = spoiled_words(question.words, first + second)
      if spoils_rival or spoiled.has(first) or spoiled.has(second) {
        return :mistake(:wrong_ending)
      }

      objection(question, first + second, [first, second]) else :missing_space
    }
    :missing(_) => :mistake(:missing_word)
    :extra(_) => :mistake(:extra_word)
  }
}

// Returns why this word can't be let off, however much it looks like a slip.
fn objection(question: Question, typed: Str, meant: [Str]) -> Finding? {
  claim (result is none)
    == (is_excusable(question, typed) and adds_no_deck_part(question.deck, typed, meant))

  if source_card(question.deck, typed, meant) is some(card) { return :mistake(:other_word(card)) }

  is_barred = question.deck.forms.has_word(typed)
    or question.words.any(word => question.deck.forms.best_fit(typed, word.text) is not none)
  if is_barred { :mistake(:wrong_form) } else { none }
}

// Returns the mistake that a slip would have been, if its accents had been typed.
fn mistake_lacking_accents(question: Question, typed: Str, meant: Str) -> Mistake? {
  claim (result is not none) == lacks_accents_of_another(question, typed, meant)
  claim result is none | some(:other_word(_) | :wrong_form)

  deck = question.deck
  lacks_own_accents = lacks_accents(question.keyboard, meant, typed)
  if not lacks_own_accents and deck.card_with_accented(question.keyboard, typed) is some(card) {
    return :other_word(card)
  }

  is_form = deck.forms.is_mix_up_lacking_accents(question.keyboard, typed, meant, lacks_own_accents)
  if is_form { :wrong_form } else { none }
}

// Returns the first card that has the typed word, or else the first of its parts that wasn't meant.
fn source_card(deck: Deck, typed: Str, meant: [Str]) -> Text? {
  claim (result is none) == (not is_in_deck(deck, typed) and adds_no_deck_part(deck, typed, meant))

  if deck.card_with(typed) is some(card) { return card }
  for part in parts(typed) {
    card = deck.card_with_part(part) else continue
    if not meant.any(word => parts(word).has(part)) { return card }
  }

  none
}

pub fn spoiled_words(card_words: [Word], typed: Str) -> List<Text> {
  claim every text: Text { result.has(text) == spoils(card_words, typed, text) }

  spoiled =
    card_words.filter(word => differs_in_ending(word, typed) and is_one_edit(word.text, typed))
  Set.of(spoiled.map(word => copy word.text)).keys()
}

fn differs_in_ending(word: Word, typed: Str) -> Bool {
  not word.ending().is_empty()
    and (typed.bytes.starts_with(word.stem()) or not typed.bytes.ends_with(word.ending()))
}

// Says whether the stem was typed, with or without its accents, and then anything but its ending.
fn has_stem_and_other_ending(keyboard: Keyboard, word: Word, typed: Str) -> Bool {
  0 < word.stem_size < word.text.size
    and after_stem(keyboard, word.text[..word.stem_size], typed) is some(rest)
    and rest.bytes != word.ending()
}

// Chooses the most helpful name for a difference that's already known to be a mistake.
fn name_mistake(question: Question, typed: Str, meant: Str) -> Mistake {
  if question.words.any(word => word.text == typed) { return :wrong_word }
  if source_card(question.deck, typed, [meant]) is some(card) {
    :other_word(card)
  } else {
    :wrong_word
  }
}
