// Decides whether one step of an alignment is right, a slip or a real mistake.
import ./accents { after_stem, lacks_accents }
import ./alignment { Step }
import ./answer { Word }
import ./deck { Deck, is_in_deck, is_part_in_deck, lacks_accents_of_deck_word }
import ./forms { MixUp, is_mix_up, lacks_accents_of_mix_up }
import ./keyboard { Keyboard }
import ./question { Question }
import ./slips { Slip, find_slip, is_one_edit, is_slip }
import ./spelling { has_part, parts }

pub type Mistake =
  | mix_up(Frozen<MixUp>)  // Held inline, it would double the size of every finding.
  | wrong_ending
  | other_word(card: Text)
  | wrong_form  // a listed word, or another form that isn't a mix-up of the meant word
  | wrong_word
  | missing_word
  | extra_word

pub type Finding = right | slip(Slip) | missing_space | mistake(Mistake)

// Whether a step spoils the ending of a rival, which is a word that the card allows in its place.
// That depends on the other steps, so it's `unchecked` while a search is still choosing them, or
// `suspected` if the same typed word spoiled one in an earlier search.
pub table RivalEndings | bars_slip: Bool {
  unchecked            | false
  suspected            | true
  spared               | false
  spoiled              | true
}

// Any difference has to be clear of a protected ending from both sides: the typed word has that
// ending, and goes wrong before its stem is over. So "comio" has the wrong ending for com[o].
pub spec fn respects_ending(word: Word, typed: Str) -> Bool {
  word.stem_size == word.text.size
    or (typed.bytes.ends_with(word.text.bytes[word.stem_size..])
      and not typed.bytes.starts_with(word.text.bytes[..word.stem_size]))
}

// It respects the meant word's ending, wherever on the card that's protected.
spec fn respects_own_ending(question: Question, typed: Str, meant: Str) -> Bool {
  every word in question.words {
    if word.text == meant {
      respects_ending(word, typed) and not has_stem_and_other_ending(question.keyboard, word, typed)
    }
  }
}

// The typed word is a single edit into this word's ending, wherever on the card that's protected.
pub spec fn spoils(card_words: [Word], typed: Str, text: Str) -> Bool {
  opaque
  typed.size <= Size.max_items() and any word in card_words {
    word.text == text and is_one_edit(word.text, typed) and not respects_ending(word, typed)
  }
}

// It's another word or form with accents left off. A deck's word doesn't count if it's also the
// meant word with accents left off.
spec fn lacks_accents_of_another(question: Question, typed: Str, meant: Str) -> Bool {
  lacks_accents_of_mix_up(question.deck.forms, question.keyboard, typed, meant)
    or (lacks_accents_of_deck_word(question.deck, question.keyboard, typed)
      and not lacks_accents(question.keyboard, meant, typed))
}

// It's a listed whole word, or a mix-up of some word on the card.
pub spec fn is_another_form(question: Question, typed: Str) -> Bool {
  question.deck.forms.has_word(typed)
    or any word in question.words { is_mix_up(question.deck.forms, typed, word.text) }
}

// What has to be true of a mistyped word before it's let off, whatever it was lined up with.
pub spec fn is_excusable(question: Question, typed: Str) -> Bool {
  typed.size <= Size.max_items()
    and not is_in_deck(question.deck, typed)
    and not is_another_form(question, typed)
}

// No word of the deck has come in as a part of the typed one, unless it was meant.
pub spec fn adds_no_deck_part(deck: Deck, typed: Str, meant: [Str]) -> Bool {
  every part: Text {
    if has_part(typed, part) and is_part_in_deck(deck, part) {
      any word in meant { has_part(word, part) }
    }
  }
}

// The word is right, or the thumb slipped and didn't spoil an ending, or make a deck's word or
// another form.
pub spec fn is_at_most_a_slip(question: Question, typed: Str, meant: Str) -> Bool {
  opaque
  typed == meant
    or (is_slip(question.keyboard, meant, typed, question.deck.forms.has_word(meant))
      and respects_own_ending(question, typed, meant)
      and not is_mix_up(question.deck.forms, typed, meant)
      and not lacks_accents_of_another(question, typed, meant)
      and is_excusable(question, typed)
      and adds_no_deck_part(question.deck, typed, [meant]))
}

// The step could be part of a typo, rivals aside.
pub spec fn is_harmless(question: Question, step: Step) -> Bool {
  match step {
    :paired(typed, meant) => is_at_most_a_slip(question, typed, meant)
    :joined(first, second) => {
      is_excusable(question, first + second)
        and adds_no_deck_part(question.deck, first + second, [first, second])
        and not spoils(question.words, first + second, first)
        and not spoils(question.words, first + second, second)
    }
    :missing(_) | :extra(_) => false
  }
}

pub fn judge(question: Question, step: Step, rivals: RivalEndings) -> Finding {
  // A step is let off exactly when nothing bars it.
  claim (result is not :mistake(_))
    == (is_harmless(question, step) and (step.mistyped_word() is none or not rivals.bars_slip))

  // Accents left off never pass unmentioned, or as another kind of slip.
  claim if step is :paired(typed, meant) and lacks_accents(question.keyboard, meant, typed) {
    result is :slip(:accent) | :mistake(_)
  }

  // A mix-up is always given as the reason, and nothing else is called one.
  claim (result is :mistake(:mix_up(_)))
    == (step is :paired(typed, meant) and is_mix_up(question.deck.forms, typed, meant))

  match step {
    :paired(typed, meant) if typed == meant => :right
    :paired(typed, meant) => judge_mistyped(question, typed, [meant], rivals)
    :joined(first, second) => judge_mistyped(question, first + second, [first, second], rivals)
    :missing(_) => :mistake(:missing_word)
    :extra(_) => :mistake(:extra_word)
  }
}

// Every bar on a slip is here, in order, and the first that applies gives the reason. `meant` is
// one word, or two that were typed with no space between.
fn judge_mistyped(question: Question, typed: Str, meant: [Str], rivals: RivalEndings) -> Finding {
  // This is the hard case of `judge`'s first claim, which is too large to prove in one piece.
  claim if meant is [word] and typed != word {
    (result is not :mistake(_))
      == (is_at_most_a_slip(question, typed, word) and not rivals.bars_slip)
  }

  deck = question.deck
  keyboard = question.keyboard

  // 1. It's a mix-up of the meant word.
  if meant is [word] and deck.forms.mix_up(typed, word) is some(mix_up) {
    return :mistake(:mix_up(Frozen.of(mix_up)))
  }

  // 2. Its protected ending was replaced. That's known without looking for a slip, which is slow.
  if replaces_own_ending(question, typed, meant) { return :mistake(:wrong_ending) }

  // 3. It's a slip, but in a protected ending: its own or a rival's.
  excuse = find_excuse(question, typed, meant)
  if excuse is not none and (rivals.bars_slip or slips_in_own_ending(question, typed, meant)) {
    return :mistake(:wrong_ending)
  }

  // 4. It has a word from the deck. One of this card's that's no slip is just out of place.
  is_out_of_place = excuse is none and question.words.any(word => word.text == typed)
  if not is_out_of_place and source_card(deck, typed, meant) is some(card) {
    return :mistake(:other_word(card))
  }

  // 5. No slip of the thumb gives it.
  let_off = excuse else return :mistake(:wrong_word)

  // 6. It's a listed word, or a mix-up of any word on the card.
  if is_listed_or_mix_up(question, typed) { return :mistake(:wrong_form) }

  // Accents aren't put back on two words run together.
  [word] = meant else return let_off
  prove is_slip(keyboard, word, typed, deck.forms.has_word(word))
  prove respects_own_ending(question, typed, word)
  prove adds_no_deck_part(deck, typed, [word])
  lacks_own_accents = let_off is :slip(:accent) and lacks_accents(keyboard, word, typed)

  // 7. It's a word from the deck with accents left off.
  if not lacks_own_accents and deck.card_with_accented(keyboard, typed) is some(card) {
    return :mistake(:other_word(card))
  }

  // 8. It's a mix-up of the meant word with accents left off.
  if deck.forms.is_mix_up_lacking_accents(keyboard, typed, word, lacks_own_accents) {
    return :mistake(:wrong_form)
  }

  let_off
}

// Returns what the word would be let off as, if nothing barred it.
fn find_excuse(question: Question, typed: Str, meant: [Str]) -> Finding? {
  claim if meant is [word] {
    (result is not none)
      == is_slip(question.keyboard, word, typed, question.deck.forms.has_word(word))
  }

  [word] = meant else return :missing_space
  :slip(try find_slip(question.keyboard, word, typed, question.deck.forms.has_word(word)))
}

// Says whether the meant word's stem has another ending, however far from a slip that is.
fn replaces_own_ending(question: Question, typed: Str, meant: [Str]) -> Bool {
  meant is [text] and question.words.any(word => {
    word.text == text and has_stem_and_other_ending(question.keyboard, word, typed)
  })
}

// Says whether a slip or a missing space touches the protected ending of a meant word.
fn slips_in_own_ending(question: Question, typed: Str, meant: [Str]) -> Bool {
  if meant is [text] {
    question.words.any(word => word.text == text and differs_in_ending(word, typed))
  } else {
    spoiled_words(question.words, typed).any(word => meant.has(word))
  }
}

fn is_listed_or_mix_up(question: Question, typed: Str) -> Bool {
  claim result == is_another_form(question, typed)

  forms = question.deck.forms
  forms.has_word(typed) or question.words.any(word => forms.best_fit(typed, word.text) is not none)
}

// Returns the first card that has the typed word, or else the first of its parts that wasn't meant.
fn source_card(deck: Deck, typed: Str, meant: [Str]) -> Text? {
  claim (result is none) == (not is_in_deck(deck, typed) and adds_no_deck_part(deck, typed, meant))

  if deck.card_with(typed) is some(card) { return card }
  for part in parts(typed) {
    card = deck.card_with_part(part) else continue
    if not meant.any(word => parts(word).has(part)) { return card }
  }

  none
}

pub fn spoiled_words(card_words: [Word], typed: Str) -> List<Text> {
  claim every text: Text { result.has(text) == spoils(card_words, typed, text) }

  spoiled =
    card_words.filter(word => differs_in_ending(word, typed) and is_one_edit(word.text, typed))
  Set.of(spoiled.map(word => copy word.text)).keys()
}

// Says whether a difference from this word is in its protected ending, or right at the bracket.
fn differs_in_ending(word: Word, typed: Str) -> Bool {
  not word.ending().is_empty()
    and (typed.bytes.starts_with(word.stem()) or not typed.bytes.ends_with(word.ending()))
}

// Says whether the stem was typed, with or without its accents, and then anything but its ending.
fn has_stem_and_other_ending(keyboard: Keyboard, word: Word, typed: Str) -> Bool {
  0 < word.stem_size < word.text.size
    and after_stem(keyboard, word.text[..word.stem_size], typed) is some(rest)
    and rest.bytes != word.ending()
}
