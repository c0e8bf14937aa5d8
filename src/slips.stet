// Says whether a thumb could have turned one word into another. It knows nothing of cards.
import unicode
import ./accents { lacks_accents }
import ./keyboard { Keyboard }
import ./spelling { is_accent, letter_count }

// In a shorter word, one letter is too much of the word to guess that the rest was known.
const min_word_letters = 4

pub table Slip   | label: Str {
  near_key       | "a neighboring key"
  accent         | "an accent"
  swapped        | "two letters swapped"
  dropped_letter | "a dropped letter"
  extra_letter   | "an extra letter"
}

// One change to a word, at the first letter where the two differ.
type Edit = replaced(Size) | swapped(Size) | dropped(Size) | added(Size)

// Says whether the words are the same apart from `taken` letters of the one and `put` of the other.
spec fn differ_only_at(meant: [Char], typed: [Char], at: Int, taken: Size, put: Size) -> Bool {
  0 <= at <= meant.size - taken
    and typed.size == meant.size - taken + put
    and (every i in 0..at { meant[i] == typed[i] })
    and every i in at + taken..meant.size { meant[i] == typed[i - taken + put] }
}

// What each edit means, at any place in the word.
spec fn gives(meant: [Char], change: Edit, typed: [Char]) -> Bool {
  match change {
    :replaced(at) => differ_only_at(meant, typed, at, 1, 1) and typed[at] != meant[at]
    :swapped(at) => {
      differ_only_at(meant, typed, at, 2, 2)
        and typed[at] != meant[at]
        and typed[at] == meant[at + 1]
        and typed[at + 1] == meant[at]
    }
    :dropped(at) => differ_only_at(meant, typed, at, 1, 0)
    :added(at) => differ_only_at(meant, typed, at, 0, 1)
  }
}

// In a run of one letter, dropping or adding any of them gives the same word as the last one does.
spec fn stands_for(meant: [Char], typed: [Char], found: Edit, made: Edit) -> Bool {
  match made {
    :dropped(start) => found is :dropped(end) and is_run(meant, start, end)
    :added(start) => found is :added(end) and is_run(typed, start, end)
    :replaced(_) | :swapped(_) => found == made
  }
}

spec fn is_run(word: [Char], first: Int, last: Int) -> Bool {
  0 <= first <= last < word.size and every i in first..=last { word[i] == word[first] }
}

fn single_edit(meant: [Char], typed: [Char]) -> Edit? {
  claim if result is some(change) { gives(meant, change, typed) }
  claim every change: Edit {
    if gives(meant, change, typed) {
      result is some(found) and stands_for(meant, typed, found, change)
    }
  }

  var at: Size = 0
  while at < meant.size and at < typed.size and meant[at] == typed[at] {
    invariant every start in 0..=at {
      if differ_only_at(meant, typed, start, 1, 0) { is_run(meant, start, at) }
    }

    invariant every start in 0..=at {
      if differ_only_at(meant, typed, start, 0, 1) { is_run(typed, start, at) }
    }

    at += 1
  }

  if typed.size == meant.size + 1 and typed[at + 1..] == meant[at..] { return :added(at) }
  if typed.size == meant.size - 1 and typed[at..] == meant[at + 1..] { return :dropped(at) }
  if typed.size != meant.size or at == meant.size { return none }
  if typed[at + 1..] == meant[at + 1..] { return :replaced(at) }

  is_swap = typed[at] == meant[at + 1] and typed[at + 1] == meant[at]
  if is_swap and typed[at + 2..] == meant[at + 2..] { :swapped(at) } else { none }
}

// Says whether they differ by one letter or by one swap, whatever the keys.
pub fn is_one_edit(meant: Str, typed: Str) -> Bool {
  claim result == any change: Edit { gives(meant.char_list(), change, typed.char_list()) }

  single_edit(meant.char_list(), typed.char_list()) is not none
}

pub spec fn is_slip(keyboard: Keyboard, meant: Str, typed: Str, is_listed_form: Bool) -> Bool {
  opaque
  lacks_accents(keyboard, meant, typed)
    or is_one_edit_slip(keyboard, meant.char_list(), typed.char_list(), is_listed_form)
}

spec fn is_one_edit_slip(
  keyboard: Keyboard,
  meant: [Char],
  typed: [Char],
  is_listed_form: Bool,
) -> Bool {
  any change: Edit {
    is_slip_by(keyboard, meant, change, typed)
      and (is_listed_form
        or meant.count(c => unicode.is_letter(c)) >= 4
        or (change is :dropped(at) and is_inner_apostrophe(meant, at)))
  }
}

// It's between two letters, of which the first may have accents.
spec fn is_inner_apostrophe(word: [Char], at: Int) -> Bool {
  0 < at < word.size - 1
    and word[at] == '\''
    and unicode.is_letter(word[at + 1])
    and any letter in 0..at {
      unicode.is_letter(word[letter])
        and not is_accent(word[letter])
        and every i in letter + 1..at { is_accent(word[i]) }
    }
}

spec fn is_slip_by(keyboard: Keyboard, meant: [Char], change: Edit, typed: [Char]) -> Bool {
  gives(meant, change, typed) and match change {
    :replaced(at) => {
      keyboard.are_near(meant[at], typed[at])
        or (is_accent_on_key(keyboard, meant, at) and is_accent(typed[at]))
    }
    :swapped(at) => may_slip(keyboard, meant[at]) and may_slip(keyboard, meant[at + 1])
    :dropped(at) => may_slip(keyboard, meant[at]) or is_accent_on_key(keyboard, meant, at)
    :added(at) => {
      (at > 0 and keyboard.are_near(meant[at - 1], typed[at]))
        or (at < meant.size and keyboard.are_near(meant[at], typed[at]))
        or is_accent_on_key(keyboard, typed, at)
    }
  }
}

spec fn may_slip(keyboard: Keyboard, c: Char) -> Bool {
  keyboard.can_type(c) or c == '\'' or c == '-'
}

spec fn is_accent_on_key(keyboard: Keyboard, word: [Char], at: Int) -> Bool {
  at < word.size and any letter in 0..at {
    keyboard.can_type(word[letter])
      and not is_accent(word[letter])
      and every i in letter + 1..=at { is_accent(word[i]) }
  }
}

// A meant word that's in the list of forms may have a slip however short it is.
pub fn find_slip(
  keyboard: Keyboard,
  meant_word: Str,
  typed_word: Str,
  is_listed_form: Bool = false,
) -> Slip? {
  claim if result is not none {
    is_one_edit(meant_word, typed_word) or lacks_accents(keyboard, meant_word, typed_word)
  }

  // Accents left off are one slip, however many they are and however short the word is.
  claim if lacks_accents(keyboard, meant_word, typed_word) { result == :accent }

  // It finds every slip that README.md lists, wherever in the word it is, and nothing else.
  claim (result is not none) == is_slip(keyboard, meant_word, typed_word, is_listed_form)

  if lacks_accents(keyboard, meant_word, typed_word) { return :accent }

  meant = meant_word.char_list()
  typed = typed_word.char_list()
  change = try single_edit(meant, typed)
  if change is :dropped(at) and has_inner_apostrophe_at(meant, at) { return :dropped_letter }
  if not is_listed_form and letter_count(meant) < min_word_letters { return none }

  match change {
    :dropped(at) if has_accent_at(keyboard, meant, at) => :accent
    :added(at) if has_accent_at(keyboard, typed, at) => :accent
    :replaced(at) if has_accent_at(keyboard, meant, at) and is_accent(typed[at]) => :accent
    :replaced(at) if keyboard.share_a_key(meant[at], typed[at]) => :accent
    :replaced(at) if keyboard.are_near(meant[at], typed[at]) => :near_key
    :swapped(at) if meant[at..at + 2].all(c => is_spelling(keyboard, c)) => :swapped
    :dropped(at) if is_spelling(keyboard, meant[at]) => :dropped_letter
    :added(at) if is_brushed(keyboard, typed, at) => :extra_letter
    else => none
  }
}

// Says whether this character is an accent, and is on a letter that the keyboard has.
fn has_accent_at(keyboard: Keyboard, word: [Char], at: Size) -> Bool {
  require at < word.size
  claim result == is_accent_on_key(keyboard, word, at)

  is_accent(word[at])
    and word[..at].last_where(c => not is_accent(c)) is some(letter)
    and keyboard.can_type(letter)
}

fn has_inner_apostrophe_at(word: [Char], at: Size) -> Bool {
  require at < word.size
  claim result == is_inner_apostrophe(word, at)

  word[at] == '\''
    and word[..at].last_where(c => not is_accent(c)) is some(before)
    and word.get(at + 1) is some(after)
    and unicode.is_letter(before)
    and unicode.is_letter(after)
}

// A digit, or a character that stands for a whole syllable, carries too much to be let off.
fn is_spelling(keyboard: Keyboard, c: Char) -> Bool { keyboard.can_type(c) or c is '\'' | '-' }

// Says whether the letter could have been touched along with the one before or after it.
fn is_brushed(keyboard: Keyboard, typed: [Char], at: Size) -> Bool {
  [at - 1, at + 1].any(beside => typed.get(beside) is some(c) and keyboard.are_near(c, typed[at]))
}
