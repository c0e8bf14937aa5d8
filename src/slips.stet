// Says whether a thumb could have turned one word into another. It knows nothing of cards.
import ./keyboard { Keyboard, base_letter }

// In a shorter word, one letter is too much of the word to guess that the rest was known.
const min_word_letters = 4

pub table Slip   | label: Str {
  near_key       | "a neighboring key"
  accent         | "an accent"
  swapped        | "two letters swapped"
  dropped_letter | "a dropped letter"
  extra_letter   | "an extra letter"
}

// One change to a word, at the first letter where the two differ.
type Edit = replaced(Size) | swapped(Size) | dropped(Size) | added(Size)

fn single_edit(meant: [Char], typed: [Char]) -> Edit? {
  var at: Size = 0
  while at < meant.size and at < typed.size and meant[at] == typed[at] { at += 1 }

  if typed.size == meant.size + 1 and typed[at + 1..] == meant[at..] { return :added(at) }
  if typed.size == meant.size - 1 and typed[at..] == meant[at + 1..] { return :dropped(at) }
  if typed.size != meant.size or at == meant.size { return none }
  if typed[at + 1..] == meant[at + 1..] { return :replaced(at) }

  is_swap = typed[at] == meant[at + 1] and typed[at + 1] == meant[at]
  if is_swap and typed[at + 2..] == meant[at + 2..] { :swapped(at) } else { none }
}

// Says whether they differ by one letter or by one swap, whatever the keys.
pub fn is_one_edit(meant: Str, typed: Str) -> Bool {
  single_edit(meant.char_list(), typed.char_list()) is not none
}

pub fn find_slip(keyboard: Keyboard, meant_word: Str, typed_word: Str) -> Slip? {
  claim if result is not none { is_one_edit(meant_word, typed_word) }

  meant = meant_word.char_list()
  typed = typed_word.char_list()
  change = try single_edit(meant, typed)
  if meant.count(c => not is_accent(c)) < min_word_letters { return none }

  match change {
    :dropped(at) if has_accent_at(keyboard, meant, at) => :accent
    :added(at) if has_accent_at(keyboard, typed, at) => :accent
    :replaced(at) if has_accent_at(keyboard, meant, at) and is_accent(typed[at]) => :accent
    :replaced(at) if is_same_letter(keyboard, meant[at], typed[at]) => :accent
    :replaced(at) if keyboard.are_near(meant[at], typed[at]) => :near_key
    :swapped(at) if meant[at..at + 2].all(c => is_spelling(keyboard, c)) => :swapped
    :dropped(at) if is_spelling(keyboard, meant[at]) => :dropped_letter
    :added(at) if is_brushed(keyboard, typed, at) => :extra_letter
    else => none
  }
}

// Normalizing joins an accent to its letter only if Unicode has one character for the pair. Others,
// such as the stress mark in соба́ка, stay characters of their own.
fn is_accent(c: Char) -> Bool { c is '\u{300}'..='\u{36f}' }

// Says whether this character is an accent, and is on a letter that the keyboard has.
fn has_accent_at(keyboard: Keyboard, word: [Char], at: Size) -> Bool {
  is_accent(word[at])
    and word[..at].last_where(c => not is_accent(c)) is some(letter)
    and keyboard.can_type(letter)
}

fn is_same_letter(keyboard: Keyboard, a: Char, b: Char) -> Bool {
  keyboard.can_type(a) and base_letter(a) == base_letter(b)
}

// A digit, or a character that stands for a whole syllable, carries too much to be let off.
fn is_spelling(keyboard: Keyboard, c: Char) -> Bool { keyboard.can_type(c) or c is '\'' | '-' }

// Says whether the letter could have been touched along with the one before or after it.
fn is_brushed(keyboard: Keyboard, typed: [Char], at: Size) -> Bool {
  [at - 1, at + 1].any(beside => typed.get(beside) is some(c) and keyboard.are_near(c, typed[at]))
}
