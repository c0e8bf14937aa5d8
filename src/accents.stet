// Says whether one word is another with accents left off, and finds those that it could be.
// In names here and elsewhere, such a word "lacks accents".
import unicode
import ./keyboard { Keyboard, plain_letter }
import ./spelling { letter_bounds }

// Each letter is typed in its place, as it is or with accents left off.
spec fn keeps_each_letter(keyboard: Keyboard, meant: Str, typed: Str) -> Bool {
  letter_bounds(typed).size == letter_bounds(meant).size
    and every n in 0..letter_bounds(meant).size - 1 {
      letter(meant, n) is some(wanted)
        and letter(typed, n) is some(given)
        and (given == wanted or letter_lacks_accents(keyboard, wanted, given))
    }
}

spec fn letter(word: Str, n: Int) -> Str? {
  word.slice(letter_bounds(word)[n], letter_bounds(word)[n + 1])
}

// Says whether the typed word is the meant one with some or all of its accents left off.
pub fn lacks_accents(keyboard: Keyboard, meant: Str, typed: Str) -> Bool {
  claim result == (typed != meant and keeps_each_letter(keyboard, meant, typed))

  meant_bounds = letter_bounds(meant)
  typed_bounds = letter_bounds(typed)
  if typed == meant or typed_bounds.size != meant_bounds.size { return false }

  for n in 1..meant_bounds.size {
    wanted = meant[meant_bounds[n - 1]..meant_bounds[n]]
    given = typed[typed_bounds[n - 1]..typed_bounds[n]]
    if given != wanted and not letter_lacks_accents(keyboard, wanted, given) { return false }
  }

  true
}

// Returns the rest of a typed word whose first letters are the stem, with or without its accents.
pub fn after_stem(keyboard: Keyboard, stem: Str, typed: Str) -> Str? {
  if typed.strip_prefix(stem) is some(rest) { return rest }

  end = try letter_bounds(typed).get(letter_bounds(stem).size - 1)
  if lacks_accents(keyboard, stem, typed[..end]) { typed[end..] } else { none }
}

// Says whether the letter was typed on its own key, and with no accent that it doesn't have.
fn letter_lacks_accents(keyboard: Keyboard, meant: Str, typed: Str) -> Bool {
  claim if result { without_accents(typed) == without_accents(meant) }

  wanted = unicode.nfd(meant).char_list()
  given = unicode.nfd(typed).char_list()
  if wanted.is_empty() or given.is_empty() { return false }

  // Unicode doesn't take ø or ß apart, so their plain letters come from the keyboard.
  (given[0] == wanted[0] or given[0] == plain_letter(wanted[0]))
    and is_subsequence(given[1..], wanted[1..])
    and meant.chars.first() is some(meant_letter)
    and typed.chars.first() is some(typed_letter)
    and keyboard.share_a_key(meant_letter, typed_letter)
}

fn is_subsequence(kept: [Char], accents: [Char]) -> Bool {
  var found: Size = 0
  for accent in accents {
    if kept.get(found) == accent { found += 1 }
  }

  found == kept.size
}

// Words by their plain letters, so that they can be found whichever accents were left off.
pub type AccentIndex { by_letters: Map<List<Char?>, List<Text>> = Map() }
  claim every letters, words in @by_letters {
    every word in words { has_plain_letters(word, letters) }
  }

pub fn AccentIndex.new() -> AccentIndex { AccentIndex {} }

pub spec fn AccentIndex.has(self, word: Str) -> Bool {
  any _, words in @by_letters { words.has(word) }
}

pub fn AccentIndex.add(edit self, word: Str) {
  claim every text: Text { @has(text) == ((old self).has(text) or text == word) }

  @by_letters.get_or_insert(plain_letters(word), []).push(word)
}

// Returns the words whose accents the typed one lacks, in the order that they were added.
pub fn AccentIndex.restore(self, keyboard: Keyboard, typed: Str) -> List<Text> {
  claim every word: Text {
    result.has(word) == (@has(word) and lacks_accents(keyboard, word, typed))
  }

  words = @by_letters.get(plain_letters(typed)) else return []
  words.filter(word => lacks_accents(keyboard, word, typed))
}

spec fn has_plain_letters(word: Str, letters: [Char?]) -> Bool {
  letters.size == letter_bounds(word).size - 1 and every n in 0..letters.size {
    letter(word, n) is some(each) and letters[n] == without_accents(each)
  }
}

fn plain_letters(word: Str) -> List<Char?> {
  claim has_plain_letters(word, result)

  bounds = letter_bounds(word)
  List.filled_by(bounds.size - 1, n => without_accents(word[bounds[n]..bounds[n + 1]]))
}

// This is none for the empty word's one empty letter.
fn without_accents(letter: Str) -> Char? {
  plain_letter(try unicode.nfd(letter).char_list().first())
}
