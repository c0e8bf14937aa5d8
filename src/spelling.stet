// What a normalized word is made of.
import unicode

// Apostrophes, hyphens, digits and accents that stand alone aren't letters.
pub fn letter_count(word: [Char]) -> Size { word.count(c => unicode.is_letter(c)) }

// Normalizing joins an accent to its letter only if Unicode has one character for the pair. Others,
// such as the stress mark in соба́ка, stay characters of their own. This is narrower than notation's
// `is_combining`, since a mark such as a Hindi vowel sign spells a sound, and isn't an accent.
pub fn is_accent(c: Char) -> Bool { c is '\u{300}'..='\u{36f}' }

// Returns each place where the word can be cut without parting a letter from its accents, in bytes.
// They include its start and its end.
pub fn letter_bounds(word: Str) -> List<Size> {
  claim every at in result { word.is_boundary(at) }

  var bounds: List<Size> = [0]
  for (at, c) in unicode.char_indices(word) {
    if at > 0 and not is_accent(c) { bounds.push(at) }
  }

  bounds.push(word.size)
  bounds
}

// A word's parts are the pieces that its apostrophes separate. So po' has one, and l'ami has two.
pub spec fn has_part(word: [u8], part: [u8]) -> Bool {
  part.size > 0 and word.parts('\'').has(part)
}

pub fn parts(word: Str) -> List<Str> {
  claim every part: Text { result.has(part) == has_part(word, part) }

  word.split('\'').filter(part => not part.is_empty())
}
