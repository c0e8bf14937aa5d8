// What a normalized word is made of.
import unicode

// Apostrophes, hyphens, digits and accents that stand alone aren't letters.
pub fn letter_count(word: [Char]) -> Size { word.count(c => unicode.is_letter(c)) }

// A word's parts are the pieces that its apostrophes separate. So po' has one, and l'ami has two.
pub spec fn has_part(word: [u8], part: [u8]) -> Bool {
  part.size > 0 and word.parts('\'').has(part)
}

pub fn parts(word: Str) -> List<Str> {
  claim every part: Text { result.has(part) == has_part(word, part) }

  word.split('\'').filter(part => not part.is_empty())
}
