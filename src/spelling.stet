// What a normalized word is made of.
import unicode

// Apostrophes, hyphens, digits and accents that stand alone aren't letters.
pub fn letter_count(word: [Char]) -> Size { word.count(c => unicode.is_letter(c)) }
