// Reads the notation for a card's answer, as in "(yo) habl[o]/charl[o]; estoy habl[ando]".
import unicode
import ./answer { Answer, Group, Phrase, Slot, Word }
import ./old_check
import ./spelling { letter_count }

pub table NotationError | message: Str {
  no_required_word      | "each answer needs a word that isn't optional"
  bad_parentheses       | "( and ) go in pairs around words, and can't be nested"
  part_of_a_word        | "only whole words can be optional, so write amigo/amigos for amigo(s)"
  bad_choice            | "a / goes between two words"
  ending_after_slash    | "write bonito/bonita for bonito/a, or put the shorter word first"
  words_run_together    | "add a space after a comma or dots between words, as in ne... pas"
  bad_ending            | "[ and ] go around the last letters of one word, as in bonit[o]/bonit[a]"
}

pub fn parse(text: Str) -> Answer {
  if runs_words_together(text) { fail NotationError.words_run_together }
  Answer { phrases: text.split(';').map(phrase => parse_phrase(phrase)) }
}

// Normalizing drops punctuation and puts no space in its place, so ne...pas would be "nepas".
fn runs_words_together(text: Str) -> Bool {
  // A mark belongs to its letter, and an ending's brackets aren't part of the word.
  chars = text.char_list().filter(c => not is_combining(c) and c is not '[' | ']')
  gaps = chars.split_where(c => unicode.is_letter(c))
  gaps.size > 2 and gaps[1..gaps.size - 1].any(gap => {
    gap is [','] | ['…'] or (gap.size >= 2 and gap.all(c => c == '.'))
  })
}

// Any script's marks stay with their letter, or नहीं,pas would seem to have more than a comma
// between its letters. So this is wider than spelling's `is_accent`, which has only those that may
// slip.
fn is_combining(c: Char) -> Bool { unicode.category(c) is :nonspacing_mark | :spacing_mark }

fn parse_phrase(text: Str) -> Phrase {
  var groups = List<Group>(), rest = text
  loop {
    (required, opened) = rest.cut('(')
    slots = parse_slots(required)
    if not slots.is_empty() { groups.push(Group { slots, is_optional: false }) }

    inside = opened else break
    (optional, some(after)) = inside.cut(')') else fail NotationError.bad_parentheses
    optional_slots = parse_slots(optional)
    if optional_slots.is_empty() { fail NotationError.bad_parentheses }
    if touches_a_word(required, after) { fail NotationError.part_of_a_word }
    groups.push(Group { slots: optional_slots, is_optional: true })
    rest = after
  }

  if groups.all(group => group.is_optional) { fail NotationError.no_required_word }
  Phrase { groups }
}

// Says whether parentheses between these two texts would have no space between them and a word.
fn touches_a_word(before: Str, after: Str) -> Bool {
  (_, left) = unicode.split_suffix_where(before, c => not c.is_space())
  (right, _) = unicode.split_prefix_where(after, c => not c.is_space() and c != '(')
  has_words(left) or has_words(right)
}

fn has_words(text: Str) -> Bool { not old_check.words(text).is_empty() }

fn parse_slots(text: Str) -> List<Slot> {
  if text.has('(') or text.has(')') { fail NotationError.bad_parentheses }

  var slots = List<Slot>()
  tight = text.split('/').map(part => unicode.trim(part)).join("/")
  for token in unicode.words(tight) {
    is_only_punctuation = token.find_in(marks) is none and not has_words(token)
    if is_only_punctuation { continue }
    words = token.split('/').map(choice => parse_word(choice))
    for at in 1..words.size {
      if looks_like_an_ending(words[at - 1], words[at]) { fail NotationError.ending_after_slash }
    }

    slots.push(Slot { words })
  }

  slots
}

// Textbooks write bonito/a for bonito/bonita, but el/la and una/un are choices of whole words.
fn looks_like_an_ending(before_slash: Word, after_slash: Word) -> Bool {
  letters = letter_count(after_slash.text.char_list())
  1 <= letters <= 2 and letter_count(before_slash.text.char_list()) >= 2 * letters
}

const marks = ascii_set("/[]")
const brackets = ascii_set("[]")

fn parse_word(text: Str) -> Word {
  if text.find_in(brackets) is none {
    [word] = old_check.words(text) else fail NotationError.bad_choice
    return Word { text: word, stem_size: word.size }
  }

  (stem, some(opened)) = text.cut('[') else fail NotationError.bad_ending
  (ending, some(after)) = opened.cut(']') else fail NotationError.bad_ending
  if text.count("[") > 1 or text.count("]") > 1 or has_words(after) {
    fail NotationError.bad_ending
  }

  // The word is normalized whole, as a typed one is. If that changes the stem's last letter, as an
  // accent just inside the bracket would, that letter is protected too.
  [word] = old_check.words("{stem}{ending}{after}") else fail NotationError.bad_ending
  stem_size = shared_start_size(word, old_check.words(stem).join(" "))
  if stem_size == word.size { fail NotationError.bad_ending }
  Word { text: word, stem_size }
}

// Returns the size in bytes of the characters that both texts start with.
fn shared_start_size(word: Str, stem: Str) -> Size {
  // Nothing that was written inside the brackets becomes stem, and no letter is cut in two.
  claim word.is_boundary(result) and stem.bytes.starts_with(word.bytes[..result])

  // The ending starts right at the bracket, unless normalizing changed the stem.
  claim if word.starts_with(stem) { result == stem.size }

  proof utf8_match(word.bytes, stem.bytes, 0)
  for (at, c) in unicode.char_indices(word) {
    if not stem.bytes.starts_with(word.bytes[..at + c.utf8_size()]) { return at }
  }

  word.size
}
