// The main model: a plain version of every rule that decides a verdict, on any keyboard. It works
// in letters and never in bytes, and calls nothing of the program's. languages.tests compares it
// with the program on real words. three_keys.tests has a second model, and says what that adds.
import unicode
import ./fixtures { Listed }
import ./keyboard { Keyboard }
import ./keys
import ./marking { Verdict }

// A word, in lower case and without punctuation.
pub data Entry { stem: Text, ending: Text }

pub fn Entry.text(self) -> Text { "{@stem}{@ending}" }

pub type Model { neighbors: Map<Char, List<Char>>, letters: Map<Char, Char>, list: List<Listed> }

pub fn Model.new(keyboard: Keyboard, take list: List<Listed> = []) -> Model {
  Model { neighbors: keys.neighbors(keyboard), letters: keys.letters(keyboard), list }
}

fn Model.key(self, letter: Char) -> Char {
  @letters.get(letter) else unicode.nfd("{letter}").char_list()[0]
}

fn Model.has_key(self, letter: Char) -> Bool { @neighbors.has(@key(letter)) }

fn Model.are_near(self, a: Char, b: Char) -> Bool {
  around = @neighbors.get(@key(a)) else return false
  @key(a) == @key(b) or around.has(@key(b))
}

fn Model.lists_word(self, word: Str) -> Bool {
  not word.starts_with("-") and @list.any(row => row.form == word)
}

fn is_stress(c: Char) -> Bool { c is '\u{300}' | '\u{301}' }

// All of the tests' languages have capitals.
fn is_letter(c: Char) -> Bool { unicode.upper("{c}") != "{c}" }

pub fn Entry.letters(self) -> Size { @text().char_list().count(is_letter) }

// One edit to a word. It takes out the letters from `start` up to `end`, and puts others in.
data Change { start: Size, end: Size, put: List<Char> }

// Returns every single edit that makes the one word into the other.
fn changes(meant: [Char], typed: [Char]) -> List<Change> {
  var found = List<Change>()
  if meant == typed { return found }
  for start in 0..=meant.size {
    for (taken, added) in [(0, 1), (1, 0), (1, 1), (2, 2)] {
      end = start + taken
      if end > meant.size or meant.size - taken + added != typed.size { continue }
      put = copy typed[start..start + added]
      if taken == 2 and put != meant[start..end].reversed() { continue }
      if meant[..start] == typed[..start] and meant[end..] == typed[start + added..] {
        found.push(Change { start, end, put })
      }
    }
  }

  found
}

// Returns the word with each choice of its accents left off, apart from none of them.
pub fn Model.lacking_accents(self, word: Str) -> List<Text> {
  var words: List<Text> = [""]
  for letter in unicode.graphemes(word) {
    spellings = @spellings(letter)
    words = words.flat_map(start => spellings.map(end => start + end))
  }

  words.filter(lacking => lacking != word)
}

// Returns each way to type the letter on its key, with all, some or none of its accents.
fn Model.spellings(self, letter: Str) -> List<Text> {
  key = @key(letter.char_list()[0])
  if not @neighbors.has(key) { return [letter] }

  pieces = unicode.nfd(letter).char_list()
  var found: List<Text> = ["{pieces[0]}", "{unicode.nfd("{key}").char_list()[0]}"]
  for accent in pieces[1..] { found += found.map(start => "{start}{accent}") }
  composed = Set.of(found.map(each => unicode.nfc(each))).keys()
  composed.filter(each => @key(each.char_list()[0]) == key)
}

pub fn Model.is_slip(self, meant: Entry, typed: Str) -> Bool {
  if @lacking_accents(meant.text()).has(typed) { return true }

  word = meant.text().char_list()
  changes(word, typed.char_list()).any(change => {
    letters_before = word[..change.start].filter(c => not is_stress(c))
    takes_stress = letters_before.last() is some(letter) and @has_key(letter)
    taken = word[change.start..change.end]
    is_between_letters = letters_before.last_items(1).any(is_letter)
      and word[change.end..].first_items(1).any(is_letter)
    if taken == ['\''] and change.put.is_empty() and is_between_letters { return true }
    if word.count(is_letter) < 4 and not @lists_word(meant.text()) { return false }

    if (taken + change.put).all(is_stress) { return taken.size < 2 and takes_stress }
    if change.put is [put] {
      if taken is [was] { return @are_near(was, put) }

      beside = word[..change.start].last_items(1) + word[change.start..].first_items(1)
      return beside.any(c => @are_near(c, put))
    }

    taken.all(c => @has_key(c) or c == '\'' or c == '-')
  })
}

fn spoils_ending(meant: Entry, typed: Str) -> Bool {
  bracket = meant.stem.char_count()
  not meant.ending.is_empty()
    and changes(meant.text().char_list(), typed.char_list())
      .any(change => change.end > bracket or change.start == bracket)
}

// The typed word stands for meant[start..end]. Their endings count, and so do those of the words
// that the card allows in their place.
fn spoils_ending_in_place(
  answers: [List<Entry>],
  meant: [Text],
  start: Int,
  end: Int,
  typed: Str,
) -> Bool {
  Set.of(answers.flat_map(answer => copy answer)).any(word => {
    instead = meant[..start] + [word.text()] + meant[end..]
    spoils_ending(word, typed)
      and (meant[start..end].has(word.text())
        or answers.any(answer => answer.map(each => each.text()) == instead))
  })
}

// Says whether accents were left off the word, and not just off its stem.
fn Model.ending_lacks_accents(self, word: Entry, typed: Str) -> Bool {
  @lacking_accents(word.text()).has(typed)
    and not @lacking_accents(word.stem).any(stem => stem + word.ending == typed)
}

// Says whether the stem was typed without some accents, and then anything but its ending.
fn Model.has_stem_and_other_ending(self, word: Entry, typed: Str) -> Bool {
  not word.ending.is_empty() and @lacking_accents(word.stem).any(stem => {
    rest = typed.strip_prefix(stem) else return false

    // A stress mark would be on the stem's last letter.
    rest != word.ending and not rest.char_list().first_items(1).any(is_stress)
  })
}

fn parts(word: Str) -> List<Str> {
  unicode.split_where(word, c => c == '\'').filter(p => p != "")
}

fn has_other_part(deck: [Entry], typed: Str, meant: [Text]) -> Bool {
  parts(typed).any(part => {
    deck.any(word => parts(word.text()).has(part)) and not meant.any(word => parts(word).has(part))
  })
}

pub data Pair { set: Text, wanted: Text, typed: Text, set_start: Size, stem: Text }

// Tries every pair of rows.
pub fn mixed_pair(list: [Listed], typed: Str, meant: Str) -> Pair? {
  var pairs = List<Pair>()
  for wanted in list {
    is_ending = wanted.form.starts_with("-")
    stem = meant.strip_suffix(wanted.form.trim_prefix("-")) else continue
    if is_ending and not stem.char_list().any(is_letter) { continue }
    if not is_ending and stem.char_list().last() is not none | some('\'') { continue }

    for other in list {
      if other.set != wanted.set or other == wanted { continue }
      if other.form.starts_with("-") != is_ending { continue }
      if typed != "{stem}{other.form.trim_prefix("-")}" { continue }
      set_start = list.find_where(row => row.set == wanted.set) else panic("the set has a row")
      pairs.push(Pair { set: wanted.set, wanted: wanted.form, typed: other.form, set_start, stem })
    }
  }

  pairs.min_by(pair => (pair.set_start, pair.stem.char_count(), pair.wanted.starts_with("-")))
}

// Says whether putting back just the accents of a stem would give a mix-up, with that stem.
fn Model.is_other_form_in_full(self, typed: Str, meant: Str) -> Bool {
  @lacking_accents(meant).has(typed) and @list.any(wanted => {
    stem = meant.strip_suffix(wanted.form.trim_prefix("-")) else return false
    @list.any(other => {
      form = other.form.trim_prefix("-")
      mixed_pair([wanted, other], "{stem}{form}", meant) is not none
        and @lacking_accents(stem).any(lacking => "{lacking}{form}" == typed)
    })
  })
}

// Says whether putting accents back would give a deck's word or a mix-up, but not the meant word.
fn Model.lacks_accents_of_another(self, deck: [Entry], typed: Str, meant: Str) -> Bool {
  var others = deck.map(word => word.text())
  for wanted in @list {
    stem = meant.strip_suffix(wanted.form.trim_prefix("-")) else continue
    for other in @list {
      word = "{stem}{other.form.trim_prefix("-")}"
      if mixed_pair([wanted, other], word, meant) is not none { others.push(word) }
    }
  }

  not @lacking_accents(meant).has(typed) and others.any(word => @lacking_accents(word).has(typed))
}

// `answers` is all that the card allows, written out, and `deck` is every word of every card.
pub fn Model.verdict(self, answers: [List<Entry>], deck: [Entry], typed: [Text]) -> Verdict {
  if answers.any(answer => answer.map(word => word.text()) == typed) { return :correct }

  is_real_mistake = typed.map(text => {
    deck.any(word => word.text() == text)
      or answers.any(answer => answer.any(word => mixed_pair(@list, text, word.text()) is not none))
      or @lists_word(text)
  })

  for answer in answers {
    words = answer.map(word => word.text())
    if words.size == typed.size {
      differing = List.filled_by(words.size, at => at).filter(at => typed[at] != words[at])
      are_slips = differing.all(at => {
        @is_slip(answer[at], typed[at])
          and not is_real_mistake[at]
          and not spoils_ending_in_place(answers, words, at, at + 1, typed[at])
          and not @is_other_form_in_full(typed[at], words[at])
          and not @lacks_accents_of_another(deck, typed[at], words[at])
          and not answers.any(other => {
            other.any(word => {
              word.text() == words[at]
                and (@ending_lacks_accents(word, typed[at])
                  or @has_stem_and_other_ending(word, typed[at]))
            })
          })
          and not has_other_part(deck, typed[at], [words[at]])
      })

      if are_slips { return :typo }
    }

    for at in 1..words.size {
      joined = words[..at - 1] + [words[at - 1] + words[at]] + words[at + 1..]
      if joined != typed or is_real_mistake[at - 1] { continue }
      if spoils_ending_in_place(answers, words, at - 1, at + 1, typed[at - 1]) { continue }
      if not has_other_part(deck, typed[at - 1], words[at - 1..at + 1]) { return :typo }
    }
  }

  :wrong
}
