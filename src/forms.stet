// The forms that a language's words take, in named sets, and when one was typed for another.
import csv
import unicode
import ./accents { AccentIndex, after_stem, lacks_accents }
import ./keyboard { Keyboard }
import ./old_check
import ./sheet
import ./spelling { letter_bounds, letter_count }

// Gives the sets that each form is in, by their positions. An ending is kept without its hyphen.
type Members = Map<Text, Set<Size>>

// `names` has the sets in the order that they start in the list.
pub type Forms {
  names: List<Text> = [],
  endings: Members = Map(),
  words: Members = Map(),
  accents: AccentIndex = AccentIndex(),
}
  claim every form: Text {
    @accents.has(form) == (@endings.has(form) or @words.has(form))
  }

pub fn Forms.new() -> Forms { Forms {} }

pub fn Forms.has_word(self, word: Str) -> Bool { @words.has(word) }

fn Forms.has(self, form: Str) -> Bool { @endings.has(form) or @words.has(form) }

// The two words have the same stem, and the rest of each is a form of this set.
pub data Fit { set: Size, stem_size: Size, is_ending: Bool }

// The words are the same stem followed by different forms of one set.
spec fn fits(forms: Forms, typed: Str, meant: Str, fit: Fit) -> Bool {
  end = fit.stem_size
  typed.is_boundary(end)
    and meant.is_boundary(end)
    and typed[..end] == meant[..end]
    and typed[end..] != meant[end..]
    and can_follow(forms, typed[..end], typed[end..], fit.set, fit.is_ending)
    and can_follow(forms, typed[..end], meant[end..], fit.set, fit.is_ending)
}

// The set has this form, and the stem is one that such a form can follow.
spec fn can_follow(forms: Forms, stem: Str, form: Str, set: Size, is_ending: Bool) -> Bool {
  if is_ending {
    forms.endings.get(form) is some(sets)
      and sets.has(set)
      and any c in stem.char_list() { unicode.is_letter(c) }
  } else {
    forms.words.get(form) is some(sets) and sets.has(set) and (stem == "" or stem.ends_with("'"))
  }
}

pub spec fn is_mix_up(forms: Forms, typed: Str, meant: Str) -> Bool {
  any fit: Fit { fits(forms, typed, meant, fit) }
}

pub proof fn two_forms_are_a_mix_up(forms: Forms, stem: Text, typed: Text, meant: Text) {
  require typed != meant and are_forms_of(forms, stem, typed, meant)
  claim is_mix_up(forms, typed, meant)

  prove every set: Size {
    every is_ending: Bool {
      if is_form_of(forms, stem, typed, set, is_ending)
          and is_form_of(forms, stem, meant, set, is_ending) {
        fits(forms, typed, meant, Fit { set, stem_size: stem.size, is_ending })
      }
    }
  }
}

// Both words can be built by adding a form of one set to the stem.
pub spec fn are_forms_of(forms: Forms, stem: Str, first: Str, second: Str) -> Bool {
  any set: Size {
    any is_ending: Bool {
      is_form_of(forms, stem, first, set, is_ending)
        and is_form_of(forms, stem, second, set, is_ending)
    }
  }
}

spec fn is_form_of(forms: Forms, stem: Str, word: Str, set: Size, is_ending: Bool) -> Bool {
  word.strip_prefix(stem) is some(form) and can_follow(forms, stem, form, set, is_ending)
}

// Returns how the typed word is a mix-up of the meant one: by the first set that fits, and then the
// shortest stem. It looks up the words' ends, so a longer list takes no longer.
pub fn Forms.best_fit(self, typed: Str, meant: Str) -> Fit? {
  claim (result is not none) == is_mix_up(self, typed, meant)
  claim if result is some(best) { fits(self, typed, meant, best) }
  claim every other: Fit {
    if fits(self, typed, meant, other) {
      result is some(best) and (best.set, best.stem_size) <= (other.set, other.stem_size)
    }
  }

  if typed == meant or (@endings.is_empty() and @words.is_empty()) { return none }

  var best: Fit? = none
  for stem_size in 0..typed.bytes.common_prefix(meant).size + 1 {
    invariant if best is some(fit) { fits(self, typed, meant, fit) and fit.stem_size < stem_size }
    invariant every other: Fit {
      if fits(self, typed, meant, other) and other.stem_size < stem_size {
        best is some(fit) and (fit.set, fit.stem_size) <= (other.set, other.stem_size)
      }
    }

    fit = @fit_at(typed, meant, stem_size) else continue
    if best is some(shorter) and shorter.set <= fit.set { continue }
    best = fit
  }

  best
}

// If one set fits both ways, its whole words are chosen.
fn Forms.fit_at(self, typed: Str, meant: Str, stem_size: Size) -> Fit? {
  proved require typed != meant and stem_size <= typed.bytes.common_prefix(meant).size

  as_word = @first_fit(typed, meant, stem_size, is_ending: false)
  as_ending = @first_fit(typed, meant, stem_size, is_ending: true)
  if as_word is some(word) and as_ending is some(ending) and ending.set < word.set { return ending }
  as_word else as_ending
}

// Finds the first set that has what follows the stem in both words.
fn Forms.first_fit(self, typed: Str, meant: Str, stem_size: Size, is_ending: Bool) -> Fit? {
  proved require typed != meant and stem_size <= typed.bytes.common_prefix(meant).size
  claim if result is some(fit) { fits(self, typed, meant, fit) and fit.stem_size == stem_size }
  claim every other: Fit {
    if fits(self, typed, meant, other)
        and other.stem_size == stem_size
        and other.is_ending == is_ending {
      result is some(fit) and fit.set <= other.set
    }
  }

  typed_form = try typed.slice(stem_size, typed.size)
  meant_form = try meant.slice(stem_size, meant.size)
  set = try @first_set(typed[..stem_size], typed_form, meant_form, is_ending)
  Fit { set, stem_size, is_ending }
}

fn Forms.first_set(self, stem: Str, first: Str, second: Str, is_ending: Bool) -> Size? {
  claim if result is some(set) {
    can_follow(self, stem, first, set, is_ending) and can_follow(self, stem, second, set, is_ending)
  }

  claim every set: Size {
    if can_follow(self, stem, first, set, is_ending)
        and can_follow(self, stem, second, set, is_ending) {
      result is some(found) and found <= set
    }
  }

  members = if is_ending { @endings } else { @words }
  first_sets = try members.get(first)
  second_sets = try members.get(second)
  if not is_stem(stem, is_ending) { return none }

  first_sets.keys().filter(each => second_sets.has(each)).min()
}

fn is_stem(stem: Str, is_ending: Bool) -> Bool {
  if is_ending {
    letter_count(stem.char_list()) > 0
  } else {
    stem.is_empty() or stem.ends_with("'")
  }
}

// Says whether these are different forms of one set, of a kind that can follow the stem.
fn Forms.are_two_forms(self, stem: Str, first: Str, second: Str) -> Bool {
  claim result
    == (first != second and any set: Size {
      any is_ending: Bool {
        can_follow(self, stem, first, set, is_ending)
          and can_follow(self, stem, second, set, is_ending)
      }
    })

  first != second
    and [true, false].any(is_ending => { @first_set(stem, first, second, is_ending) is not none })
}

// The typed word is the stem and then another form, either of which may have lost accents.
spec fn is_stem_and_other_form(
  forms: Forms,
  keyboard: Keyboard,
  typed: Str,
  stem: Str,
  own: Str,
) -> Bool {
  any other: Text {
    forms.are_two_forms(stem, other, own)
      and after_stem(keyboard, stem, typed) is some(rest)
      and (rest == other or lacks_accents(keyboard, other, rest))
  }
}

// The typed word is a mix-up with accents left off. If it's also the meant word with accents left
// off, that counts only if the other form was typed in full, as in "enseno" for enseñó.
pub spec fn lacks_accents_of_mix_up(
  forms: Forms,
  keyboard: Keyboard,
  typed: Str,
  meant: Str,
) -> Bool {
  bounds = letter_bounds(meant)
  typed_bounds = letter_bounds(typed)
  if lacks_accents(keyboard, meant, typed) {
    any n in 0..min(bounds.size, typed_bounds.size) {
      forms.are_two_forms(meant[..bounds[n]], typed[typed_bounds[n]..], meant[bounds[n]..])
    }
  } else {
    any end in bounds {
      is_stem_and_other_form(forms, keyboard, typed, meant[..end], meant[end..])
    }
  }
}

// Says whether the typed word is a mix-up of the meant one, once any missing accents are put back.
pub fn Forms.is_mix_up_lacking_accents(
  self,
  keyboard: Keyboard,
  typed: Str,
  meant: Str,
  lacks_own_accents: Bool,
) -> Bool {
  proved require lacks_own_accents == lacks_accents(keyboard, meant, typed)
  claim result == lacks_accents_of_mix_up(self, keyboard, typed, meant)

  typed_bounds = letter_bounds(typed)
  for letters, end in letter_bounds(meant) {
    (stem, own) = (meant[..end], meant[end..])
    if not @has(own) { continue }

    // A word that lacks only its own accents is known to have the stem, and comparing it is slow.
    rest = if lacks_own_accents {
      typed[typed_bounds[letters]..]
    } else {
      after_stem(keyboard, stem, typed) else continue
    }

    if @are_two_forms(stem, rest, own) { return true }
    if lacks_own_accents { continue }
    if @accents.restore(keyboard, rest).any(other => @are_two_forms(stem, other, own)) {
      return true
    }
  }

  false
}

// The set's name, and its two forms as they're shown to the learner.
pub data MixUp { set: Text, wanted: Text, typed: Text }

pub fn Forms.mix_up(self, typed: Str, meant: Str) -> MixUp? {
  claim (result is not none) == is_mix_up(self, typed, meant)

  fit = try @best_fit(typed, meant)
  hyphen = if fit.is_ending { "-" } else { "" }
  MixUp {
    set: @names[fit.set],
    wanted: "{hyphen}{meant[fit.stem_size..]}",
    typed: "{hyphen}{typed[fit.stem_size..]}",
  }
}

// Returns false if the set already has the form.
fn Forms.add(edit self, name: Str, form: Str) -> Bool {
  set = @names.find(name) else @names.size
  if set == @names.size { @names.push(name) }

  text = form.trim_prefix("-")
  if not @has(text) { @accents.add(text) }

  edit members = if form.starts_with("-") { @endings } else { @words }
  members.get_or_insert(text, Set()).add(set)
}

pub data InvalidForm { line: Size, reason: Text }

InvalidForm is Shown {
  fn text(self) -> Text { "line {@line}: {@reason}" }
}

data Row { set: Text, form: Text }

Row is csv.Csv

pub fn read(text: Str) -> Forms {
  var forms = Forms()
  for (line, row) in sheet.read<Row>(text) {
    if row.set.is_empty() { fail InvalidForm { line, reason: "the form has no set" } }
    form = normalize(row.form)
      else fail InvalidForm { line, reason: "a form is one word, an ending such as -as, or just -" }

    if not forms.add(row.set, form) {
      fail InvalidForm { line, reason: "the set {row.set} already has {form}" }
    }
  }

  forms
}

fn normalize(form: Str) -> Text? {
  // In an answer, a hyphen by itself would be dropped as punctuation.
  if unicode.trim(form) is "-" | "\u{2010}" | "\u{2011}" { return "-" }

  [word] = old_check.words(form) else return none
  word
}
