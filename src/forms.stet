// The forms that a language's words take, in named sets, and when one was typed for another.
import csv
import unicode
import ./old_check
import ./sheet
import ./spelling { letter_count }

// Gives the sets that each form is in, by their positions. An ending is kept without its hyphen.
type Members = Map<Text, Set<Size>>

// `names` has the sets in the order that they start in the list.
pub type Forms { names: List<Text> = [], endings: Members = Map(), words: Members = Map() }

pub fn Forms.new() -> Forms { Forms {} }

pub fn Forms.has_word(self, word: Str) -> Bool { @words.has(word) }

// The two words have the same stem, and the rest of each is a form of this set.
pub data Fit { set: Size, stem_size: Size, is_ending: Bool }

// Returns how the typed word is a mix-up of the meant one: by the first set that fits, and then the
// shortest stem. It looks up the words' ends, so a longer list takes no longer.
pub fn Forms.best_fit(self, typed: Str, meant: Str) -> Fit? {
  if typed == meant or (@endings.is_empty() and @words.is_empty()) { return none }

  var fits = List<Fit>()
  for stem_size in 0..=typed.bytes.common_prefix(meant).size {
    for is_ending in [false, true] {
      if @first_set(typed, meant, stem_size, is_ending) is some(set) {
        fits.push(Fit { set, stem_size, is_ending })
      }
    }
  }

  fits.min_by(fit => fit.set)
}

// Returns the first set that has what follows the stem in both words.
fn Forms.first_set(self, typed: Str, meant: Str, stem_size: Size, is_ending: Bool) -> Size? {
  members = if is_ending { @endings } else { @words }
  typed_sets = try members.get(try typed.slice(stem_size, typed.size))
  meant_sets = try members.get(try meant.slice(stem_size, meant.size))
  if not is_stem(typed[..stem_size], is_ending) { return none }

  typed_sets.keys().filter(set => meant_sets.has(set)).min()
}

fn is_stem(stem: Str, is_ending: Bool) -> Bool {
  if is_ending {
    letter_count(stem.char_list()) > 0
  } else {
    stem.is_empty() or stem.ends_with("'")
  }
}

// The set's name, and its two forms as they're shown to the learner.
pub data MixUp { set: Text, wanted: Text, typed: Text }

pub fn Forms.mix_up(self, typed: Str, meant: Str) -> MixUp? {
  fit = try @best_fit(typed, meant)
  hyphen = if fit.is_ending { "-" } else { "" }
  MixUp {
    set: @names[fit.set],
    wanted: "{hyphen}{meant[fit.stem_size..]}",
    typed: "{hyphen}{typed[fit.stem_size..]}",
  }
}

// Returns false if the set already has the form.
fn Forms.add(edit self, name: Str, form: Str) -> Bool {
  set = @names.find(name) else @names.size
  if set == @names.size { @names.push(name) }

  edit members = if form.starts_with("-") { @endings } else { @words }
  members.get_or_insert(form.trim_prefix("-"), Set()).add(set)
}

pub data InvalidForm { line: Size, reason: Text }

InvalidForm is Shown {
  fn text(self) -> Text { "line {@line}: {@reason}" }
}

data Row { set: Text, form: Text }

Row is csv.Csv

pub fn read(text: Str) -> Forms {
  var forms = Forms()
  for (line, row) in sheet.read<Row>(text) {
    if row.set.is_empty() { fail InvalidForm { line, reason: "the form has no set" } }
    form = normalize(row.form)
      else fail InvalidForm { line, reason: "a form is one word, an ending such as -as, or just -" }

    if not forms.add(row.set, form) {
      fail InvalidForm { line, reason: "the set {row.set} already has {form}" }
    }
  }

  forms
}

fn normalize(form: Str) -> Text? {
  // In an answer, a hyphen by itself would be dropped as punctuation.
  if unicode.trim(form) is "-" | "\u{2010}" | "\u{2011}" { return "-" }

  [word] = old_check.words(form) else return none
  word
}
