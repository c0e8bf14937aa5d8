// The forms that a language's words take, in named sets.
import csv
import unicode
import ./old_check
import ./sheet

// Gives the sets that each form is in, by their positions. An ending is kept without its hyphen.
type Members = Map<Text, Set<Size>>

// `names` has the sets in the order that they start in the list.
pub type Forms { names: List<Text> = [], endings: Members = Map(), words: Members = Map() }

pub fn Forms.new() -> Forms { Forms {} }

pub fn Forms.has_word(self, word: Str) -> Bool { @words.has(word) }

// Returns false if the set already has the form.
fn Forms.add(edit self, name: Str, form: Str) -> Bool {
  set = @names.find(name) else @names.size
  if set == @names.size { @names.push(name) }

  edit members = if form.starts_with("-") { @endings } else { @words }
  members.get_or_insert(form.trim_prefix("-"), Set()).add(set)
}

pub data InvalidForm { line: Size, reason: Text }

InvalidForm is Shown {
  fn text(self) -> Text { "line {@line}: {@reason}" }
}

data Row { set: Text, form: Text }

Row is csv.Csv

pub fn read(text: Str) -> Forms {
  var forms = Forms()
  for (line, row) in sheet.read<Row>(text) {
    if row.set.is_empty() { fail InvalidForm { line, reason: "the form has no set" } }
    form = normalize(row.form)
      else fail InvalidForm { line, reason: "a form is one word, an ending such as -as, or just -" }

    if not forms.add(row.set, form) {
      fail InvalidForm { line, reason: "the set {row.set} already has {form}" }
    }
  }

  forms
}

fn normalize(form: Str) -> Text? {
  // In an answer, a hyphen by itself would be dropped as punctuation.
  if unicode.trim(form) is "-" | "\u{2010}" | "\u{2011}" { return "-" }

  [word] = old_check.words(form) else return none
  word
}
