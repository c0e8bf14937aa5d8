// Puts a mark into words for the learner.
import printf
import ./alignment { Step }
import ./judging { Finding }
import ./marking { Mark }

// Returns a line for the verdict, and one for each word that wasn't right.
pub fn feedback(mark: Mark) -> Text {
  if mark.verdict == :correct { return "correct\n" }

  closest = mark.notes.flat_map(note => note.step.meant_words()).join(" ")
  lines = ["{mark.verdict.name}: {closest}"] + remarks(mark).map(remark => "  {remark}")
  lines.map(line => "{printf.replace_control_chars(line)}\n").join("")
}

pub fn remarks(mark: Mark) -> List<Text> {
  mark.notes.filter_map(note => "{subject(note.step)} ({try reason(note.finding)})")
}

pub fn subject(step: Step) -> Text {
  match step {
    :paired(typed, meant) => "{typed} for {meant}"
    :joined(first, second) => "{first}{second} for {first} {second}"
    :missing(word) | :extra(word) => word
  }
}

fn reason(finding: Finding) -> Text? {
  match finding {
    :right => none
    :slip(slip) => slip.label
    :missing_space => "a missing space"
    :mistake(:mix_up(mix_up)) => "wrong form: {mix_up.set}"
    :mistake(:wrong_form) => "wrong form"
    :mistake(:wrong_ending) => "wrong ending"
    :mistake(:other_word(card)) => "a word from the card \"{card}\""
    :mistake(:wrong_word) => "wrong word or spelling"
    :mistake(:missing_word) => "left out"
    :mistake(:extra_word) => "doesn't belong here"
  }
}
