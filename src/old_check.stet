// The study program's own answer check, study/answer_check.py. old_check.py answers the port.

pub port OldCheck {
  // Returns the words in lower case and without punctuation, with one space between them.
  normalize(text: Str) readonly -> Text

  // Says whether the two are within one edit of each other, once they're normalized.
  accepts(typed: Str, answer: Str) readonly -> Bool
}

// Returns the normalized words of a text.
pub fn words(text: Str) -> List<Text> { OldCheck.normalize(text).words().map(word => copy word) }
