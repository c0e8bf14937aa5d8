test "Python normalizes the words" {
  expect words("  ¿Cómo  ESTÁS? ") == ["cómo", "estás"]
  expect words("hablo\u{301}") == ["habló"]
  expect words("…").is_empty()
}

test "the old check passes a wrong ending, and fails two swapped letters" {
  expect OldCheck.accepts("Habla!", "hablo")
  expect not OldCheck.accepts("hbalo", "hablo")
}

// A card is normalized a word at a time, and a typed answer all at once.
test "normalizing the parts gives the same words as normalizing the whole" (a: Text, b: Text) {
  expect words("{a} {b}") == words(a) + words(b)
}
