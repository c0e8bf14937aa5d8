import ./notation

fn guess(words: Str, rivals: Str = "") -> Guess {
  Guess {
    typed: "typed",
    words: words.words().map(word => copy word),
    rivals: rivals.words().map(word => copy word),
  }
}

test "a rival rules out only the answers that it fits into" {
  guesses = [guess("el la"), guess("bonita", rivals: "bonito")]
  expect find(notation.parse("el bonito; el/la bonita"), guesses) == ["la", "bonita"]
  expect find(notation.parse("el bonito; el/la bonita; la bonito"), guesses) is none
  expect find(notation.parse("el/la (bonito) (bonita)"), guesses) is none
}

test "many choices don't make it slow" {
  answer = notation.parse("bonito {"a/b ".repeat(200)}; bonita {"a/b ".repeat(200)}")
  guesses = [guess("bonita", rivals: "bonito")] + List.filled(200, guess("a b"))
  expect find(answer, guesses) is none
}
