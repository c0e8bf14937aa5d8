// These tests try the options, and input that's refused. What each command prints is tested in
// mark_command.tests and remark_command.tests.
import server/scenarios
import ./commands { passed, refused, vocab, vocab_with_files }
import ./fixtures { deck_file }

const dog_deck = "id,prompt,answer\ndog,the dog,(el) perro\n"

// ## Options

test "after --, an answer is never taken for an option" with scenarios {
  suffixes = deck_file(["-ito"])
  expect vocab("mark deck 0 -- -ito", suffixes) == passed("correct\n")
  expect vocab("mark deck 0 -- -h", suffixes).exit_code == 1
  expect vocab("mark deck 0 -- -ITA!", deck_file(["-ito/-ita"])) == passed("correct\n")
}

test "the keyboard can be chosen" with scenarios {
  expect vocab("mark deck dog pzrro", dog_deck).exit_code == 1
  expect vocab("mark deck dog pzrro --keyboard azerty", dog_deck).exit_code == 0
}

test "only the last list of forms is used" with scenarios {
  files: List<(Str, Str)> = [
    ("deck", "id,prompt,answer\ncoffee,,café\n"),
    ("verbs", "set,form\nverb,-e\nverb,-é\n"),
    ("empty", "set,form\n"),
  ]

  expect vocab_with_files("mark --forms verbs --forms empty deck coffee cafe", files).exit_code == 0
  expect vocab_with_files("mark --forms empty --forms verbs deck coffee cafe", files).exit_code == 1
}

// ## Refusals

test "bad input is refused, and says where" with scenarios {
  expect vocab("mark none dog perro", dog_deck) == refused("none: no such file or folder")
  expect vocab("mark deck cat gato", dog_deck) == refused("deck: no card has the id cat")
  expect vocab("mark deck 0 perro", deck_file(["perro/"]))
    == refused("deck: line 2: a / goes between two words")
}

test "a card with an ending after a slash is refused" with scenarios {
  expect vocab("mark deck 1 a", deck_file(["una/un", "bonito/a"]))
    == refused("deck: line 3: write bonito/bonita for bonito/a, or put the shorter word first")
}

test "a card whose words run together is refused" with scenarios {
  expect vocab("mark deck 0 ne pas", deck_file(["ne...pas"]))
    == refused("deck: line 2: add a space after a comma or dots between words, as in ne... pas")
}

test "a row with too many cells is refused, by a line that counts the blank ones" with scenarios {
  cards = ",,\nid,prompt,answer\n \ndog,dog,perro\ncat,cat,gato,extra\n"
  expect vocab("mark deck dog perro", cards)
    == refused("deck: a row has a different number of cells than the header, on line 5")
}

test "a bad attempt stops the report" with scenarios {
  attempts = "date,card,typed\n{"2026-11-02,dog,el perro\n".repeat(9)}yesterday,dog,perro\n"
  result = vocab("remark deck attempts", dog_deck, attempts)
  expect result.exit_code == 2 and result.stdout == "" and result.stderr.contains("line 11")
}

test "a day that its month doesn't have stops the report" with scenarios {
  attempts = "date,card,typed\n2026-02-28,dog,perro\n2026-02-30,dog,perro\n"
  result = vocab("remark deck attempts", dog_deck, attempts)
  expect result.exit_code == 2 and result.stdout == "" and result.stderr.contains("line 3")
}

test "a bad list of forms stops either command, and says where" with scenarios {
  attempts = "date,card,typed\n2026-11-02,dog,el perro\n"
  list = "set,form\nverb,-o\ngender,-o\nverb,-O\n"
  for command in ["mark --forms forms deck dog el perro", "remark --forms forms deck attempts"] {
    expect vocab(command, dog_deck, attempts, list)
      == refused("forms: line 4: the set verb already has -o")
  }

  expect vocab("mark --forms none deck dog perro", dog_deck)
    == refused("none: no such file or folder")
}
