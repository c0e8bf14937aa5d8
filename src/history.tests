fn remarked(attempts: Str) -> History {
  remark(deck.read("id,prompt,answer\nspeak,,(yo) habl[o]\n"), :qwerty, read(attempts))
}

test "without saved marks, the old check is run against the answer in full" {
  history = remarked("""
    date,card,typed
    2026-03-01,speak,Yo habla
    2026-03-02,speak,yo hbalo
    2026-03-03,speak,hablo
    2026-03-04,speak,
    """)
  expect history.remarked.map(each => (each.passed_before, each.mark.verdict))
    == [(true, :wrong), (false, :typo), (false, :correct), (false, :wrong)]
}

test "a saved mark is believed, and a blank one is worked out" {
  history = remarked("""
    date,card,typed,mark
    2026-03-01,speak,yo hablo,fail
    2026-03-02,speak,no sé,pass
    2026-03-03,speak,yo hablo,
    """)
  expect history.remarked.map(each => each.passed_before) == [false, true, true]
}

test "attempts are put in order of date, and then of the file" {
  history = remarked("date,card,typed\n2999-01-01,speak,c\n2026-03-01,speak,b\n2026-03-01,speak,a")
  expect history.remarked.map(each => each.attempt.typed[..]) == ["b", "a", "c"]
}

test "an attempt at a deleted card is set aside" {
  history = remarked("date,card,typed\n2026-03-01,gone,adiós")
  expect history.remarked.is_empty() and history.unmarked.size == 1
}

test "a bad date or mark is refused" {
  expect read("date,card,typed\n2026-02-30,a,b") fails csv.RecordError {
    column: "date",
    line: 2,
    ..,
  }

  expect read("date,card,typed,mark\n2026-02-01,a,b,ok") fails csv.RecordError {
    column: "mark",
    ..,
  }
}

test "a row of only commas and spaces is skipped" {
  expect read("date , card , typed\n ,  , \n,,\n").is_empty()
}
