const header = "set,form\n"

test "a set's rows needn't be together, and a form may be in several sets" {
  forms = read("{header}verb,-a\nplural,-\ngender,-a\nverb,a\nVerb,-a\n")
  expect forms.names == ["verb", "plural", "gender", "Verb"]
  expect forms.endings.keys() == ["a", ""] and forms.endings["a"].keys() == [0, 2, 3]
  expect forms.words.keys() == ["a"] and forms.words["a"].keys() == [0]
}

test "a form is normalized like an answer" {
  forms = read("{header}a,\u{2011}O\u{301}\na, \u{2010} \na,¡L’!\n")
  expect forms.endings.keys() == ["ó", ""] and forms.words.keys() == ["l'"]
}

test "the file is read like the others" {
  expect read("Form,notes, SET \n\nla,feminine, article \n,,\n").names == ["article"]
  expect read("set\n") fails csv.RecordError { column: "form", .. }
}

test "a row with no set is refused" {
  expect read("{header}a,-o\n ,-a\n") fails InvalidForm { line: 3, reason: "the form has no set" }
}

test "a form that's neither - nor one word is refused" {
  form = each("", "?", "--", "'", "-'", "de la", "-o -a")
  expect read("{header}\na,{form}\n") fails InvalidForm { line: 3, .. }
}

test "a form that its set already has is refused, however it's written" {
  (first, again) = each(("-o", "-O"), ("-", "\u{2011}"), ("él", "E\u{301}l."))
  expect read("{header}a,{first}\nb,{first}\na,{again}\n") fails InvalidForm { line: 4, .. }
}
