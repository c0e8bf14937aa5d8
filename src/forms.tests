import random
import ./fixtures { Listed, forms_file, listed }
import ./model { mixed_pair }

const header = "set,form\n"

test "a set's rows needn't be together, and a form may be in several sets" {
  forms = read("{header}verb,-a\nplural,-\ngender,-a\nverb,a\nVerb,-a\n")
  expect forms.names == ["verb", "plural", "gender", "Verb"]
  expect forms.endings.keys() == ["a", ""] and forms.endings["a"].keys() == [0, 2, 3]
  expect forms.words.keys() == ["a"] and forms.words["a"].keys() == [0]
}

test "a form is normalized like an answer" {
  forms = read("{header}a,\u{2011}O\u{301}\na, \u{2010} \na,¡L’!\n")
  expect forms.endings.keys() == ["ó", ""] and forms.words.keys() == ["l'"]
}

test "the file is read like the others" {
  expect read("Form,notes, SET \n\nla,feminine, article \n,,\n").names == ["article"]
  expect read("set\n") fails csv.RecordError { column: "form", .. }
}

test "a row with no set is refused" {
  expect read("{header}a,-o\n ,-a\n") fails InvalidForm { line: 3, reason: "the form has no set" }
}

test "a form that's neither - nor one word is refused" {
  form = each("", "?", "--", "'", "-'", "de la", "-o -a")
  expect read("{header}\na,{form}\n") fails InvalidForm { line: 3, .. }
}

test "a form that its set already has is refused, however it's written" {
  (first, again) = each(("-o", "-O"), ("-", "\u{2011}"), ("él", "E\u{301}l."))
  expect read("{header}a,{first}\nb,{first}\na,{again}\n") fails InvalidForm { line: 4, .. }
}

// ## Mix-ups

fn mixed(sets: Str, typed: Str, meant: Str) -> Text? {
  found = try read(forms_file(listed(sets))).mix_up(typed, meant)
  "{found.set}: {found.typed} for {found.wanted}"
}

test "two endings of one set are a mix-up after a stem that has a letter" {
  sets = "verb: -o -ó -amos; plural: - -s"
  expect mixed(sets, "hablamos", "habló") == "verb: -amos for -ó"
  expect mixed(sets, "año", "años") == "plural: - for -s"
  expect mixed(sets, each("hablo", "habls", "hbaló"), "hablo") is none
  expect mixed(sets, "o", "ó") is none and mixed(sets, "1980", "1980s") is none
}

test "two whole words of one set are a mix-up alone, or after an apostrophe" {
  sets = "pronoun: il ils -elle"
  expect mixed(sets, "il", "ils") == "pronoun: il for ils"
  expect mixed(sets, "qu'il", "qu'ils") == "pronoun: il for ils"
  expect mixed(sets, "outil", "outils") is none and mixed(sets, "ont-il", "ont-ils") is none
  expect mixed(sets, "qu'elle", "qu'il") is none
}

test "the set that starts first is named, and then the shortest stem" {
  expect mixed("verb: -o; plural: - -s; verb: -a -as", "casa", "casas") == "verb: -a for -as"
  expect mixed("plural: -; verb: -a -as; plural: -s", "casa", "casas") == "plural: - for -s"
  expect mixed("all: - -s -a -as", "casa", "casas") == "all: -a for -as"
  expect mixed("all: -a -as a as", "l'a", "l'as") == "all: a for as"
}

// The first bytes of é and è are the same.
const pieces = ["", "é", "è", "'", "1"]

test "every pair of short words agrees with the model" (seed: u64) {
  var rng = random.new(seed), list = List<Listed>()
  forms = "- -é -è -éé -éè -'é -1 é è éé éè é' 'é é'é 1".words().list()
  for _ in 0..rng.below(30) {
    list.push_unique(Listed { set: "{rng.below(3)}", form: forms[rng.below(forms.size)] })
  }

  var words = Set<Text>()
  for a in pieces {
    for b in pieces { words.extend(pieces.map(c => "{a}{b}{c}")) }
  }

  read_list = read(forms_file(list))
  for typed in words {
    for meant in words {
      expect read_list.mix_up(typed, meant).map(each => "{each.set} {each.wanted} {each.typed}")
        == mixed_pair(list, typed, meant).map(each => "{each.set} {each.wanted} {each.typed}")
    }
  }
}
