fn word_notation(word: Word) -> Text {
  if word.ending().is_empty() { return word.text }
  "{word.stem().utf8_lossy()}[{word.ending().utf8_lossy()}]"
}

fn group_notation(group: Group) -> Text {
  text = group.slots.map(slot => slot.words.map(word_notation).join("/")).join(" ")
  if group.is_optional { "({text})" } else { text }
}

// Parses the text, and writes out what was understood.
fn reread(text: Str) -> Text {
  parse(text).phrases.map(phrase => phrase.groups.map(group_notation).join(" ")).join("; ")
}

test "each part of the notation is read" {
  text = each("perro", "(el/un) coche/auto", "(yo) habl[o] (muy bien); charl[o]", "[el] gato")
  expect reread(text) == text
}

test "a card is normalized as a typed answer is" {
  expect reread("¿(Tú) HABL[AS]?") == "(tú) habl[as]"
  expect reread(" coche / auto ;(a)(b)  c - d !") == "coche/auto; (a) (b) c d"
  expect reread("l’homm[e]") == "l'homm[e]"
}

test "a letter that straddles the bracket is protected" {
  expect reread("hablo[\u{301}]") == "habl[ó]"
}

test "the answer in full has every optional word and each first choice" {
  expect parse("(el/un) coche/auto roj[o]; carro").in_full() == "el coche rojo"
}

test "mistakes in the notation are refused" {
  expect parse(each("", "?", "(el)", "perro;", "a;;b")) fails :no_required_word
  expect parse(each("(el perro", "el) perro", "((el)) perro", "() perro")) fails :bad_parentheses
  expect parse(each("amigo(s)", "(l')eau")) fails :part_of_a_word
  expect parse(each("a/", "/a", "a//b", "a/ (b)", "a/!")) fails :bad_choice
  expect parse(
    each("habl[o", "hablo]", "hablo[]", "h[ab]lo", "h[a][o]", "bonit[o/a]", "a [b c]")
  ) fails :bad_ending
}

test "an ending after a slash is refused, but a short word isn't" {
  expect parse(each("bonito/a", "cansad[o]/[a]", "Lehrer/in", "km/h")) fails :ending_after_slash
  text = each("el/la", "una/un", "a/hacia", "acteur/trice", "1/2")
  expect reread(text) == text
}

// Words as a card might write them, with their letters counted by hand.
const counted_words: List<(Str, Int)> = [
  ("12", 0),
  ("a", 1),
  ("[a]", 1),
  ("-a", 1),
  ("lʼ", 1),
  ("E\u{301}", 1),
  ("я\u{301}", 1),
  ("in", 2),
  ("¿Да?", 2),
  ("10km", 2),
  ("una", 3),
  ("j'ai", 3),
  ("roj[o]", 4),
  ("trice", 5),
  ("acteur", 6),
]

// Returns the name of the error, which is empty if there's none.
fn refusal(text: Str) -> Text {
  _ = parse(text) catch e { return e.name }
  ""
}

// The _ stands for the words that are tried.
const settings = ["_", "(_) casa", "casa; la _ roja", "1/_", "_/palabra"]

test "a choice is refused just when it looks like an ending, wherever it is" {
  setting = each(settings)
  slash = each("/", " / ")
  for (first, before) in counted_words {
    for (second, after) in counted_words {
      text = setting.replace("_", "{first}{slash}{second}")
      is_ending = (after == 1 and before >= 2) or (after == 2 and before >= 4)
      expect (text, refusal(text)) == (text, if is_ending { "ending_after_slash" } else { "" })
    }
  }
}

test "punctuation that doesn't run words together still loads" {
  expect reread("ne... pas; z.B.; 3,5; ...y, tú…") == "ne pas; zb; 35; y tú"
}

// Each of these says whether it has a letter on the side of the gap.
const before_gap: List<(Str, Bool)> = [
  ("ne", true),
  ("НИ", true),
  ("cafe\u{301}", true),
  ("она\u{301}", true),
  ("नहीं", true),
  ("habl[o]", true),
  ("3", false),
  ("ne ", false),
]

const after_gap: List<(Str, Bool)> = [
  ("pas", true),
  ("Ни", true),
  ("[est]", true),
  ("5", false),
  (" pas", false),
]

test "a gap is refused just when it's a comma or dots between letters, wherever it is" {
  setting = each("_", "(_) casa", "casa; la _ roja", "1/_", "..._, z.B.")
  separators = [",", "…", "..", "...", "....."]
  for gap in separators[..] + ["", ".", "-", "'", "·"] {
    for (first, ends_with_letter) in before_gap {
      for (second, starts_with_letter) in after_gap {
        text = setting.replace("_", "{first}{gap}{second}")
        is_run_together = separators.has(gap) and ends_with_letter and starts_with_letter
        expect (text, refusal(text) == "words_run_together") == (text, is_run_together)
      }
    }
  }
}

table Token   | text: Str {
  word        | "ab"
  accent      | "\u{301}"
  space       | " "
  punctuation | "?"
  hyphen      | "-"
  open        | "("
  close       | ")"
  ending      | "[é]"
  bracket     | "["
  slash       | "/"
  semicolon   | ";"
}

test "any notation is refused, or means the same when it's written out" (tokens: List<Token>) {
  once = reread(tokens.map(token => token.text).join("")) catch _ { return }
  expect reread(once) == once
}
