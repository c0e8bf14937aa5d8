import ./fixtures { deck_of, listed, marked }
import ./wording

fn verdict(answers: [Text], typed: Str) -> Verdict { marked(deck_of(answers), typed).verdict }

test "an allowed answer is correct, even if another card has it too" {
  expect verdict(["(el) coche/auto", "auto"], each("auto", "El  coche!")) == :correct
}

test "each word may have a slip" {
  expect verdict(["(el) coche/auto roj[o]"], each("el cpche rpjo", "atuo rojo")) == :typo
}

test "an apostrophe, a hyphen or a digit doesn't make a short word long enough for a slip" {
  expect verdict(["j'ai"], "n'ai") == :wrong
  expect verdict(["10km"], "10m") == :wrong
  expect verdict(["a-t-il"], "a-til") == :typo
}

test "a dropped apostrophe is let off, unless an ending or a deck's word rules it out" {
  expect verdict([each("j'ai", "j'a[i]", "j'[ai]")], "jai") == :typo
  expect verdict([each("j['ai]", "[j'ai]")], "jai") == :wrong
  expect verdict(["l'a", each("la", "d'la")], "la") == :wrong
}

test "one mistake outweighs any slips" {
  expect verdict(["(el) coche roj[o]"], each("cpche roja", "la cpche rojo", "cpche", "")) == :wrong
}

test "a missing space is let off if it's the only slip" {
  expect verdict(["(el) coche roj[o]"], each("elcoche rojo", "cocherojo")) == :typo
  expect verdict(["(el) coche roj[o]"], each("elcpche rojo", "elcoche rpjo", "cocheroja")) == :wrong
}

test "a missing space with accents left off is wrong" {
  expect verdict(["un día así"], each("undia así", "undía asi")) == :wrong
}

test "another card's word is wrong, alone or among others" {
  expect verdict(["(el) perro"], each("pero", "el pero")) == :typo
  expect verdict(["(el) perro", "pero"], each("pero", "el pero")) == :wrong
  expect verdict(["por que", "porque"], "porque") == :wrong
}

test "a wrong answer is explained by the closest allowed one" {
  expect marked(deck_of(["(yo) charl[o]/habl[o]"]), "habla").notes
    == [Note { step: :paired("habla", "hablo"), finding: :mistake(:wrong_ending) }]
}

fn lined_up(answer: Str, typed: Str) -> Text {
  sets = "plural: - -s; gender: -o -a; article: el la los; verb: -es -emos -nemos -ngo"
  marked(deck_of([answer], listed(sets)), typed).notes
    .flat_map(note => note.step.meant_words())
    .join(" ")
}

test "a word is lined up with one that it's a mix-up of, however near the others are" {
  answer = each("cosa/casas", "cas[e]/casas", "gato/casas", "cosa; casas")
  expect lined_up(answer, "casa") == "casas"
  expect lined_up("(el) perro", "la perro") == "el perro"
}

test "a word that the choice has is right, though it's a mix-up of another" {
  expect lined_up("el/la amigo/amiga fiel", "la amiga") == "la amiga fiel"
}

test "a mix-up of several in a choice goes by the set, then the stem, and then the card" {
  expect lined_up(each("perra/perros", "perros/perra"), "perro") == "perros"
  expect lined_up(each("pones/pongo", "pongo/pones"), "ponemos") == "pongo"
  expect lined_up("el/la", "los") == "el" and lined_up("la/el", "los") == "la"
}

test "whole answers with a mix-up each go by the card, whatever their sets" {
  expect lined_up("el niño; la niña", "la niño") == "el niño"
  expect lined_up("la niña; el niño", "la niño") == "la niña"
}

test "one near miss is closer than two mix-ups" {
  expect lined_up("el niño; la piña", "la niña") == "la piña"
}

test "a wrong word is lined up with one whose accents it lacks" {
  expect marked(deck_of([each("bord/côté", "bord; côté"), "cote"]), "cote").notes
    == [Note { step: :paired("cote", "côté"), finding: :mistake(:other_word("1")) }]
}

fn remarks(answer: Str, typed: Str) -> Text {
  wording.remarks(marked(deck_of([answer]), typed)).join("; ")
}

test "another word's ending counts if the card allows that word in the mistyped one's place" {
  expect remarks("bonit[o]/bonita", "bonit") == "bonit for bonito (wrong ending)"
  answer = each(
    "es bonita/bonit[o]",
    "es bonita; es bonit[o]",
    "es (bonita) (bonit[o])",
    "es bonita/bonito; bonit[o]",
  )
  expect remarks(answer, "es bonit") == "bonit for bonita (wrong ending)"
}

test "it doesn't if the rest of the meant answer would have to change too" {
  answer = each("el bonit[o]; la bonita", "el bonit[o]; el/la bonita", "(la) bonita; bonit[o]")
  expect remarks(answer, "la bonit") == "bonit for bonita (a dropped letter)"
}

test "slips pass if any answer that they could be meant for has no room for the other word" {
  expect remarks("gato/gata bonita; gato bonit[o]", "gat bonit")
    == "gat for gata (a dropped letter); bonit for bonita (a dropped letter)"
}

test "words run together keep their own endings, and that of a word that could replace both" {
  expect verdict([each("habl[ar] a", "hablar a; habl[ar]", "hablar a; hablar[á]")], "hablara")
    == :wrong
  expect verdict([each("hablar/hablar[á] a", "hablar a; él hablar[á]")], "hablara") == :typo
}

test "a wrong answer's slips aren't blamed on other words' brackets either" {
  expect remarks("lune [une]", "kune") == "kune for lune (a neighboring key); une (left out)"
}

// ## A plain model
// It writes out every allowed answer and every slip, and calls nothing of the program's. Its words
// use only q, w and p, of which q and w are neighbors.

table Sample | stem: Str | ending: Str {
  short      | "qp"      | ""
  half       | "wp"      | ""
  whole      | "qpwp"    | ""
  near       | "qpqp"    | ""
  long       | "qpwpp"   | ""
  inflected  | "qpw"     | "p"
  feminine   | "qpw"     | "q"
  doubled    | "wqp"     | "pw"
}

fn Sample.text(self) -> Text { "{@stem}{@ending}" }

fn Sample.notation(self) -> Text {
  if @ending.is_empty() { @text() } else { "{@stem}[{@ending}]" }
}

data Choice { first: Sample, second: Sample? }
data Run { first: Choice, second: Choice? }
data Wording { before: Run?, required: Choice, after: Run? }
data Sketch { first: Wording, second: Wording? }

fn one_or_two<T: Copy>(take first: T, take second: T?) -> List<T> {
  if second is some(other) { [first, other] } else { [first] }
}

fn Choice.samples(self) -> List<Sample> { one_or_two(@first, @second) }

// A short word goes first, since after a long one it would be refused as an ending.
fn Choice.notation(self) -> Text {
  @samples().sorted_by(sample => sample.text().size > 2).map(sample => sample.notation()).join("/")
}

fn optional_notation(optional: Run?) -> Text {
  run = optional else return ""
  "({one_or_two(run.first, run.second).map(choice => choice.notation()).join(" ")})"
}

fn Sketch.notation(self) -> Text {
  one_or_two(@first, @second)
    .map(w => "{optional_notation(w.before)} {w.required.notation()} {optional_notation(w.after)}")
    .join(";")
}

fn followed_by(starts: [List<Sample>], choice: Choice) -> List<List<Sample>> {
  starts.flat_map(start => choice.samples().map(sample => start + [sample]))
}

fn maybe_followed_by(starts: [List<Sample>], optional: Run?) -> List<List<Sample>> {
  run = optional else return copy starts
  var longer = copy starts
  for choice in one_or_two(run.first, run.second) { longer = followed_by(longer, choice) }
  starts + longer
}

fn Sketch.answers(self) -> List<List<Sample>> {
  one_or_two(@first, @second).flat_map(wording => {
    starts = maybe_followed_by([[]], wording.before)
    maybe_followed_by(followed_by(starts, wording.required), wording.after)
  })
}

// One edit to a word. It changes the letters from `start` up to `end`.
data Change { typed: Text, start: Size, end: Size, is_slip: Bool }

fn model_near(a: Str, b: Str) -> Bool { a == b or (a != "p" and b != "p") }

fn changes(word: Str) -> List<Change> {
  var all = List<Change>()
  for start in 0..=word.size {
    var options = List<(Size, Text, Bool)>()
    for key in ["q", "w", "p"] {
      beside = [start - 1, start].filter(at => 0 <= at < word.size)
      options.push((start, key, beside.any(at => model_near(word[at..at + 1], key))))
      if start < word.size {
        options.push((start + 1, key, model_near(word[start..start + 1], key)))
      }
    }

    if start < word.size { options.push((start + 1, "", true)) }
    if start + 1 < word.size {
      options.push((start + 2, "{word[start + 1..start + 2]}{word[start..start + 1]}", true))
    }

    for (end, put, is_near) in options {
      typed = "{word[..start]}{put}{word[end..]}"
      if typed != word {
        all.push(Change { typed, start, end, is_slip: is_near and word.size >= 4 })
      }
    }
  }

  all
}

// The typed word stands for meant[start..end]. Says whether any edit that gives it touches the
// protected ending of one of those, or of a word that the card allows in their place.
fn spoils_an_ending(
  answers: [List<Sample>],
  meant: [Text],
  start: Int,
  end: Int,
  typed: Str,
) -> Bool {
  Sample.all.any(sample => {
    instead = meant[..start] + [sample.text()] + meant[end..]
    answers.any(words => words.has(sample))
      and (meant[start..end].has(sample.text())
        or answers.any(words => words.map(word => word.text()) == instead))
      and not sample.ending.is_empty()
      and changes(sample.text()).any(change => {
        change.typed == typed
          and (change.end > sample.stem.size or change.start == sample.stem.size)
      })
  })
}

fn model_verdict(answers: [List<Sample>], other: Sample, typed: [Text]) -> Verdict {
  texts = answers.map(samples => samples.map(sample => sample.text()))
  if texts.any(words => words == typed) { return :correct }

  is_real = typed.map(word => word == other.text() or texts.any(words => words.has(word)))
  for words in texts {
    if words.size == typed.size {
      var unexplained = 0
      for at, word in words {
        is_slip = changes(word).any(change => change.is_slip and change.typed == typed[at])
        if typed[at] == word { continue }
        if is_real[at] or not is_slip or spoils_an_ending(answers, words, at, at + 1, typed[at]) {
          unexplained += 1
        }
      }

      if unexplained == 0 { return :typo }
    }

    for at in 1..words.size {
      joined = words[..at - 1] + [words[at - 1] + words[at]] + words[at + 1..]
      if joined != typed or is_real[at - 1] { continue }
      if not spoils_an_ending(answers, words, at - 1, at + 1, typed[at - 1]) { return :typo }
    }
  }

  :wrong
}

type Typing = exactly | edited(u8) | no_space | left_out | instead(Sample) | and_then(Sample)

fn type_out(meant: [Sample], typings: [Typing; 5]) -> List<Text> {
  var text = ""
  for at, sample in meant {
    word = sample.text()
    text.add(match typings[at] {
      :exactly => "{word} "
      :edited(n) => "{changes(word)[Int(n) % changes(word).size].typed} "
      :no_space => word
      :left_out => ""
      :instead(other) => "{other.text()} "
      :and_then(other) => "{word} {other.text()} "
    })
  }

  text.words().map(word => copy word)
}

test "marks agree with the model" (sketch: Sketch, other: Sample, pick: u8, typings: [Typing; 5]) {
  answers = sketch.answers()
  meant = answers[Int(pick) % answers.size]

  // Most random typings are plainly wrong, so each is also tried with the rest typed exactly.
  var tries = [typings] + List.filled(meant.size, [Typing.exactly; 5])
  for at in 0..meant.size { tries[at + 1][at] = typings[at] }
  for each_try in tries {
    typed = type_out(meant, each_try)
    expect verdict([sketch.notation(), other.notation()], typed.join(" "))
      == model_verdict(answers, other, typed)
  }
}

test "every single edit of every word agrees with the model" {
  for first in Sample.all {
    for second in Sample.all {
      for change in changes(first.text()) {
        expect verdict([Choice { first, second }.notation(), "qpqp"], change.typed)
          == model_verdict([[first], [second]], :near, [change.typed])
      }
    }
  }
}
