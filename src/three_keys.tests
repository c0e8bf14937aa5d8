// A second, small model of marking, and the tests that use it. It knows nothing of accents,
// apostrophes or forms, and its words use only q, w and p, of which q and w are neighbors.
//
// It adds two things to model.tests. That one starts from the typed word and works out the edit, as
// the program does, while this one starts from the meant word and makes every edit. And with so few
// letters, an edit often gives another word or fits two places, which is rare in real words.
//
// Its verdicts call nothing of the program's, and no rule of the other model's.
import ./fixtures { deck_of, marked }
import ./marking { Verdict }
import ./model { Entry, Model }
import ./sketches { Look, Pick, Sketch, Typings, Typist, entries_in }

const vocabulary = "qp wp qpwp qpqp qpwpp qpw|p qpw|q wqp|pw"

// One edit to a word. It changes the letters from `start` up to `end`.
data Change { typed: Text, start: Size, end: Size, is_slip: Bool }

fn model_near(a: Str, b: Str) -> Bool { a == b or (a != "p" and b != "p") }

fn changes(word: Str) -> List<Change> {
  var all = List<Change>()
  for start in 0..=word.size {
    var options = List<(Size, Text, Bool)>()
    for key in ["q", "w", "p"] {
      beside = [start - 1, start].filter(at => 0 <= at < word.size)
      options.push((start, key, beside.any(at => model_near(word[at..at + 1], key))))
      if start < word.size {
        options.push((start + 1, key, model_near(word[start..start + 1], key)))
      }
    }

    if start < word.size { options.push((start + 1, "", true)) }
    if start + 1 < word.size {
      options.push((start + 2, "{word[start + 1..start + 2]}{word[start..start + 1]}", true))
    }

    for (end, put, is_near) in options {
      typed = "{word[..start]}{put}{word[end..]}"
      if typed != word {
        all.push(Change { typed, start, end, is_slip: is_near and word.size >= 4 })
      }
    }
  }

  all
}

// The typed word stands for meant[start..end]. Says whether any edit that gives it touches the
// protected ending of one of those, or of a word that the card allows in their place.
fn spoils_an_ending(
  answers: [List<Entry>],
  meant: [Text],
  start: Int,
  end: Int,
  typed: Str,
) -> Bool {
  entries_in(vocabulary).any(entry => {
    instead = meant[..start] + [entry.text()] + meant[end..]
    answers.any(words => words.has(entry))
      and (meant[start..end].has(entry.text())
        or answers.any(words => words.map(word => word.text()) == instead))
      and not entry.ending.is_empty()
      and changes(entry.text()).any(change => {
        change.typed == typed and (change.end > entry.stem.size or change.start == entry.stem.size)
      })
  })
}

fn model_verdict(answers: [List<Entry>], other: Entry, typed: [Text]) -> Verdict {
  texts = answers.map(answer => answer.map(entry => entry.text()))
  if texts.any(words => words == typed) { return :correct }

  is_real = typed.map(word => word == other.text() or texts.any(words => words.has(word)))
  for words in texts {
    if words.size == typed.size {
      var unexplained = 0
      for at, word in words {
        is_slip = changes(word).any(change => change.is_slip and change.typed == typed[at])
        if typed[at] == word { continue }
        if is_real[at] or not is_slip or spoils_an_ending(answers, words, at, at + 1, typed[at]) {
          unexplained += 1
        }
      }

      if unexplained == 0 { return :typo }
    }

    for at in 1..words.size {
      joined = words[..at - 1] + [words[at - 1] + words[at]] + words[at + 1..]
      if joined != typed or is_real[at - 1] { continue }
      if not spoils_an_ending(answers, words, at - 1, at + 1, typed[at - 1]) { return :typo }
    }
  }

  :wrong
}

test "marks agree with the model" (sketch: Sketch, other_card: Pick, pick: u8, typings: Typings) {
  words = entries_in(vocabulary)
  typist = Typist { words, letters: ['q', 'w', 'p'], model: Model(:qwerty) }
  other = other_card.among(words)
  cards = deck_of([sketch.notation(words), Look.plain.notation(other)])
  answers = sketch.answers(words)
  for typed in typist.tries(answers[Int(pick) % answers.size], typings) {
    expect (typed, marked(cards, typed).verdict)
      == (typed, model_verdict(answers, other, typed.words().map(word => copy word)))
  }
}

test "every single edit of every word agrees with the model" {
  words = entries_in(vocabulary)
  other = Entry { stem: "qpqp", ending: "" }
  for first in words {
    for second in words {
      // A short word goes first, since after a long one it would be refused as an ending.
      choice = [first, second].sorted_by(word => word.letters() > 2)
      cards = deck_of([choice.map(word => Look.plain.notation(word)).join("/"), other.text()])
      for change in changes(first.text()) {
        expect marked(cards, change.typed).verdict
          == model_verdict([[first], [second]], other, [change.typed])
      }
    }
  }
}
