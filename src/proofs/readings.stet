// Terms for the proof that the search finds a reading, if there is one.
part of readings

// The words spell out the phrase as far as the place.
spec fn reaches(answer: Answer, words: [Text], place: Place) -> Bool {
  opaque
  start = words.size - place.slots
  answer.phrases.get(place.phrase) is some(phrase)
    and place.groups <= phrase.groups.size
    and start >= 0
    and spells_out(phrase.groups[..place.groups], words[..start])
    and (place.slots == 0
      or (phrase.groups.get(place.groups) is some(group)
        and place.slots <= group.slots.size
        and fills(group.slots[..place.slots], words[start..])))
}

spec fn reaches_any(answer: Answer, words: [Text], places: [Place]) -> Bool {
  any place in places { reaches(answer, words, place) }
}

spec fn completes(answer: Answer, guesses: [Guess], progress: Progress, words: [Text]) -> Bool {
  words.size == progress.left <= guesses.size
    and reaches_any(answer, words, progress.places)
    and not reaches_any(answer, words, progress.rival_places)
    and every at in 0..words.size {
      guesses[at].words.has(words[at]) and every rival in guesses[at].rivals {
        words[at] == guesses[at].typed
          or not reaches_any(answer, replaced(words, at, rival), progress.places)
      }
    }
}

spec fn is_dead_end(answer: Answer, guesses: [Guess], progress: Progress) -> Bool {
  every words: [Text] { not completes(answer, guesses, progress, words) }
}

proof fn follows_by_choice(
  answer: Answer,
  guesses: [Guess],
  progress: Progress,
  word: Text,
  next: Progress,
  words: [Text],
) {
  require progress.left == next.left + 1 <= guesses.size and guesses[next.left].words.has(word)
  require every start: [Text] {
    reaches_any(answer, start, next.places) == reaches_any(answer, start + [word], progress.places)
  }

  require reaches_any(answer, words, next.rival_places)
    == (reaches_any(answer, words + [word], progress.rival_places)
      or (word != guesses[next.left].typed and any rival in guesses[next.left].rivals {
        reaches_any(answer, words + [rival], progress.places)
      }))

  claim completes(answer, guesses, progress, words + [word])
    == completes(answer, guesses, next, words)

  prove every at in 0..words.size {
    every rival: Text {
      reaches_any(answer, replaced(words + [word], at, rival), progress.places)
        == reaches_any(answer, replaced(words, at, rival), next.places)
    }
  }
}
