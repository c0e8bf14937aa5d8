// Searches for an allowed answer in which no mistyped word could be replaced by a rival.
//
// Whether a rival fits depends on all of the other words, so they can't be chosen one at a time.
// Nor can each answer be tried, since there may be very many. So the search goes back from the last
// word, and remembers the places on the card from which it found nothing.
import ./answer { Answer, Phrase, fills, is_allowed, spells_out }

part proofs/readings

// A typed word, the words that it may stand for, and those whose endings it would spoil.
pub data Guess { typed: Text, words: List<Text>, rivals: List<Text> }

pub spec fn replaced(words: [Text], at: Int, word: Text) -> [Text] {
  range_list(0, words.size).map(i => if i == at { word } else { words[i] })
}

pub spec fn is_reading(answer: Answer, guesses: [Guess], meant: [Text]) -> Bool {
  is_allowed(answer, meant) and meant.size == guesses.size and every at, guess in guesses {
    guess.words.has(meant[at]) and every rival in guess.rivals {
      meant[at] == guess.typed or not is_allowed(answer, replaced(meant, at, rival))
    }
  }
}

pub fn find(answer: Answer, guesses: [Guess]) -> List<Text>? {
  claim if result is some(meant) { is_reading(answer, guesses, meant) }
  claim every meant: List<Text> {
    if is_reading(answer, guesses, meant) { result is not none }
  }

  var dead_ends = Set<Progress>()
  search(
    answer,
    guesses,
    Progress { left: guesses.size, places: ends(answer), rival_places: [] },
    edit dead_ends,
  )
}

// The point in a phrase after this many groups, and this many slots of the next.
data Place { phrase: Size, groups: Size, slots: Size }

Place is Ordered

// The first `left` words are still to be chosen. `places` are where the chosen ones could start,
// and `rival_places` are where they could if one of them were replaced by a rival.
data Progress { left: Size, places: List<Place>, rival_places: List<Place> }

// Returns a choice for each of the words that are left.
fn search(
  answer: Answer,
  guesses: [Guess],
  progress: Progress,
  edit dead_ends: Set<Progress>,
) -> List<Text>? {
  proved require every each in dead_ends { is_dead_end(answer, guesses, each) }
  claim every each in dead_ends { is_dead_end(answer, guesses, each) }
  claim if result is some(words) { completes(answer, guesses, progress, words) }
  claim if result is none { is_dead_end(answer, guesses, progress) }

  if progress.places.is_empty() or dead_ends.has(progress) { return none }
  if progress.left == 0 {
    is_found = has_start(answer, progress.places) and not has_start(answer, progress.rival_places)
    return if is_found { List<Text>() } else { none }
  }

  choices = guesses[progress.left - 1].words
  for tried, word in choices {
    invariant every words: [Text] {
      every last in choices[..tried] { not completes(answer, guesses, progress, words + [last]) }
    }

    earlier = search(answer, guesses, choose(answer, guesses, progress, word), edit dead_ends)
    if earlier is some(words) { return words + [word] }
  }

  prove every words: [Text] { not completes(answer, guesses, progress, words) } by {
    if words.last() is some(last) { prove words == words[..words.size - 1] + [last] }
  }

  dead_ends.add(progress)
  none
}

// Chooses the last of the words that are left.
fn choose(answer: Answer, guesses: [Guess], progress: Progress, word: Text) -> Progress {
  require 0 < progress.left <= guesses.size
  proved require guesses[progress.left - 1].words.has(word)
  claim every words: [Text] {
    completes(answer, guesses, progress, words + [word])
      == completes(answer, guesses, result, words)
  } by {
    follows_by_choice(answer, guesses, progress, word, result, words)
  }

  guess = guesses[progress.left - 1]
  rivals = if word == guess.typed { [] } else { guess.rivals[..] }
  same = step_back(answer, progress.rival_places, [word])
  other = step_back(answer, progress.places, rivals)
  places = step_back(answer, progress.places, [word])
  next = Progress {
    left: progress.left - 1,
    places: tidy(places),
    rival_places: tidy(same[..] + other[..]),
  }

  prove every words: [Text] {
    reaches_any(answer, words, next.places) == reaches_any(answer, words, places)
  }

  prove every words: [Text] {
    reaches_any(answer, words, next.rival_places)
      == (reaches_any(answer, words, same) or reaches_any(answer, words, other))
  }

  next
}

// The same places have to make the same list, or a dead end wouldn't be recognized.
fn tidy(places: [Place]) -> List<Place> {
  claim every place: Place { result.has(place) == places.has(place) }

  Set.of(places).keys().sorted()
}

fn ends(answer: Answer) -> List<Place> {
  claim every words: [Text] {
    reaches_any(answer, words, result) == is_allowed(answer, words)
  }

  List.filled_by(answer.phrases.size, phrase => Place {
    phrase,
    groups: answer.phrases[phrase].groups.size,
    slots: 0,
  })
}

// Says whether an answer can start at any of the places.
fn has_start(answer: Answer, places: [Place]) -> Bool {
  claim result == reaches_any(answer, [], places)

  places.any(place => {
    place.slots == 0
      and Phrase { groups: answer.phrases[place.phrase].groups[..place.groups] }.allows([])
  })
}

// Returns the places from which one of the choices leads to one of these.
fn step_back(answer: Answer, places: [Place], choices: [Text]) -> List<Place> {
  claim every words: [Text] {
    reaches_any(answer, words, result)
      == any word in choices { reaches_any(answer, words + [word], places) }
  }

  places.flat_map(place => choices.flat_map(word => places_before(answer, place, word)))
}

fn places_before(answer: Answer, place: Place, word: Text) -> List<Place> {
  claim every words: [Text] {
    reaches_any(answer, words, result) == reaches(answer, words + [word], place)
  }

  groups = answer.phrases[place.phrase].groups
  if place.slots > 0 {
    fits = groups[place.groups].slots[place.slots - 1].words.any(each => each.text == word)
    return if fits { [Place { ..place, slots: place.slots - 1 }] } else { [] }
  }

  group = groups[..place.groups].last() else return []
  start = Place { ..place, groups: place.groups - 1 }
  filled = places_before(answer, Place { ..start, slots: group.slots.size }, word)
  if group.is_optional { places_before(answer, start, word) + filled } else { filled }
}
