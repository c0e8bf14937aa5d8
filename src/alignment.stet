// Lines typed words up with the closest of the answers that a card allows.
import ./answer { Answer, Group, Phrase, Slot, is_allowed, spells_out }

part proofs/alignment

pub type Step =
  | paired(typed: Text, meant: Text)
  | joined(first: Text, second: Text)  // two of the card's words, typed with no space between
  | missing(meant: Text)
  | extra(typed: Text)

pub fn Step.typed_words(self) -> List<Text> {
  match self {
    :paired(typed, _) | :extra(typed) => [typed]
    :joined(first, second) => [first + second]
    :missing(_) => []
  }
}

// Returns what was typed for the meant words, unless it's just what was meant.
pub fn Step.mistyped_word(self) -> Text? {
  match self {
    :paired(typed, meant) if typed != meant => typed
    :joined(first, second) => first + second
    :paired(_, _) | :missing(_) | :extra(_) => none
  }
}

pub fn Step.meant_words(self) -> List<Text> {
  match self {
    :paired(_, meant) | :missing(meant) => [meant]
    :joined(first, second) => [first, second]
    :extra(_) => []
  }
}

// These are compared in order, so that any number of slips costs less than one mistake.
pub data Cost { mistakes: Size = 0, slips: Size = 0 }

Cost is Ordered

fn Cost.plus(self, other: Cost) -> Cost {
  Cost { mistakes: @mistakes + other.mistakes, slips: @slips + other.slips }
}

// Among a slot's words that cost the same for a typed one, the lowest rank is chosen. Unlike a
// cost, it doesn't add up along a path, so it never chooses between phrases.
pub type Rank = (Size, Size)

type Unjoined = Step where it is not :joined(_, _)

// A series of steps, held from its end so that paths can share their beginnings.
type Trail = start | after(earlier: Frozen<Trail>, step: Unjoined)
type Path { cost: Cost, trail: Frozen<Trail> }

fn Path.then(self, take step: Unjoined, cost_of: fn(Step) -> Cost) -> Path {
  claim result.cost.mistakes == @cost.mistakes + cost_of(old step).mistakes
  claim if counts_its_mistakes(self, cost_of) { counts_its_mistakes(result, cost_of) }

  Path { cost: @cost.plus(cost_of(step)), trail: Frozen.of(Trail.after(@trail, step)) }
}

fn Path.steps(self) -> List<Step> {
  claim every step in result { is_on_trail(@trail, step) }
  claim every step in result { step is not :joined(_, _) }

  var steps = List<Step>(), trail = @trail
  while trail is :after(earlier, step) {
    invariant every each: Step {
      if steps.has(each) or is_on_trail(trail, each) { is_on_trail(@trail, each) }
    }

    steps.push(step)
    trail = earlier
  }

  steps.reversed()
}

// A tie goes to the first, so that a learner is shown the wording that the card gives first.
fn cheaper(take first: Path, take second: Path) -> Path {
  if second.cost < first.cost { second } else { first }
}

// The step costs no mistake. `returns` spares callers a proof that `cost_of` never panics.
pub spec fn is_clean(step: Step, cost_of: fn(Step) -> Cost) -> Bool {
  if cost_of(step) returns cost { cost.mistakes == 0 }
}

// The same, and `cost_of` did return, so callers can rely on its claims about this step.
pub spec fn is_found_clean(step: Step, cost_of: fn(Step) -> Cost) -> Bool {
  not (if cost_of(step) returns cost { cost.mistakes > 0 })
}

// Each typed word can stand for the meant one in its place, with no mistake.
pub spec fn pairs_cleanly(typed: [Text], meant: [Text], cost_of: fn(Step) -> Cost) -> Bool {
  meant.size <= typed.size
    and every i in 0..meant.size { is_clean(:paired(typed[i], meant[i]), cost_of) }
}

// Returns the cheapest steps from the typed words to an allowed answer. It joins no words.
pub fn closest(
  answer: Answer,
  typed: [Text],
  cost_of: fn(Step) -> Cost,
  rank_of: fn(Str, Str) -> Rank,
) -> List<Step> {
  claim every step in result { step is not :joined(_, _) }

  // If some way has no mistake, then the way that it finds has none.
  claim every meant: List<Text> {
    if is_allowed(answer, meant)
        and meant.size == typed.size
        and pairs_cleanly(typed, meant, cost_of) {
      every step in result { is_found_clean(step, cost_of) }
    }
  }

  paths = answer.phrases.map(phrase => cheapest_path(phrase, typed, cost_of, rank_of))
  best = paths.min_by(path => path.cost) else panic("an answer has a phrase")

  prove every meant: List<Text> {
    every phrase in answer.phrases {
      if spells_out(phrase.groups, meant) and pairs_cleanly(typed, meant, cost_of) {
        covers(phrase.groups, typed, meant.size, cost_of)
      }
    }
  } by {
    clean_pairs_cover(phrase.groups, typed, meant, cost_of)
  }

  best.steps()
}

fn cheapest_path(
  phrase: Phrase,
  typed: [Text],
  cost_of: fn(Step) -> Cost,
  rank_of: fn(Str, Str) -> Rank,
) -> Path {
  claim counts_its_mistakes(result, cost_of)
  claim if covers(phrase.groups, typed, typed.size, cost_of) { result.cost.mistakes == 0 }

  // row[n] is the cheapest path that covers the groups so far and the first n typed words.
  var row: List<Path> = [Path { cost: Cost {}, trail: Frozen.of(Trail.start) }]
  for n, word in typed { row.push(row[n].then(:extra(word), cost_of)) }

  for done, group in phrase.groups {
    invariant every path in row { counts_its_mistakes(path, cost_of) }
    invariant every n in 0..row.size {
      if covers(phrase.groups[..done], typed, n, cost_of) { row[n].cost.mistakes == 0 }
    }

    var filled = copy row
    for count, slot in group.slots {
      invariant every n in count..row.size {
        if all_fit(group.slots[..count], typed, n, cost_of) {
          filled[n].cost.mistakes <= row[n - count].cost.mistakes
        }
      }

      filled = fill_slot(filled, slot, typed, cost_of, rank_of)
    }

    row = if group.is_optional {
      List.filled_by(row.size, n => cheaper(row[n], filled[n]))
    } else {
      filled
    }
  }

  row[typed.size]
}

// Returns the row that follows this one, when the paths cover one more slot.
fn fill_slot(
  row: [Path],
  slot: Slot,
  typed: [Text],
  cost_of: fn(Step) -> Cost,
  rank_of: fn(Str, Str) -> Rank,
) -> List<Path> {
  require row.size == typed.size + 1
  claim result.size == row.size
  claim if every path in row { counts_its_mistakes(path, cost_of) } {
    every path in result { counts_its_mistakes(path, cost_of) }
  }

  claim every n in 1..row.size {
    if fits(slot, typed[n - 1], cost_of) { result[n].cost.mistakes <= row[n - 1].cost.mistakes }
  }

  missing = Step.missing(slot.words[0].text)
  var next: List<Path> = [row[0].then(missing, cost_of)]
  for n, word in typed {
    invariant every i in 1..next.size {
      if fits(slot, typed[i - 1], cost_of) { next[i].cost.mistakes <= row[i - 1].cost.mistakes }
    }

    ranked = slot.words.sorted_by(meant => rank_of(word, meant.text))
    var options = ranked.map(meant => row[n].then(:paired(word, meant.text), cost_of))
    options.push(row[n + 1].then(missing, cost_of))
    options.push(next[n].then(:extra(word), cost_of))
    next.push(options.min_by(path => path.cost) else panic("there are options"))
  }

  next
}

// If a space is missing, every other word is exactly right.
pub spec fn is_join_alone(steps: [Step]) -> Bool {
  every at in 0..steps.size {
    every other in 0..steps.size {
      if steps[at] is :joined(_, _) and other != at {
        steps[other] is :paired(typed, meant) and typed == meant
      }
    }
  }
}

// Returns each way to get an allowed answer by putting one space into the typed words.
pub fn with_space_restored(answer: Answer, typed: [Text]) -> List<List<Step>> {
  claim every steps in result { is_join_alone(steps) }

  words = answer.words()
  if typed.size >= words.size { return [] }  // It's too long already, and might be very long.

  known = Set.of(words.map(word => copy word.text))
  var found = List<List<Step>>()
  for at, word in typed {
    for first in known {
      second = word.strip_prefix(first) else continue
      if not known.has(second) { continue }
      var steps = typed.map(same => Step.paired(same, same))
      steps[at] = :joined(first, second)
      if answer.allows(steps.flat_map(step => step.meant_words())) { found.push(steps) }
    }
  }

  found
}
