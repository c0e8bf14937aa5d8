// Terms for the proof that the search finds a path with no mistake, if there is one.
part of alignment

spec fn is_on_trail(trail: Trail, step: Step) -> Bool {
  trail is :after(earlier, latest) and (latest == step or is_on_trail(earlier, step))
}

// If a path's cost has no mistakes, then none of its steps has one.
spec fn counts_its_mistakes(path: Path, cost_of: fn(Step) -> Cost) -> Bool {
  every step: Step {
    if path.cost.mistakes == 0 and is_on_trail(path.trail, step) { is_found_clean(step, cost_of) }
  }
}

spec fn fits(slot: Slot, typed: Text, cost_of: fn(Step) -> Cost) -> Bool {
  any word in slot.words { is_clean(:paired(typed, word.text), cost_of) }
}

// The words before `end` fit the slots, each in turn.
spec fn all_fit(slots: [Slot], typed: [Text], end: Int, cost_of: fn(Step) -> Cost) -> Bool {
  slots.size <= end <= typed.size
    and every i in 0..slots.size { fits(slots[i], typed[end - slots.size + i], cost_of) }
}

// The groups can cover the words before `end`, with no mistake.
spec fn covers(groups: [Group], typed: [Text], end: Int, cost_of: fn(Step) -> Cost) -> Bool {
  last = groups.last() else return end == 0
  earlier = groups[..groups.size - 1]
  (last.is_optional and covers(earlier, typed, end, cost_of))
    or (all_fit(last.slots, typed, end, cost_of)
      and covers(earlier, typed, end - last.slots.size, cost_of))
}

proof fn clean_pairs_cover(
  groups: [Group],
  typed: [Text],
  meant: [Text],
  cost_of: fn(Step) -> Cost,
) {
  claim if spells_out(groups, meant) and pairs_cleanly(typed, meant, cost_of) {
    covers(groups, typed, meant.size, cost_of)
  }

  last = groups.last() else return
  earlier = groups[..groups.size - 1]
  start = meant.size - last.slots.size
  clean_pairs_cover(earlier, typed, meant, cost_of)
  if start >= 0 { clean_pairs_cover(earlier, typed, meant[..start], cost_of) }
}
