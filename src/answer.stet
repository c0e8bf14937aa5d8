// What a card accepts as its answer. All of the words here are normalized.

// The bytes after the stem are the word's protected ending. Most words are all stem.
pub data Word { text: Text, stem_size: Size } where text.is_boundary(stem_size)

// One position in an answer, which any of these words may fill.
pub data Slot { words: List<Word> } where words.size > 0

// A run of positions. If it's optional, it may be left out, but only as a whole.
pub data Group { slots: List<Slot>, is_optional: Bool }

// One way to phrase the answer.
pub data Phrase { groups: List<Group> }

pub data Answer { phrases: List<Phrase> } where phrases.size > 0

pub fn Word.stem(self) -> [u8] { @text.bytes[..@stem_size] }

pub fn Word.ending(self) -> [u8] { @text.bytes[@stem_size..] }

// Returns the first phrase, with all of its optional words and the first of each choice.
pub fn Answer.in_full(self) -> Text {
  @phrases[0].groups.flat_map(group => group.slots.map(slot => copy slot.words[0].text)).join(" ")
}

// Returns every word that appears anywhere in the answer.
pub fn Answer.words(self) -> List<Word> {
  claim every phrase in @phrases {
    every group in phrase.groups {
      every slot in group.slots {
        every word in slot.words { result.has(word) }
      }
    }
  }

  claim every word in result { is_on_card(self, word.text) }

  @phrases.flat_map(phrase => {
    phrase.groups.flat_map(group => group.slots.flat_map(slot => copy slot.words))
  })
}

// What it means for a card to allow some words: they spell out one of its phrases.
pub spec fn is_allowed(answer: Answer, typed: [Text]) -> Bool {
  any phrase in answer.phrases { spells_out(phrase.groups, typed) }
}

// Each group in turn is either filled by the next words, or is optional and left out.
pub spec fn spells_out(groups: [Group], typed: [Text]) -> Bool {
  last = groups.last() else return typed.is_empty()
  earlier = groups[..groups.size - 1]
  start = typed.size - last.slots.size
  (last.is_optional and spells_out(earlier, typed))
    or (start >= 0 and fills(last.slots, typed[start..]) and spells_out(earlier, typed[..start]))
}

pub spec fn fills(slots: [Slot], typed: [Text]) -> Bool {
  typed.size == slots.size and every i in 0..slots.size {
    any word in slots[i].words { word.text == typed[i] }
  }
}

pub fn Answer.allows(self, typed: [Text]) -> Bool {
  claim result == is_allowed(self, typed)

  @phrases.any(phrase => phrase.allows(typed))
}

// This doesn't try each combination of optional words, since there may be very many.
pub fn Phrase.allows(self, typed: [Text]) -> Bool {
  claim result == spells_out(@groups, typed)

  // reached[n] says whether the groups so far can spell out the first n typed words.
  var reached = List.filled_by(typed.size + 1, n => n == 0)
  for done, group in @groups {
    invariant every n in 0..=typed.size { reached[n] == spells_out(@groups[..done], typed[..n]) }

    reached = List.filled_by(typed.size + 1, n => {
      start = n - group.slots.size
      (group.is_optional and reached[n])
        or (start >= 0 and reached[start] and group.is_filled_by(typed[start..n]))
    })
  }

  reached[typed.size]
}

fn Group.is_filled_by(self, typed: [Text]) -> Bool {
  require typed.size == @slots.size
  claim result == fills(@slots, typed)

  for i, slot in @slots {
    if not slot.words.any(word => word.text == typed[i]) { return false }
  }

  true
}

pub spec fn is_on_card(answer: Answer, text: Str) -> Bool {
  any phrase in answer.phrases { is_in_groups(phrase.groups, text) }
}

pub proof fn allowed_words_are_on_card(answer: Answer, typed: [Text]) {
  claim if is_allowed(answer, typed) {
    every text in typed { is_on_card(answer, text) }
  }

  prove every phrase in answer.phrases {
    if spells_out(phrase.groups, typed) {
      every text in typed { is_in_groups(phrase.groups, text) }
    }
  } by {
    spelled_words_are_in_groups(phrase.groups, typed)
  }
}

spec fn is_in_groups(groups: [Group], text: Str) -> Bool {
  any group in groups {
    any slot in group.slots {
      any word in slot.words { word.text == text }
    }
  }
}

proof fn spelled_words_are_in_groups(groups: [Group], typed: [Text]) {
  claim if spells_out(groups, typed) {
    every text in typed { is_in_groups(groups, text) }
  }

  last = groups.last() else return
  earlier = groups[..groups.size - 1]
  start = typed.size - last.slots.size
  spelled_words_are_in_groups(earlier, typed)
  if start >= 0 { spelled_words_are_in_groups(earlier, typed[..start]) }
}
