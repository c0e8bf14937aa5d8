// What a card accepts as its answer. All of the words here are normalized.

// The bytes after the stem are the word's protected ending. Most words are all stem.
pub data Word { text: Text, stem_size: Size } where stem_size <= text.size

// One position in an answer, which any of these words may fill.
pub data Slot { words: List<Word> } where words.size > 0

// A run of positions. If it's optional, it may be left out, but only as a whole.
pub data Group { slots: List<Slot>, is_optional: Bool }

// One way to phrase the answer.
pub data Phrase { groups: List<Group> }

pub data Answer { phrases: List<Phrase> } where phrases.size > 0

pub fn Word.stem(self) -> [u8] { @text.bytes[..@stem_size] }

pub fn Word.ending(self) -> [u8] { @text.bytes[@stem_size..] }

// Returns the first phrase, with all of its optional words and the first of each choice.
pub fn Answer.in_full(self) -> Text {
  @phrases[0].groups.flat_map(group => group.slots.map(slot => copy slot.words[0].text)).join(" ")
}
