// Where the letters are on a phone's keyboard.
import unicode

// The rows go from top to bottom, and each is centered on the screen.
pub table Keyboard | rows: Str {
  qwerty           | "qwertyuiop asdfghjkl zxcvbnm"
  spanish          | "qwertyuiop asdfghjklñ zxcvbnm"
  qwertz           | "qwertzuiopü asdfghjklöä yxcvbnm"
  azerty           | "azertyuiop qsdfghjklm wxcvbn'"
  russian          | "йцукенгшщзх фывапролджэ ячсмитьбю"
}

// `across` is the distance of the key's middle from the middle of the screen, in half keys.
data Key { row: Int, across: Int }

// Returns the letter whose key is held down to get this one. Most letters are their own.
fn base_letter(letter: Char) -> Char {
  // The accent comes off first, since ǣ leaves æ, which is itself held down for.
  plain_letter(unicode.nfd("{letter}").char_list()[0])
}

// Returns the letter whose key is held down for one such as ß or ø, which Unicode doesn't split
// into a letter and an accent. Any other letter comes back unchanged, even é.
pub fn plain_letter(letter: Char) -> Char {
  match letter {
    'ß' => 's'
    'æ' => 'a'
    'ø' | 'œ' => 'o'
    'ł' => 'l'
    'đ' => 'd'
    'ı' => 'i'
    'ъ' => 'ь'
    else => letter
  }
}

fn Keyboard.own_key(self, letter: Char) -> Key? {
  for row, text in @rows.words().list() {
    letters = text.char_list()
    if letters.find(letter) is some(at) { return Key { row, across: 2 * at + 1 - letters.size } }
  }

  none
}

fn Keyboard.key(self, letter: Char) -> Key? {
  // Normalizing makes one character of ü and a stress or tone mark, which doesn't change its key.
  unmarked = if letter is 'ǖ' | 'ǘ' | 'ǚ' | 'ǜ' { 'ü' } else { letter }
  @own_key(unmarked) else @own_key(base_letter(letter))
}

pub fn Keyboard.can_type(self, letter: Char) -> Bool { @key(letter) is not none }

pub fn Keyboard.share_a_key(self, a: Char, b: Char) -> Bool { @can_type(a) and @key(a) == @key(b) }

// Says whether the letters are on the same key, or on keys that touch, even at a corner.
pub fn Keyboard.are_near(self, a: Char, b: Char) -> Bool {
  claim if result { @can_type(a) and @can_type(b) }

  // So a repeated letter is a slip.
  claim if a == b { result == @can_type(a) }

  first = @key(a) else return false
  second = @key(b) else return false
  (first.row - second.row).abs() <= 1 and (first.across - second.across).abs() <= 2
}
