import ./keys

fn near(keyboard: Keyboard, letter: Char) -> Text {
  others = keyboard.rows.char_list().filter(c => c != letter and keyboard.are_near(letter, c))
  others.map(c => "{c}").join("")
}

test "the keys around a key are near it" {
  expect near(:qwerty, 'g') == "tyfhcvb"
  expect near(:qwerty, 'q') == "wa"
  expect near(:qwerty, 'o') == "ipkl"
  expect near(:azerty, 'a') == "zqs"
  expect near(:russian, 'ф') == "йцыя"
}

test "every key of every keyboard has just the neighbors that are listed for it" {
  keyboard = each(Keyboard.all)
  neighbors = keys.neighbors(keyboard)
  expect keyboard.rows.replace(" ", "").char_list() == neighbors.keys()
  for key, around in neighbors {
    expect keyboard.can_type(key) and keyboard.are_near(key, key)
    expect (key, near(keyboard, key).char_list()) == (key, around)
  }
}

test "every accented letter has its base letter" {
  for (base, letters) in keys.entries(keys.held) {
    expect letters.filter(letter => base_letter(letter) != base) == []
  }
}

test "no plain letter is taken for another with an accent" {
  plain = "abcdefghijklmnopqrstuvwxyzабвгдежзиклмнопрстуфхцчшщыьэюя0123456789'-"
  expect plain.char_list().map(base_letter) == plain.char_list()
}

test "every accented letter without a key has the neighbors of its base letter" {
  keyboard = each(Keyboard.all)
  neighbors = keys.neighbors(keyboard)
  placed = keys.letters(keyboard)
  for (base, letters) in keys.entries(keys.held) {
    for letter in letters.filter(letter => not neighbors.has(letter)) {
      held_key = placed.get(letter) else base
      expected = neighbors.get(held_key).map(around => around + [held_key]) else []
      found = neighbors.keys().filter(key => keyboard.are_near(letter, key))
      expect (letter, found.sorted()) == (letter, expected.sorted())
      expect keyboard.can_type(letter) == neighbors.has(base)
    }
  }
}

test "an accented letter is on its base letter's key, unless it has its own" {
  expect Keyboard.qwerty.are_near('ñ', 'b') and not Keyboard.qwerty.are_near('ñ', 'l')
  expect Keyboard.spanish.are_near('ñ', 'l') and not Keyboard.spanish.are_near('ñ', 'b')
  expect Keyboard.qwertz.are_near('ß', 'd')
}

test "digits and other scripts have no key" {
  expect not Keyboard.qwerty.can_type(each('7', 'ж', '犬'))
}

test "nearness goes both ways" (keyboard: Keyboard, a: Char, b: Char) {
  expect keyboard.are_near(a, b) == keyboard.are_near(b, a)
}
