fn near(keyboard: Keyboard, letter: Char) -> Text {
  others = keyboard.rows.char_list().filter(c => c != letter and keyboard.are_near(letter, c))
  others.map(c => "{c}").join("")
}

test "the keys around a key are near it" {
  expect near(:qwerty, 'g') == "tyfhcvb"
  expect near(:qwerty, 'q') == "wa"
  expect near(:qwerty, 'o') == "ipkl"
  expect near(:azerty, 'a') == "zqs"
  expect near(:russian, 'ф') == "йцыя"
}

test "an accented letter is on its base letter's key, unless it has its own" {
  expect Keyboard.qwerty.are_near('ñ', 'b') and not Keyboard.qwerty.are_near('ñ', 'l')
  expect Keyboard.spanish.are_near('ñ', 'l') and not Keyboard.spanish.are_near('ñ', 'b')
  expect Keyboard.qwertz.are_near('ß', 'd')
}

test "digits and other scripts have no key" {
  expect not Keyboard.qwerty.can_type(each('7', 'ж', '犬'))
}

test "nearness goes both ways" (keyboard: Keyboard, a: Char, b: Char) {
  expect keyboard.are_near(a, b) == keyboard.are_near(b, a)
}
