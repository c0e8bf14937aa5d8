// Says whether one word is another with accents left off.
import unicode
import ./keyboard { Keyboard, base_letter }
import ./spelling { letter_bounds }

// Says whether the typed word is the meant one with some or all of its accents left off.
pub fn lacks_accents(keyboard: Keyboard, meant: Str, typed: Str) -> Bool {
  meant_bounds = letter_bounds(meant)
  typed_bounds = letter_bounds(typed)
  if typed == meant or typed_bounds.size != meant_bounds.size { return false }

  for n in 1..meant_bounds.size {
    wanted = meant[meant_bounds[n - 1]..meant_bounds[n]]
    given = typed[typed_bounds[n - 1]..typed_bounds[n]]
    if given != wanted and not is_barer_letter(keyboard, wanted, given) { return false }
  }

  true
}

// Says whether the letter was typed on its own key, and with no accent that it doesn't have.
fn is_barer_letter(keyboard: Keyboard, meant: Str, typed: Str) -> Bool {
  wanted = unicode.nfd(meant).char_list()
  given = unicode.nfd(typed).char_list()

  // Unicode doesn't take ø or ß apart, so their plain letters come from the keyboard.
  (given[0] == wanted[0] or given[0] == base_letter(wanted[0]))
    and is_subsequence(given[1..], wanted[1..])
    and keyboard.share_a_key(meant.char_list()[0], typed.char_list()[0])
}

fn is_subsequence(kept: [Char], accents: [Char]) -> Bool {
  var found: Size = 0
  for accent in accents {
    if kept.get(found) == accent { found += 1 }
  }

  found == kept.size
}
