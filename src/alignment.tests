import ./notation
import ./old_check

// Words that start with the same letter are a slip apart.
fn test_cost(step: Step) -> Cost {
  match step {
    :paired(typed, meant) if typed == meant => Cost {}
    :paired(typed, meant) if typed[0] == meant[0] => Cost { slips: 1 }
    else => Cost { mistakes: 1 }
  }
}

fn same_rank(_typed: Str, _meant: Str) -> Rank { (0, 0) }

fn align(card: Str, typed: Str) -> List<Step> {
  closest(notation.parse(card), old_check.words(typed), test_cost, same_rank)
}

test "the closest choice and the closest phrase are found" {
  expect align("(el) coche/auto", "autp") == [:paired("autp", "auto")]
  expect align("el coche; un auto", "un autp") == [:paired("un", "un"), :paired("autp", "auto")]
}

test "missing and extra words don't shift the others" {
  expect align("el gran coche", "el coche rojo ya").flat_map(step => step.meant_words())
    == ["el", "gran", "coche"]
  expect align("el gran coche", "el coche")
    == [:paired("el", "el"), :missing("gran"), :paired("coche", "coche")]
  expect align("coche", "mi coche") == [:extra("mi"), :paired("coche", "coche")]
  expect align("(el) coche/auto", "") == [:missing("coche")]
}

test "several slips cost less than one mistake" {
  expect align("ax bx z; a b c", "ax bx cx").flat_map(step => step.meant_words()) == ["a", "b", "c"]
}

test "a missing space is found only where the card has one" {
  answer = notation.parse("(el) coche rojo")
  expect with_space_restored(answer, ["elcoche", "rojo"])
    == [[:joined("el", "coche"), :paired("rojo", "rojo")]]
  expect with_space_restored(answer, ["rojocoche"]).is_empty()
  expect with_space_restored(answer, ["elcocherojo"]).is_empty()
  expect with_space_restored(answer, ["el", "elcoche", "rojo"]).is_empty()
}

type Letter = a | b | c | d

test "the steps lead from what was typed to what's allowed" (letters: List<Letter>) {
  answer = notation.parse("(a b) c/d (a) a; (c) b")
  typed: List<Text> = letters.map(letter => copy letter.name)
  steps = closest(answer, typed, test_cost, same_rank)
  expect steps.flat_map(step => step.typed_words()) == typed
  expect answer.allows(steps.flat_map(step => step.meant_words()))
  expect steps.all(step => test_cost(step) == Cost {}) == answer.allows(typed)
}
