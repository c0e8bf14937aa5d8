import ./notation
import ./old_check

fn allows(card: Str, typed: Str) -> Bool { notation.parse(card).allows(old_check.words(typed)) }

test "optional words and alternatives combine freely" {
  typed = "{each("", "el", "un")} {each("coche", "auto")} {each("", "muy rojo")}"
  expect allows("(el/un) coche/auto (muy rojo); carro", typed)
  expect allows("(el/un) coche/auto (muy rojo); carro", "carro")
}

test "nothing else is allowed" {
  typed = each("", "el", "el un coche", "coche el", "coche auto", "coche muy", "el carro", "coch")
  expect not allows("(el/un) coche/auto (muy rojo); carro", typed)
}

test "an optional word doesn't use up a required one that's the same" {
  expect allows("(nous) nous lavons", each("nous lavons", "nous nous lavons"))
}

test "many optional words don't make it slow" {
  expect allows("{"(a) ".repeat(200)} b", "{"a ".repeat(100)} b")
  expect not allows("{"(a) ".repeat(200)} b", "{"a ".repeat(100)} c")
}
