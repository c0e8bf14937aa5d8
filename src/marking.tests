import ./fixtures { deck_of, listed, marked }
import ./wording

fn verdict(answers: [Text], typed: Str) -> Verdict { marked(deck_of(answers), typed).verdict }

test "an allowed answer is correct, even if another card has it too" {
  expect verdict(["(el) coche/auto", "auto"], each("auto", "El  coche!")) == :correct
}

test "each word may have a slip" {
  expect verdict(["(el) coche/auto roj[o]"], each("el cpche rpjo", "atuo rojo")) == :typo
}

test "an apostrophe, a hyphen or a digit doesn't make a short word long enough for a slip" {
  expect verdict(["j'ai"], "n'ai") == :wrong
  expect verdict(["10km"], "10m") == :wrong
  expect verdict(["a-t-il"], "a-til") == :typo
}

test "a dropped apostrophe is let off, unless an ending or a deck's word rules it out" {
  expect verdict([each("j'ai", "j'a[i]", "j'[ai]")], "jai") == :typo
  expect verdict([each("j['ai]", "[j'ai]")], "jai") == :wrong
  expect verdict(["l'a", each("la", "d'la")], "la") == :wrong
}

test "one mistake outweighs any slips" {
  expect verdict(["(el) coche roj[o]"], each("cpche roja", "la cpche rojo", "cpche", "")) == :wrong
}

test "a missing space is let off if it's the only slip" {
  expect verdict(["(el) coche roj[o]"], each("elcoche rojo", "cocherojo")) == :typo
  expect verdict(["(el) coche roj[o]"], each("elcpche rojo", "elcoche rpjo", "cocheroja")) == :wrong
}

test "a missing space with accents left off is wrong" {
  expect verdict(["un día así"], each("undia así", "undía asi")) == :wrong
}

test "another card's word is wrong, alone or among others" {
  expect verdict(["(el) perro"], each("pero", "el pero")) == :typo
  expect verdict(["(el) perro", "pero"], each("pero", "el pero")) == :wrong
  expect verdict(["por que", "porque"], "porque") == :wrong
}

test "a wrong answer is explained by the closest allowed one" {
  expect marked(deck_of(["(yo) charl[o]/habl[o]"]), "habla").notes
    == [Note { step: :paired("habla", "hablo"), finding: :mistake(:wrong_ending) }]
}

fn lined_up(answer: Str, typed: Str) -> Text {
  sets = "plural: - -s; gender: -o -a; article: el la los; verb: -es -emos -nemos -ngo"
  marked(deck_of([answer], listed(sets)), typed).notes
    .flat_map(note => note.step.meant_words())
    .join(" ")
}

test "a word is lined up with one that it's a mix-up of, however near the others are" {
  answer = each("cosa/casas", "cas[e]/casas", "gato/casas", "cosa; casas")
  expect lined_up(answer, "casa") == "casas"
  expect lined_up("(el) perro", "la perro") == "el perro"
}

test "a word that the choice has is right, though it's a mix-up of another" {
  expect lined_up("el/la amigo/amiga fiel", "la amiga") == "la amiga fiel"
}

test "a mix-up of several in a choice goes by the set, then the stem, and then the card" {
  expect lined_up(each("perra/perros", "perros/perra"), "perro") == "perros"
  expect lined_up(each("pones/pongo", "pongo/pones"), "ponemos") == "pongo"
  expect lined_up("el/la", "los") == "el" and lined_up("la/el", "los") == "la"
}

test "whole answers with a mix-up each go by the card, whatever their sets" {
  expect lined_up("el niño; la niña", "la niño") == "el niño"
  expect lined_up("la niña; el niño", "la niño") == "la niña"
}

test "one near miss is closer than two mix-ups" {
  expect lined_up("el niño; la piña", "la niña") == "la piña"
}

test "a wrong word is lined up with one whose accents it lacks" {
  expect marked(deck_of([each("bord/côté", "bord; côté"), "cote"]), "cote").notes
    == [Note { step: :paired("cote", "côté"), finding: :mistake(:other_word("1")) }]
}

fn remarks(answer: Str, typed: Str) -> Text {
  wording.remarks(marked(deck_of([answer]), typed)).join("; ")
}

test "another word's ending counts if the card allows that word in the mistyped one's place" {
  expect remarks("bonit[o]/bonita", "bonit") == "bonit for bonito (wrong ending)"
  answer = each(
    "es bonita/bonit[o]",
    "es bonita; es bonit[o]",
    "es (bonita) (bonit[o])",
    "es bonita/bonito; bonit[o]",
  )
  expect remarks(answer, "es bonit") == "bonit for bonita (wrong ending)"
}

test "it doesn't if the rest of the meant answer would have to change too" {
  answer = each("el bonit[o]; la bonita", "el bonit[o]; el/la bonita", "(la) bonita; bonit[o]")
  expect remarks(answer, "la bonit") == "bonit for bonita (a dropped letter)"
}

test "slips pass if any answer that they could be meant for has no room for the other word" {
  expect remarks("gato/gata bonita; gato bonit[o]", "gat bonit")
    == "gat for gata (a dropped letter); bonit for bonita (a dropped letter)"
}

test "words run together keep their own endings, and that of a word that could replace both" {
  expect verdict([each("habl[ar] a", "hablar a; habl[ar]", "hablar a; hablar[á]")], "hablara")
    == :wrong
  expect verdict([each("hablar/hablar[á] a", "hablar a; él hablar[á]")], "hablara") == :typo
}

test "a wrong answer's slips aren't blamed on other words' brackets either" {
  expect remarks("lune [une]", "kune") == "kune for lune (a neighboring key); une (left out)"
}
