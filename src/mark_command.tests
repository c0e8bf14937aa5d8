// These tests run `vocab mark`, and read what it tells the learner.
import server/scenarios { CommandResult }
import ./commands { failed, passed, vocab }
import ./fixtures { deck_file, forms_file, listed }

// Marks an answer to the first card of a deck with these answers. `typed` is quoted as in a shell.
fn mark(answers: [Text], typed: Str, forms: Str? = none, keyboard: Str? = none) -> CommandResult {
  var command = "mark"
  if forms is not none { command.add(" --forms forms") }
  if keyboard is some(name) { command.add(" --keyboard {name}") }
  vocab("{command} deck 0 {typed}", deck_file(answers), forms: forms)
}

// ## Verdicts and reasons

const spanish_deck = """
  id,prompt,answer
  dog,the dog,(el) perro
  but,but,pero
  speak,I speak Spanish,(yo) habl[o] español/castellano

  """

test "a correct answer and a typo both pass" with scenarios {
  expect vocab("mark deck speak Hablo castellano!", spanish_deck) == passed("correct\n")
  expect vocab("mark deck dog elperro", spanish_deck)
    == passed("typo: el perro\n  elperro for el perro (a missing space)\n")
  expect vocab("mark deck speak hbalo espanol", spanish_deck) == passed("""
    typo: hablo español
      hbalo for hablo (two letters swapped)
      espanol for español (an accent)

    """)
}

test "a wrong answer says what's wrong" with scenarios {
  expect vocab("mark deck speak habla", spanish_deck) == failed("""
    wrong: hablo español
      habla for hablo (wrong ending)
      español (left out)

    """)
  expect vocab("mark deck dog pero", spanish_deck)
    == failed("wrong: perro\n  pero for perro (a word from the card \"but\")\n")
  expect vocab("mark deck but y pato", spanish_deck) == failed("""
    wrong: pero
      y (doesn't belong here)
      pato for pero (wrong word or spelling)

    """)
  expect vocab("mark deck but", spanish_deck) == failed("wrong: pero\n  pero (left out)\n")
}

test "an optional word is shown only if it was typed" with scenarios {
  expect mark(["(yo) habl[o] español"], "pues yo hablo")
    == failed("wrong: yo hablo español\n  pues (doesn't belong here)\n  español (left out)\n")
  expect mark(["(el) coche/auto"], `""`) == failed("wrong: coche\n  coche (left out)\n")
}

test "each word gets the first of its reasons" with scenarios {
  forms = forms_file(listed("verb: -o -a; link: pero sino"))
  answers: List<Text> = ["cant[o] con mi gat[o] y mi perro", "gatos", "pero"]
  expect mark(answers, "canta con mi gatos y mi pero", forms) == failed("""
    wrong: canto con mi gato y mi perro
      canta for canto (wrong form: verb)
      gatos for gato (wrong ending)
      pero for perro (a word from the card "2")

    """)
}

// ## Apostrophes

const french_deck = """
  id,prompt,answer
  friend,the friend (m),l'ami
  girlfriend,friend (f),amie
  angel,angel,ange
  angle,the angle,l'angle
  hungry,I'm hungry,j'ai faim
  see,I see the angle,je vois l'angle que j'ai
  """

test "a dropped apostrophe is a slip, even in a short word" with scenarios {
  expect vocab(`mark deck see "je vois l'agnle que jai"`, french_deck) == passed("""
    typo: je vois l'angle que j'ai
      l'agnle for l'angle (two letters swapped)
      jai for j'ai (a dropped letter)

    """)
  expect vocab(`mark deck hungry "n'ai faim"`, french_deck)
    == failed("wrong: j'ai faim\n  n'ai for j'ai (wrong word or spelling)\n")
}

test "a deck's word is wrong, even where an apostrophe joins it to another" with scenarios {
  expect vocab("mark deck girlfriend ami", french_deck)
    == failed("wrong: amie\n  ami for amie (a word from the card \"friend\")\n")
  expect vocab(`mark deck angle "l'ange"`, french_deck)
    == failed("wrong: l'angle\n  l'ange for l'angle (a word from the card \"angel\")\n")
  expect vocab(`mark deck angle "l'agnle"`, french_deck)
    == passed("typo: l'angle\n  l'agnle for l'angle (two letters swapped)\n")
}

test "an optional l' is written as a choice" with scenarios {
  expect mark(["l'eau/eau"], each(`"l'eau"`, "eau")) == passed("correct\n")
}

// ## Accents

test "accents left off are one slip in a short word, and in one that has two" with scenarios {
  answer = "un día sin compañía en la biblioteca"
  expect mark([answer], "Un dia sin compania en la bibliotrca") == passed("""
    typo: un día sin compañía en la biblioteca
      dia for día (an accent)
      compania for compañía (an accent)
      bibliotrca for biblioteca (a neighboring key)

    """)
}

test "some of a word's accents may be left off, and the rest typed" with scenarios {
  answer = "l'élève a déjà téléphoné"
  expect mark([answer], `"l'eleve a deja telephoné"`, keyboard: "azerty") == passed("""
    typo: l'élève a déjà téléphoné
      l'eleve for l'élève (an accent)
      deja for déjà (an accent)
      telephoné for téléphoné (an accent)

    """)
}

test "a stress mark and the dots of ё may be left off a short word" with scenarios {
  expect mark(["она́ ещё тут"], "она еще тут", keyboard: "russian") == passed("""
    typo: она́ ещё тут
      она for она́ (an accent)
      еще for ещё (an accent)

    """)
}

test "a letter with two accents may lose either or both" with scenarios {
  expect mark(["một số từ Việt"], "mot sô tu Viet") == passed("""
    typo: một số từ việt
      mot for một (an accent)
      sô for số (an accent)
      tu for từ (an accent)
      viet for việt (an accent)

    """)
}

test "an added accent in a short word is wrong, and so is a second slip" with scenarios {
  expect mark(["le téléphone de l'élève"], `"le telephome dé l'eléve"`) == failed("""
    wrong: le téléphone de l'élève
      telephome for téléphone (wrong word or spelling)
      dé for de (wrong word or spelling)
      l'eléve for l'élève (wrong word or spelling)

    """)
}

test "a letter with a key of its own isn't another with an accent" with scenarios {
  expect mark(["твой"], "твои", keyboard: "russian")
    == failed("wrong: твой\n  твои for твой (wrong word or spelling)\n")
  expect mark(["Mütter"], "Mutter", keyboard: "qwertz").exit_code == 1
  expect mark(["schön"], "schon", keyboard: "qwertz")
    == passed("typo: schön\n  schon for schön (a neighboring key)\n")

  answers: List<Text> = ["mañana voy a/hacia casa", "una/un"]
  expect mark(answers, "manana voy a casa", keyboard: "spanish").exit_code == 1
  expect mark(answers, "manana voy a casa")
    == passed("typo: mañana voy a casa\n  manana for mañana (an accent)\n")
}

test "ñ isn't n with an accent where it has its own key" with scenarios {
  expect mark(["un día en compañía"], "un dia en compania", keyboard: "spanish") == failed("""
    wrong: un día en compañía
      dia for día (an accent)
      compania for compañía (wrong word or spelling)

    """)
}

test "the word that only lacks accents is shown, whatever the card's order" with scenarios {
  expect mark([each("la clef/clé", "la clé/clef")], "la cle")
    == passed("typo: la clé\n  cle for clé (an accent)\n")
  expect mark(["(tú) tienes; (vos) tenés"], "tenes")
    == passed("typo: tenés\n  tenes for tenés (an accent)\n")
}

test "a slip is wrong if it's another word or form without its accents" with scenarios {
  forms = forms_file(listed("verb: -o -ió -í; gender: - -e"))
  deck = """
    id,prompt,answer
    live,I live and eat without a phone,vivo y como sin teléfono
    lived,I lived,viví
    there,I lived there,viví allí
    """
  command = "mark --forms forms deck live vivi y comio sin telwfono"
  expect vocab(command, deck, forms: forms) == failed("""
    wrong: vivo y como sin teléfono
      vivi for vivo (a word from the card "lived")
      comio for como (wrong form)
      telwfono for teléfono (a neighboring key)

    """)
  expect mark(["fatiguée"], "fatigue", forms)
    == failed("wrong: fatiguée\n  fatigue for fatiguée (wrong form)\n")
  expect mark(["perro"], "perri", starter_list)
    == failed("wrong: perro\n  perri for perro (wrong form)\n")
}

test "accents aren't put back on two words run together" with scenarios {
  expect mark(["la razón por que vine", "el porqué"], "la razón porque vine")
    == passed("typo: la razón por que vine\n  porque for por que (a missing space)\n")
}

// ## Protected endings

test "a stem's last letter doesn't stand in for a missing ending" with scenarios {
  expect mark(["elles sont allé[es] fatigué[es]"], "elles sont alles fatiguees") == failed("""
    wrong: elles sont allées fatiguées
      alles for allées (wrong ending)
      fatiguees for fatiguées (an accent)

    """)
  expect mark(["fatigué[e]"], "fatigue")
    == failed("wrong: fatiguée\n  fatigue for fatiguée (wrong ending)\n")
}

test "a stem may lose its accents if the card allows it without the ending" with scenarios {
  forms = forms_file(listed("gender: - -e"))
  expect mark(["fatigué[e]/fatigué"], "fatigue", forms)
    == passed("typo: fatigué\n  fatigue for fatigué (an accent)\n")
}

test "a slip isn't failed for the brackets on a word that can't replace it" with scenarios {
  expect mark(["[le] blé sous [une] lune"], "le ble sous une kune") == passed("""
    typo: le blé sous une lune
      ble for blé (an accent)
      kune for lune (a neighboring key)

    """)
}

test "slips are shown against an answer that nothing bars" with scenarios {
  expect mark(["gato/gata bonita; gato bonit[o]"], "gat bonit") == passed("""
    typo: gata bonita
      gat for gata (a dropped letter)
      bonit for bonita (a dropped letter)

    """)
}

test "another word's ending doesn't count once its stem has lost accents" with scenarios {
  expect mark(["fatigué[s]/fatiguée"], "fatigue")
    == passed("typo: fatiguée\n  fatigue for fatiguée (a dropped letter)\n")
  expect mark(["fatigué[s]/fatiguée"], "fatigué").exit_code == 1
  expect mark(["fatigué[s]/fatigué[e]"], each("fatigue", "fatigué")).exit_code == 1
}

// ## A list of forms

const sets = "verb: -o -as; plural: - -s; verb: -A -amos; article: el la los; pronoun: le lo"

test "a mix-up is wrong, and is named by its set" with scenarios {
  expect mark(["tú hablas"], "tú habla", forms_file(listed(sets)))
    == failed("wrong: tú hablas\n  habla for hablas (wrong form: verb)\n")
  expect mark(["tú hablas"], "tú habla").exit_code == 0

  pronouns = forms_file(listed("pronoun: il ils"))
  expect mark(["les outils qu'ils ont"], `"les outil qu'il ont"`, pronouns) == failed("""
    wrong: les outils qu'ils ont
      outil for outils (a dropped letter)
      qu'il for qu'ils (wrong form: pronoun)

    """)
}

test "an answer that the card allows is correct, whatever the list says" with scenarios {
  expect mark(["el/la amigo/amiga"], "la amiga", forms_file(listed(sets))) == passed("correct\n")
}

test "a slip in a short listed word is a typo, unless it gives another" with scenarios {
  forms = forms_file(listed(sets))
  expect mark(["hablo en la biblioteca"], "hablp en ls biblioteca", forms) == passed("""
    typo: hablo en la biblioteca
      hablp for hablo (a neighboring key)
      ls for la (a neighboring key)

    """)
  expect mark(["el perro"], "le perro", forms)
    == failed("wrong: el perro\n  le for el (wrong form)\n")
}

test "among a choice, the word that was mixed up is shown" with scenarios {
  expect mark(["yo hablo/charlo", "charlamos"], "yo charlamos", forms_file(listed(sets)))
    == failed("wrong: yo charlo\n  charlamos for charlo (wrong form: verb)\n")
}

// ## The starter list

const starter_list: Str = embed "../sample/spanish-forms.csv"

test "the starter list names Spanish mix-ups, and lets slips off" with scenarios {
  for (typed, meant, set) in [
    ("habla", "hablas", "verb"),
    ("hablo", "habló", "verb"),
    ("comimos", "comemos", "verb"),
    ("vivirá", "viviría", "verb"),
    ("casa", "casas", "verb"),
    ("perro", "perros", "plural"),
    ("uno", "unos", "plural"),
    ("grand", "grandes", "plural"),
    ("luz", "luces", "plural with a new spelling"),
    ("rojas", "rojos", "gender"),
    ("profesor", "profesora", "gender after a consonant"),
    ("la", "las", "article"),
    ("de", "del", "preposition and article"),
  ] {
    expect mark([meant], typed, starter_list)
      == failed("wrong: {meant}\n  {typed} for {meant} (wrong form: {set})\n")
  }

  for (typed, meant) in [("él", "el"), ("le", "el"), ("a", "la")] {
    expect mark([meant], typed, starter_list).stdout.ends_with("(wrong form)\n")
  }

  for (typed, meant) in [("ls", "la"), ("hablp", "hablo"), ("perr", "perro")] {
    expect mark([meant], typed, starter_list).stdout.starts_with("typo")
  }
}

test "the starter list takes a noun for a verb" with scenarios {
  expect mark(["café"], "cafe", starter_list)
    == failed("wrong: café\n  cafe for café (wrong form: verb)\n")
}
