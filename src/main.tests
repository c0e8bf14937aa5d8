// These tests run the real main, and the real Python module, on a simulated machine.
import server/scenarios { CommandResult, run_command, write_file }
import ./commands { failed, passed, refused }

const deck_file = """
  id,prompt,answer
  dog,the dog,(el) perro
  but,but,pero
  speak,I speak Spanish,(yo) habl[o] español/castellano

  """

fn with_tool(scene: fn()) {
  scenarios.run(main, autostart: false, files: [("deck", deck_file)], scene)
}

test "a correct answer and a typo both pass" with scenarios {
  with_tool(() => {
    expect run_command("mark deck speak Hablo castellano!") == passed("correct\n")
    expect run_command("mark deck dog elperro")
      == passed("typo: el perro\n  elperro for el perro (a missing space)\n")
    expect run_command("mark deck speak hbalo espanol") == passed("""
      typo: hablo español
        hbalo for hablo (two letters swapped)
        espanol for español (an accent)

      """)
  })
}

test "a wrong answer says what's wrong" with scenarios {
  with_tool(() => {
    expect run_command("mark deck speak habla") == failed("""
      wrong: hablo español
        habla for hablo (wrong ending)
        español (left out)

      """)
    expect run_command("mark deck dog pero")
      == failed("wrong: perro\n  pero for perro (a word from the card \"but\")\n")
    expect run_command("mark deck but y pato") == failed("""
      wrong: pero
        y (doesn't belong here)
        pato for pero (wrong word or spelling)

      """)
    expect run_command("mark deck but") == failed("wrong: pero\n  pero (left out)\n")
  })
}

test "a dropped apostrophe is a slip, even in a short word" with scenarios {
  with_tool(() => {
    write_file(
      "french",
      """
        id,prompt,answer
        friend,the friend (m),l'ami
        girlfriend,friend (f),amie
        angel,angel,ange
        angle,the angle,l'angle
        hungry,I'm hungry,j'ai faim
        see,I see the angle,je vois l'angle que j'ai
        """,
    )
    expect run_command("mark french see \"je vois l'agnle que jai\"") == passed("""
      typo: je vois l'angle que j'ai
        l'agnle for l'angle (two letters swapped)
        jai for j'ai (a dropped letter)

      """)
    expect run_command("mark french hungry \"n'ai faim\"")
      == failed("wrong: j'ai faim\n  n'ai for j'ai (wrong word or spelling)\n")
  })
}

test "a deck's word is wrong, even where an apostrophe joins it to another" with scenarios {
  with_tool(() => {
    write_file(
      "french",
      """
        id,prompt,answer
        friend,the friend (m),l'ami
        girlfriend,friend (f),amie
        angel,angel,ange
        angle,the angle,l'angle
        hungry,I'm hungry,j'ai faim
        """,
    )
    expect run_command("mark french girlfriend ami")
      == failed("wrong: amie\n  ami for amie (a word from the card \"friend\")\n")
    expect run_command("mark french angle \"l'ange\"")
      == failed("wrong: l'angle\n  l'ange for l'angle (a word from the card \"angel\")\n")
    expect run_command("mark french angle \"l'agnle\"")
      == passed("typo: l'angle\n  l'agnle for l'angle (two letters swapped)\n")
  })
}

test "after --, an answer is never taken for an option" with scenarios {
  with_tool(() => {
    write_file("suffixes", "id,prompt,answer\nsmall,,-ito\n")
    expect run_command("mark suffixes small -- -ito") == passed("correct\n")
    expect run_command("mark suffixes small -- -h").exit_code == 1
  })
}

test "the keyboard can be chosen" with scenarios {
  with_tool(() => {
    expect run_command("mark deck dog pzrro").exit_code == 1
    expect run_command("mark deck dog pzrro --keyboard azerty").exit_code == 0
  })
}

test "a letter with a key of its own isn't another with an accent" with scenarios {
  with_tool(() => {
    write_file("words", "id,prompt,answer\nyour,,твой\nmothers,,Mütter\nnice,,schön\n")
    expect run_command("mark --keyboard russian words your твои")
      == failed("wrong: твой\n  твои for твой (wrong word or spelling)\n")
    expect run_command("mark --keyboard qwertz words mothers Mutter").exit_code == 1
    expect run_command("mark --keyboard qwertz words nice schon")
      == passed("typo: schön\n  schon for schön (a neighboring key)\n")

    write_file("words", "id,prompt,answer\na,,una/un\ngo,,mañana voy a/hacia casa\n")
    expect run_command("mark --keyboard spanish words go manana voy a casa").exit_code == 1
    expect run_command("mark words go manana voy a casa")
      == passed("typo: mañana voy a casa\n  manana for mañana (an accent)\n")
  })
}

test "bad input is refused, and says where" with scenarios {
  with_tool(() => {
    expect run_command("mark none dog perro") == refused("none: no such file or folder")
    expect run_command("mark deck cat gato") == refused("deck: no card has the id cat")
    write_file("bad", "id,prompt,answer\ndog,,perro/\n")
    expect run_command("mark bad dog perro") == refused("bad: line 2: a / goes between two words")
  })
}

test "a card with an ending after a slash is refused" with scenarios {
  with_tool(() => {
    write_file("bad", "id,prompt,answer\na,a,una/un\npretty,pretty,bonito/a\n")
    expect run_command("mark bad pretty a")
      == refused("bad: line 3: write bonito/bonita for bonito/a, or put the shorter word first")
  })
}

test "a card whose words run together is refused" with scenarios {
  with_tool(() => {
    write_file("bad", "id,prompt,answer\nnot,not,ne...pas\n")
    expect run_command("mark bad not ne pas")
      == refused("bad: line 2: add a space after a comma or dots between words, as in ne... pas")
  })
}

const attempts_file = """
  date,card,typed
  2026-11-02,dog,el perro
  2026-11-02,but,preo
  2026-11-03,dog,el pero
  2026-11-03,but,pero
  2026-11-04,dog,el pwrro
  2026-11-04,but,pero
  2026-11-04,speak,hablo castellano
  2026-11-05,speak,yo habla español
  2026-11-05,cat,gato

  """

test "a bad attempt stops the report" with scenarios {
  with_tool(() => {
    write_file("attempts", "{attempts_file}yesterday,dog,perro\n")
    result = run_command("remark deck attempts")
    expect result.exit_code == 2 and result.stdout == "" and result.stderr.contains("line 11")
  })
}

// ## With a list of forms

test "a bad list of forms stops either command, and says where" with scenarios {
  with_tool(() => {
    write_file("attempts", attempts_file)
    write_file("bad", "set,form\nverb,-o\ngender,-o\nverb,-O\n")
    for command in ["mark --forms bad deck dog el perro", "remark --forms bad deck attempts"] {
      expect run_command(command) == refused("bad: line 4: the set verb already has -o")
    }

    expect run_command("mark --forms none deck dog perro")
      == refused("none: no such file or folder")
  })
}

const forms_file = """
  set,form
  verb,-o
  verb,-as
  plural,-
  plural,-s
  verb,-A
  verb,-amos
  article,el
  article,la
  article,los
  pronoun,le
  pronoun,lo

  """

// Marks an answer to the first card of a deck with these answers.
fn mark_with_forms(answers: [Str], typed: Str, list: Str = forms_file) -> CommandResult {
  var cards = "id,prompt,answer\n"
  for id, answer in answers { cards.add("{id},,{answer}\n") }
  write_file("deck", cards)
  write_file("forms", list)
  run_command("mark --forms forms deck 0 \"{typed}\"")
}

test "a mix-up is wrong, and is named by its set" with scenarios {
  with_tool(() => {
    expect mark_with_forms(["tú hablas"], "tú habla")
      == failed("wrong: tú hablas\n  habla for hablas (wrong form: verb)\n")
    expect run_command("mark deck 0 tú habla").exit_code == 0

    pronouns = "set,form\npronoun,il\npronoun,ils\n"
    result = mark_with_forms(["les outils qu'ils ont"], "les outil qu'il ont", pronouns)
    expect result == failed("""
      wrong: les outils qu'ils ont
        outil for outils (a dropped letter)
        qu'il for qu'ils (wrong form: pronoun)

      """)
  })
}

test "an answer that the card allows is correct, whatever the list says" with scenarios {
  with_tool(() => {
    expect mark_with_forms(["el/la amigo/amiga"], "la amiga") == passed("correct\n")
  })
}

test "a slip in a short listed word is a typo, unless it gives another" with scenarios {
  with_tool(() => {
    expect mark_with_forms(["hablo en la biblioteca"], "hablp en ls biblioteca") == passed("""
      typo: hablo en la biblioteca
        hablp for hablo (a neighboring key)
        ls for la (a neighboring key)

      """)
    expect mark_with_forms(["el perro"], "le perro")
      == failed("wrong: el perro\n  le for el (wrong form)\n")
  })
}

test "among a choice, the word that was mixed up is shown" with scenarios {
  with_tool(() => {
    expect mark_with_forms(["yo hablo/charlo", "charlamos"], "yo charlamos")
      == failed("wrong: yo charlo\n  charlamos for charlo (wrong form: verb)\n")
  })
}

const spanish_forms: Str = embed "../sample/spanish-forms.csv"

test "the starter list names Spanish mix-ups, and lets slips off" with scenarios {
  with_tool(() => {
    for (typed, meant, set) in [
      ("habla", "hablas", "verb"),
      ("hablo", "habló", "verb"),
      ("comimos", "comemos", "verb"),
      ("vivirá", "viviría", "verb"),
      ("casa", "casas", "verb"),
      ("perro", "perros", "plural"),
      ("uno", "unos", "plural"),
      ("grand", "grandes", "plural"),
      ("luz", "luces", "plural with a new spelling"),
      ("rojas", "rojos", "gender"),
      ("profesor", "profesora", "gender after a consonant"),
      ("la", "las", "article"),
      ("de", "del", "preposition and article"),
    ] {
      expect mark_with_forms([meant], typed, spanish_forms)
        == failed("wrong: {meant}\n  {typed} for {meant} (wrong form: {set})\n")
    }

    for (typed, meant) in [("él", "el"), ("le", "el"), ("a", "la")] {
      expect mark_with_forms([meant], typed, spanish_forms).stdout.ends_with("(wrong form)\n")
    }

    for (typed, meant) in [("ls", "la"), ("hablp", "hablo"), ("perr", "perro")] {
      expect mark_with_forms([meant], typed, spanish_forms).stdout.starts_with("typo")
    }
  })
}

// ## Accents left off

test "accents left off are one slip in a short word, and in one that has two" with scenarios {
  with_tool(() => {
    write_file(
      "deck",
      "id,prompt,answer\nday,a day without company in the library,un día sin compañía en la biblioteca\n",
    )
    expect run_command("mark deck day Un dia sin compania en la bibliotrca") == passed("""
      typo: un día sin compañía en la biblioteca
        dia for día (an accent)
        compania for compañía (an accent)
        bibliotrca for biblioteca (a neighboring key)

      """)
  })
}

test "some of a word's accents may be left off, and the rest typed" with scenarios {
  with_tool(() => {
    write_file(
      "deck",
      "id,prompt,answer\npupil,the pupil has already phoned,l'élève a déjà téléphoné\n",
    )
    expect run_command("mark --keyboard azerty deck pupil \"l'eleve a deja telephoné\"")
      == passed("""
        typo: l'élève a déjà téléphoné
          l'eleve for l'élève (an accent)
          deja for déjà (an accent)
          telephoné for téléphoné (an accent)

        """)
  })
}

test "a stress mark and the dots of ё may be left off a short word" with scenarios {
  with_tool(() => {
    write_file("deck", "id,prompt,answer\nstill,she's still here,она́ ещё тут\n")
    expect run_command("mark --keyboard russian deck still она еще тут") == passed("""
      typo: она́ ещё тут
        она for она́ (an accent)
        еще for ещё (an accent)

      """)
  })
}

test "a letter with two accents may lose either or both" with scenarios {
  with_tool(() => {
    write_file("deck", "id,prompt,answer\nsome,some Vietnamese words,một số từ Việt\n")
    expect run_command("mark deck some mot sô tu Viet") == passed("""
      typo: một số từ việt
        mot for một (an accent)
        sô for số (an accent)
        tu for từ (an accent)
        viet for việt (an accent)

      """)
  })
}

test "ñ isn't n with an accent where it has its own key" with scenarios {
  with_tool(() => {
    write_file("deck", "id,prompt,answer\ncompany,a day in company,un día en compañía\n")
    expect run_command("mark --keyboard spanish deck company un dia en compania") == failed("""
      wrong: un día en compañía
        dia for día (an accent)
        compania for compañía (wrong word or spelling)

      """)
  })
}

test "an added accent in a short word is wrong, and so is a second slip" with scenarios {
  with_tool(() => {
    write_file("deck", "id,prompt,answer\nphone,the pupil's phone,le téléphone de l'élève\n")
    expect run_command("mark deck phone \"le telephome dé l'eléve\"") == failed("""
      wrong: le téléphone de l'élève
        telephome for téléphone (wrong word or spelling)
        dé for de (wrong word or spelling)
        l'eléve for l'élève (wrong word or spelling)

      """)
  })
}

// ## Protected endings after a stem that has lost its accents

const accented_forms = "set,form\nverb,-o\nverb,-ió\nverb,-í\ngender,-\ngender,-e\n"

test "a stem's last letter doesn't stand in for a missing ending" with scenarios {
  with_tool(() => {
    write_file(
      "deck",
      "id,prompt,answer\nwent,they went (f) tired,elles sont allé[es] fatigué[es]\n",
    )
    expect run_command("mark deck went elles sont alles fatiguees") == failed("""
      wrong: elles sont allées fatiguées
        alles for allées (wrong ending)
        fatiguees for fatiguées (an accent)

      """)
    expect mark_with_forms(["fatigué[e]"], "fatigue", "set,form\n")
      == failed("wrong: fatiguée\n  fatigue for fatiguée (wrong ending)\n")
  })
}

test "a stem may lose its accents if the card allows it without the ending" with scenarios {
  with_tool(() => {
    expect mark_with_forms(["fatigué[e]/fatigué"], "fatigue", accented_forms)
      == passed("typo: fatigué\n  fatigue for fatigué (an accent)\n")
  })
}

// ## Other words with their accents left off

test "a slip is wrong if it's another word or form without its accents" with scenarios {
  with_tool(() => {
    write_file("forms", accented_forms)
    write_file(
      "deck",
      """
        id,prompt,answer
        live,I live and eat without a phone,vivo y como sin teléfono
        lived,I lived,viví
        there,I lived there,viví allí
        """,
    )
    expect run_command("mark --forms forms deck live vivi y comio sin telwfono") == failed("""
      wrong: vivo y como sin teléfono
        vivi for vivo (a word from the card "lived")
        comio for como (wrong form)
        telwfono for teléfono (a neighboring key)

      """)
    expect mark_with_forms(["fatiguée"], "fatigue", accented_forms)
      == failed("wrong: fatiguée\n  fatigue for fatiguée (wrong form)\n")
    expect mark_with_forms(["perro"], "perri", spanish_forms)
      == failed("wrong: perro\n  perri for perro (wrong form)\n")
  })
}

test "the word that only lacks accents is shown, whatever the card's order" with scenarios {
  with_tool(() => {
    write_file("deck", "id,prompt,answer\nkey,the key,la {each("clef/clé", "clé/clef")}\n")
    expect run_command("mark deck key la cle")
      == passed("typo: la clé\n  cle for clé (an accent)\n")

    write_file("deck", "id,prompt,answer\nhave,you have,(tú) tienes; (vos) tenés\n")
    expect run_command("mark deck have tenes")
      == passed("typo: tenés\n  tenes for tenés (an accent)\n")
  })
}

// ## Other words' brackets

test "a slip isn't failed for the brackets on a word that can't replace it" with scenarios {
  with_tool(() => {
    write_file("deck", "id,prompt,answer\nwheat,the wheat under a moon,[le] blé sous [une] lune\n")
    expect run_command("mark deck wheat le ble sous une kune") == passed("""
      typo: le blé sous une lune
        ble for blé (an accent)
        kune for lune (a neighboring key)

      """)
  })
}

// ## Blank rows and ignored columns

test "a row with too many cells is refused, by a line that counts the blank ones" with scenarios {
  with_tool(() => {
    write_file("deck", ",,\nid,prompt,answer\n \ndog,dog,perro\ncat,cat,gato,extra\n")
    expect run_command("mark deck dog perro")
      == refused("deck: a row has a different number of cells than the header, on line 5")
  })
}

// ## Limits that README.md gives

test "the starter list takes a noun for a verb, and only the last list is used" with scenarios {
  with_tool(() => {
    expect mark_with_forms(["café"], "cafe", spanish_forms)
      == failed("wrong: café\n  cafe for café (wrong form: verb)\n")
    write_file("empty", "set,form\n")
    expect run_command("mark --forms forms --forms empty deck 0 cafe").exit_code == 0
    expect run_command("mark --forms empty --forms forms deck 0 cafe").exit_code == 1
  })
}

test "an optional l' is written as a choice" with scenarios {
  with_tool(() => {
    expect mark_with_forms(["l'eau/eau"], each("l'eau", "eau")) == passed("correct\n")
  })
}
