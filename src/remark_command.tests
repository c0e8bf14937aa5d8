// These tests run `vocab remark`, and read its report.
import server/scenarios
import ./commands { passed, vocab }
import ./fixtures { deck_file, forms_file, listed }

const spanish_deck = """
  id,prompt,answer
  dog,the dog,(el) perro
  but,but,pero
  speak,I speak Spanish,(yo) habl[o] español/castellano

  """

const spanish_attempts = """
  date,card,typed
  2026-11-02,dog,el perro
  2026-11-02,but,preo
  2026-11-03,dog,el pero
  2026-11-03,but,pero
  2026-11-04,dog,el pwrro
  2026-11-04,but,pero
  2026-11-04,speak,hablo castellano
  2026-11-05,speak,yo habla español
  2026-11-05,cat,gato

  """

// ## Which cards are learned

test "saved attempts are marked again, and compared" with scenarios {
  expect vocab("remark deck attempts", spanish_deck, spanish_attempts) == passed("""
    Attempts marked again: 8
                     correct  typo  wrong
      passed before        3     1      2
      failed before        1     1      0
    Old marks: 0 saved, 8 worked out again

    Left out, as the card isn't in the deck: 1
      date        card  typed
      2026-11-05  cat   gato

    Failed before, but pass now: 2
      date        card   typed             why
      2026-11-02  but    preo              preo for pero (two letters swapped)
      2026-11-04  speak  hablo castellano  the card allows it

    Passed before, but wrong: 2
      date        card   typed             why
      2026-11-03  dog    el pero           pero for perro (a word from the card "but")
      2026-11-05  speak  yo habla español  habla for hablo (wrong ending)

    Learned after all: 1
      card  prompt  answer
      but   but     pero

    Wrongly counted as learned: 1
      card  prompt   answer    you typed
      dog   the dog  el perro  el pero

    """)
}

test "the streak can be chosen" with scenarios {
  command = "remark deck attempts --streak"
  expect vocab("{command} 1", spanish_deck, spanish_attempts).stdout.ends_with("""
    Wrongly counted as learned: 1
      card   prompt           answer            you typed
      speak  I speak Spanish  yo hablo español  yo habla español

    """)
  expect vocab("{command} 4", spanish_deck, spanish_attempts).stdout.ends_with("learned: none\n")
  expect vocab("{command} 0", spanish_deck, spanish_attempts).exit_code == 2
}

test "a streak goes by the attempts' dates, whatever their order in the file" with scenarios {
  deck = "id,prompt,answer\nspeak,I speak,habl[o]\ndog,dog,perro\n"
  attempts = """
    date,card,typed
    2026-11-04,speak,hablo
    2026-11-03,speak,habla
    2026-11-02,speak,digo
    2026-11-02,cat,gato
    2026-11-02,dog,prero
    2026-11-03,dog,perro
    """
  expect vocab("remark --streak 2 deck attempts", deck, attempts) == passed("""
    Attempts marked again: 5
                     correct  typo  wrong
      passed before        2     0      1
      failed before        0     1      1
    Old marks: 0 saved, 5 worked out again

    Left out, as the card isn't in the deck: 1
      date        card  typed
      2026-11-02  cat   gato

    Failed before, but pass now: 1
      date        card  typed  why
      2026-11-02  dog   prero  prero for perro (two letters swapped)

    Passed before, but wrong: 1
      date        card   typed  why
      2026-11-03  speak  habla  habla for hablo (wrong ending)

    Learned after all: 1
      card  prompt  answer
      dog   dog     perro

    Wrongly counted as learned: 1
      card   prompt   answer  you typed
      speak  I speak  hablo   habla

    """)
}

test "the keyboard decides whether a card was wrongly learned" with scenarios {
  attempts = "date,card,typed\n{"2026-11-02,dog,el pzrro\n".repeat(3)}"
  on_qwerty = vocab("remark deck attempts", spanish_deck, attempts)
  expect on_qwerty.stdout.ends_with("el pzrro; el pzrro; el pzrro\n")
  on_azerty = vocab("remark deck attempts -k azerty", spanish_deck, attempts)
  expect on_azerty.stdout.ends_with("learned: none\n")
}

// ## Old marks

test "saved marks are read from a column named Mark" with scenarios {
  attempts = "date,card,typed,Mark\n{"2026-11-02,dog,gato,pass\n".repeat(3)}"
  report = vocab("remark deck attempts", spanish_deck, attempts).stdout
  expect report.ends_with("gato; gato; gato\n")
}

test "the report says where the old marks came from" with scenarios {
  deck = """
    id,prompt,answer
    mothers,the mothers,die Mütter
    nice,beautiful,schön
    eg,for example,z.B.
    either,either or,entweder... oder
    in,in the,im/ins
    """
  attempts = """
    date,card,typed,mark,result
    2026-11-02,mothers,die Mutter,,pass
    2026-11-02,nice,schon,fail,fail
    2026-11-03,eg,z.B.,,pass
    2026-11-03,either,entweder oder,,pass
    2026-11-04,in,im,,pass
    """
  expect vocab("remark --keyboard qwertz deck attempts", deck, attempts) == passed("""
    Attempts marked again: 5
                     correct  typo  wrong
      passed before        3     0      1
      failed before        0     1      0
    Old marks: 1 saved, 4 worked out again

    Failed before, but pass now: 1
      date        card  typed  why
      2026-11-02  nice  schon  schon for schön (a neighboring key)

    Passed before, but wrong: 1
      date        card     typed       why
      2026-11-02  mothers  die Mutter  mutter for mütter (wrong word or spelling)

    Learned after all: none

    Wrongly counted as learned: none

    """)
}

test "old marks are worked out as before, though accents left off now pass" with scenarios {
  deck = "id,prompt,answer\nsummer,the summer,l'été\nwheat,the wheat,le blé\n"
  attempts = """
    date,card,typed
    2026-11-02,summer,l'ete
    2026-11-02,wheat,le blè
    2026-11-03,summer,l'été
    2026-11-03,wheat,le ble
    2026-11-04,summer,l'ete
    2026-11-04,wheat,le ble
    2026-11-05,wheat,le blé
    """
  expect vocab("remark deck attempts", deck, attempts) == passed("""
    Attempts marked again: 7
                     correct  typo  wrong
      passed before        2     2      1
      failed before        0     2      0
    Old marks: 0 saved, 7 worked out again

    Failed before, but pass now: 2
      date        card    typed  why
      2026-11-02  summer  l'ete  l'ete for l'été (an accent)
      2026-11-04  summer  l'ete  l'ete for l'été (an accent)

    Passed before, but wrong: 1
      date        card   typed   why
      2026-11-02  wheat  le blè  blè for blé (wrong word or spelling)

    Learned after all: 1
      card    prompt      answer
      summer  the summer  l'été

    Wrongly counted as learned: none

    """)
}

// ## Forms that were mixed up

const sets = "verb: -o -as; plural: - -s; verb: -A -amos; article: el la los; pronoun: le lo"

test "the report counts the forms that were mixed up" with scenarios {
  forms = forms_file(listed(sets))
  deck = """
    id,prompt,answer
    speak,you speak,tú hablas
    dance,you dance,bailas
    dogs,the dogs,los perros
    sing,I sing,cant[o]
    """
  attempts = """
    date,card,typed
    2026-11-02,dogs,los perro
    2026-11-05,speak,tú habla
    2026-11-03,sing,cantamos
    2026-11-04,dance,baila
    2026-11-06,speak,tú hablas
    2026-11-06,sing,cantp
    2026-11-07,speak,tú hablad
    """
  expect vocab("remark --forms forms deck attempts", deck, attempts, forms) == passed("""
    Attempts marked again: 7
                     correct  typo  wrong
      passed before        1     1      4
      failed before        0     0      1
    Old marks: 0 saved, 7 worked out again

    Failed before, but pass now: none

    Passed before, but wrong: 4
      date        card   typed      why
      2026-11-02  dogs   los perro  perro for perros (wrong form: plural)
      2026-11-04  dance  baila      baila for bailas (wrong form: verb)
      2026-11-05  speak  tú habla   habla for hablas (wrong form: verb)
      2026-11-06  sing   cantp      cantp for canto (wrong ending)

    Forms mixed up: 3
      set     wanted  typed  times  latest
      verb    -as     -a     2      habla for hablas
      plural  -s      -      1      perro for perros
      verb    -o      -amos  1      cantamos for canto

    Learned after all: none

    Wrongly counted as learned: 1
      card   prompt     answer     you typed
      speak  you speak  tú hablas  tú habla

    """)
}

test "the report says so if no forms were mixed up" with scenarios {
  forms = forms_file(listed(sets))
  deck = """
    id,prompt,answer
    friend,the friend,el/la amigo/amiga
    bread,the bread,el pan
    """
  attempts = """
    date,card,typed
    2026-11-02,friend,la amiga
    2026-11-02,bread,ek pan
    2026-11-03,bread,el pam
    """
  expect vocab("remark --forms forms deck attempts", deck, attempts, forms) == passed("""
    Attempts marked again: 3
                     correct  typo  wrong
      passed before        0     1      1
      failed before        1     0      0
    Old marks: 0 saved, 3 worked out again

    Failed before, but pass now: 1
      date        card    typed     why
      2026-11-02  friend  la amiga  the card allows it

    Passed before, but wrong: 1
      date        card   typed   why
      2026-11-03  bread  el pam  pam for pan (wrong word or spelling)

    Forms mixed up: none

    Learned after all: none

    Wrongly counted as learned: none

    """)
}

test "an empty list adds its section to the report, and changes nothing else" with scenarios {
  plain = vocab("remark deck attempts", spanish_deck, spanish_attempts).stdout
  command = "remark --forms forms deck attempts"
  expect vocab(command, spanish_deck, spanish_attempts, forms: "set,form\n").stdout
    == plain.replace("Learned after all", "Forms mixed up: none\n\nLearned after all")
}

// ## Untidy files

test "blank rows and ignored columns don't stop a report" with scenarios {
  forms = ",\nset,form\nverb,-o\nverb,-ió\nverb,-í\ngender,-\ngender,-e\n , ,\n"
  deck = ",,\nid,prompt,answer,note,note\ntired,tired,fatiguée,a,b\n"
    + " \npretty,pretty,bonit[o]/bonita,,\n,\n"
  attempts = " \n" + """
    date,card,typed
    2026-11-02,tired,fatiguée
    ,,,
    2026-11-03,tired,fatiguee
    2026-11-04,tired,fatigue
    2026-11-05,pretty,bonit

    """
  expect vocab("remark --forms forms deck attempts", deck, attempts, forms) == passed("""
    Attempts marked again: 4
                     correct  typo  wrong
      passed before        1     1      2
      failed before        0     0      0
    Old marks: 0 saved, 4 worked out again

    Failed before, but pass now: none

    Passed before, but wrong: 2
      date        card    typed    why
      2026-11-04  tired   fatigue  fatigue for fatiguée (wrong form)
      2026-11-05  pretty  bonit    bonit for bonito (wrong ending)

    Forms mixed up: none

    Learned after all: none

    Wrongly counted as learned: 1
      card   prompt  answer    you typed
      tired  tired   fatiguée  fatigue

    """)
}

test "control characters in a file don't reach the terminal" with scenarios {
  attempts = "date,card,typed,mark\n2026-11-02,dog,\u{1b}cperro,pass\n"
  report = vocab("remark deck attempts", spanish_deck, attempts).stdout
  expect report.contains("cperro") and not report.contains("\u{1b}")
}

test "control characters in a set's name don't reach the terminal" with scenarios {
  name = "\"\u{1b}c\nthe\""
  forms = "set,form\n{name},el\n{name},la\n"
  deck = deck_file(["el"])
  feedback = vocab("mark --forms forms deck 0 la", deck, forms: forms).stdout
  expect feedback.lines().size == 2 and not feedback.contains("\u{1b}")

  attempts = "date,card,typed\n2026-11-02,0,la\n"
  report = vocab("remark --forms forms deck attempts", deck, attempts, forms).stdout
  expect report.contains("la for el") and not report.contains("\u{1b}")
}

test "one pasted answer doesn't widen every row of the report" with scenarios {
  row = "2026-11-02,dog,el pero"
  attempts = "date,card,typed\n{row}{".".repeat(5000)}\n{"{row}\n".repeat(20)}"
  lines = vocab("remark deck attempts", spanish_deck, attempts).stdout.lines()
  expect lines.count(line => line.size > 100) == 1
}
