import ./fixtures { deck_of, listed }

// Judges a step on the first card of a deck with these answers.
fn judged(answers: [Text], step: Step, sets: Str = "") -> Finding {
  cards = deck_of(answers, listed(sets))
  judge(Question(cards, cards.cards["0"].answer, :qwerty), step, rivals: :unchecked)
}

test "a slip in the stem is let off" {
  expect judged(["habl[o]"], :paired("hablo", "hablo")) == :right
  expect judged(["habl[o]"], :paired("habko", "hablo")) == :slip(:near_key)
  expect judged(["habl[o]"], :paired("hbalo", "hablo")) == :slip(:swapped)
}

test "the same slips are let off in an ending only if it isn't protected" {
  step = Step.paired(each("hablp", "habló", "habl", "habol", "habloo", "hablio"), "hablo")
  expect judged(["hablo"], step) is :slip(_)
  expect judged(["habl[o]"], step) == :mistake(:wrong_ending)
}

test "a difference that could be on either side of the bracket counts as in the ending" {
  expect judged(["cré[ée]"], :paired("crée", "créée")) == :mistake(:wrong_ending)
  expect judged(["habl[o]"], :paired("habllo", "hablo")) == :mistake(:wrong_ending)
}

test "an ending that's protected once is protected all over the card" {
  expect judged(["habl[o]; yo hablo"], :paired("hablp", "hablo")) == :mistake(:wrong_ending)
}

test "a word that's all ending allows no slip" {
  expect judged(["[estoy]"], :paired("wstoy", "estoy")) == :mistake(:wrong_ending)
}

test "a word from the deck isn't a slip" {
  expect judged(["perro", "pero"], :paired("prro", "perro")) == :slip(:dropped_letter)
  expect judged(["perro", "pero"], :paired("pero", "perro")) == :mistake(:other_word("1"))
  expect judged(["si tu", "sino"], :joined("si", "tu")) == :missing_space
  expect judged(["si no", "sino"], :joined("si", "no")) == :mistake(:other_word("1"))
}

test "the card that's named is the first with the whole word, or else with its first new part" {
  others: List<Text> = ["l'ami", "ami", "ange"]
  expect judged(["amie; d'ange"] + others, :paired("ami", "amie")) == :mistake(:other_word("2"))
  expect judged(["l'angle; d'ange"] + others, :paired("l'ange", "l'angle"))
    == :mistake(:other_word("0"))
  expect judged(["perro", "sino"], :paired("x'sino'perro", "perro")) == :mistake(:other_word("1"))
  expect judged(["amie; d'ange"] + others, :paired("l'ange", "amie")) == :mistake(:other_word("1"))
}

test "a part that was meant is no objection, even in two words run together" {
  expect judged(["l'sinos", "sino"], :paired("l'snos", "l'sinos")) == :slip(:dropped_letter)
  expect judged(["de l'sino", "sino"], :joined("de", "l'sino")) == :missing_space
  expect judged(["si no'a", "sino"], :joined("si", "no'a")) == :mistake(:other_word("1"))
}

test "a mistake is named" {
  expect judged(["habl[o]"], :paired("hablamos", "hablo")) == :mistake(:wrong_ending)
  expect judged(["соба[ка]"], :paired("соба\u{301}ки", "собака")) == :mistake(:wrong_ending)
  expect judged(["habl[o]"], :paired("digo", "hablo")) == :mistake(:wrong_word)
  expect judged(["habl[o]", "sino"], :paired("sino", "hablo")) == :mistake(:other_word("1"))
  expect judged(["coche rojo"], :paired("rojo", "coche")) == :mistake(:wrong_word)
}

test "a mix-up outranks any other reason, and needn't be near a slip" {
  (answer, typed) = each(("per[a]", "per"), ("pera", "pero"), ("pera", "peramos"))
  expect judged([answer, "pero"], :paired(typed, "pera"), "verb: - -a -o -amos")
    is :mistake(:mix_up(_))
}

test "a listed word, or a mix-up of any word on the card, is never a slip" {
  expect judged(["estas"], :paired("esas", "estas"), "those: esas") == :mistake(:wrong_form)
  expect judged(["casas caso"], :paired("casa", "casas"), "gender: -o -a") == :mistake(:wrong_form)
  expect judged(["con migo"], :joined("con", "migo"), "with: conmigo") == :mistake(:wrong_form)
  expect judged(["dar le"], :joined("dar", "le"), "object: - -le") == :mistake(:wrong_form)
}

test "brackets and the deck's words keep their reasons, where the list bars a word too" {
  expect judged(["perr[o]"], :paired("perr", "perro"), "any: perr") == :mistake(:wrong_ending)
  expect judged(["perro", "pero"], :paired("pero", "perro"), "any: pero")
    == :mistake(:other_word("1"))
  expect judged(["perro"], :paired("gato", "perro"), "any: gato") == :mistake(:wrong_word)
}

test "other slips in a listed ending are let off, unless it has brackets" {
  expect judged(["hablo"], :paired("hablp", "hablo"), "verb: -o -a") == :slip(:near_key)
  expect judged(["habl[o]"], :paired("hablp", "hablo"), "verb: -o -a") == :mistake(:wrong_ending)
}

test "a listed word may have one slip however short it is" {
  expect judged(["la"], :paired(each("ls", "lá", "al", "l", "laa"), "la"), "the: la") is :slip(_)
  expect judged(["a"], :paired("s", "a"), "to: a") == :slip(:near_key)
  expect judged(["la"], :paired(each("lu", "ks"), "la"), "the: la") == :mistake(:wrong_word)
}

test "other short words stay strict, even if they end in a listed form" {
  expect judged(["la"], :paired("ls", "la"), "the: el -la -a") == :mistake(:wrong_word)
  expect judged(["s'il"], :paired("s'ik", "s'il"), "he: il") == :mistake(:wrong_word)
}

test "brackets and the deck's words still rule out a slip in a short listed word" {
  expect judged(["l[a]"], :paired("ls", "la"), "the: la") == :mistake(:wrong_ending)
  expect judged(["sin", "sino"], :paired("sino", "sin"), "without: sin")
    == :mistake(:other_word("1"))
  expect judged(["la", "al"], :paired("al", "la"), "the: la") == :mistake(:other_word("1"))
}

test "a listed word before an apostrophe or after a hyphen is protected only by brackets" {
  sets = "object: m' l' le les"
  expect judged(["l'aime"], :paired("m'aime", "l'aime"), sets) is :slip(_)
  expect judged(["[l'aime]"], :paired("m'aime", "l'aime"), sets) == :mistake(:wrong_ending)
  expect judged(["donne-les"], :paired("donne-le", "donne-les"), sets) is :slip(_)
  expect judged(["donne-[les]"], :paired("donne-le", "donne-les"), sets) == :mistake(:wrong_ending)
}

test "accents may be left off a stem, but not off its protected ending" {
  answer = each("téléphon[é]", "téléphoné; a téléphon[é]")
  expect judged([answer], :paired("telephoné", "téléphoné")) == :slip(:accent)
  expect judged([answer], :paired(each("téléphone", "telephone"), "téléphoné"))
    == :mistake(:wrong_ending)
  expect judged([each("[été]", "ét[é]")], :paired("ete", "été")) == :mistake(:wrong_ending)
}

test "an accent that's changed on a stem's last letter isn't in the ending" {
  expect judged(["fatigué[e]"], :paired("fatiguèe", "fatiguée")) == :slip(:accent)
  expect judged(["ilọ\u{301}[po]"], :paired("ilọ\u{300}po", "ilọ\u{301}po")) == :slip(:accent)
}

test "a word may lose its accents, though another with the same letters has a protected ending" {
  step = Step.paired(each("prefere", "préfere"), "préfère")
  expect judged(["je préfère mon préfér[é]"], step) == :slip(:accent)
}

test "accents left off mustn't give a deck's word or part, a listed word or a mix-up" {
  expect judged(["sí", "si"], :paired("si", "sí")) == :mistake(:other_word("1"))
  expect judged(["d'été", "l'ete"], :paired("d'ete", "d'été")) == :mistake(:other_word("1"))
  expect judged(["côté"], :paired("cote", "côté"), "any: cote") == :mistake(:wrong_form)
  expect judged(["créé"], :paired("cree", "créé"), "past: -éé -ee") is :mistake(:mix_up(_))
}

test "one form for another is wrong, even if the stem has lost its accents too" {
  expect judged(["enseñó"], :paired("enseno", "enseñó"), "verb: -o -ó") == :mistake(:wrong_form)
  expect judged(["enseñó"], :paired("ensenó", "enseñó"), "verb: -o -ó") == :slip(:accent)
  expect judged(["é'là"], :paired("e'la", "é'là"), "any: la là") == :mistake(:wrong_form)
}

test "accents may be left off a listed ending, if that gives no other form of its set" {
  sets = each("verb: -a -ó", "now: -o; then: -ó", "verb: -no -ó -", "or: o ó")
  expect judged(["enseñó"], :paired("enseno", "enseñó"), sets) == :slip(:accent)
}

test "the first card with a word whose accents a slip lacks is named, even if it's a form too" {
  answers: List<Text> = ["cotes", "côté", "côte", "côté"]
  sets = each("", "any: -es -é")
  expect judged(answers, :paired("cote", "cotes"), sets) == :mistake(:other_word("1"))
  expect judged(["como comió"], :paired("comio", "como")) == :mistake(:other_word("0"))
}

test "the meant word may lose its accents, though another word or form would look the same" {
  expect judged(["côte", "côté"], :paired("cote", "côte"), "past: -e -é") == :slip(:accent)
}

test "a word that's wrong anyway keeps its reason, though it's another without its accents" {
  expect judged(["com[o]", "comió"], :paired("comio", "como")) == :mistake(:wrong_ending)
  expect judged(["bebo", "comió"], :paired("comio", "bebo")) == :mistake(:wrong_word)
  expect judged(["como", "comió"], :paired("comio", "como"), "any: comio") == :mistake(:wrong_form)
}

test "accents aren't put back on a part, an unrelated listed word or two words run together" {
  expect judged(["l'ange", "âge"], :paired("l'age", "l'ange")) == :slip(:dropped_letter)
  expect judged(["estas"], :paired("esas", "estas"), "those: ésas") == :slip(:dropped_letter)
  expect judged(["por que", "porqué"], :joined("por", "que")) == :missing_space
}
