# Reviews

## 2027-01-08, at a9e2a7b
### Bugs, worst first
1. **A slip is failed as a wrong ending because another word of the answer is in brackets.**
   - Input: a deck with the one card `wheat,wheat,[le] blé`, no list of forms, and `mark deck.csv wheat "le ble"`.
   - Right: `typo`, with `ble for blé (an accent)`. The protected `le` is typed exactly, `blé` has no protected ending, and "ble" isn't in the deck, so rules 4 and 8 in NOTES.md apply. "le the" does pass for `[le] thé`.
   - Seen: `wrong`, with `ble for blé (wrong ending)`, and exit code 1. After three such attempts, `remark` lists the card as wrongly learned. The same goes for "las mas bonitas" for `[las] más bonitas`, "je suis ne" for `[je] suis né`, and the neighboring key in "une kune" for `[une] lune`.
   - NOTES.md's line on "a single edit into the protected ending of any word on the card" covers this to the letter. But its example is a choice, where either word could have been meant. Here the protected word is already in its place, and the reason names a fault that isn't there.
2. **A missed accent isn't shown if an earlier choice is also one slip away.**
   - Input: the card `key,key,clef/clé`, and `mark deck.csv key cle`.
   - Right: `typo: clé`, with `cle for clé (an accent)`, as it is for `clé/clef`. README.md says that such a word "is shown once, with its accents", and rule 9 that "I'm still shown the accents that I missed".
   - Seen: `typo: clef`, with `cle for clef (a dropped letter)`, in `remark` too. Likewise "tenes" for `(tú) tienes; (vos) tenés` is shown only `tienes`. The verdict is right.
3. **Some blank rows and ignored columns stop the command.** This is minor, since the message gives the line.
   - Input: the deck `id,prompt,answer` and `c,p,perro`, with a third line that's just a space, or `,` or `,,,`. Or that deck with `,,` above its header, or with two more columns that are both named `note`. Then `mark deck.csv c perro`.
   - Right: `correct`. NOTES.md says "Blank rows are skipped, even with commas in them" and "Other columns are ignored".
   - Seen: exit code 2, with `a row has a different number of cells than the header`, `id: there's no column with this name` and `two columns have the same name`, in turn. Files of attempts are refused in the same ways.

### For the owner to decide
README.md or NOTES.md gives the rule behind each of these. Each was seen, and could hurt a learner.
- **Should the starter list fail "cafe" for `café`?** With sample/spanish-forms.csv, "el cafe", "el te", "el bebe" and "que tal" are all `wrong form: verb`, since `-e` and `-é` are in a set. `remark` then calls `el café` wrongly learned. Yet "esta" for `está` passes. This bears on the first open question in NOTES.md.
- **Should the usual spellings without œ and ß pass?** "oeuf", "coeur" and "strasse" are wrong, while "ouf", "cour" and "strase" are typos.
- **Should a card be refused if its slash is likely to be misread?** `acteur/trice` marks "trice" correct and "actrice" wrong. `¿cómo estás?/¿qué tal?` marks "cómo qué tal" correct and "qué tal" wrong. Both load with no warning.
- **Should a form that starts with a dash be refused?** A list with `–as` and `–a`, as pasted from a grammar, loads with no warning and lets "habla" pass for `hablas`.
- **Should a column such as `result` be read, or refused?** With three saved passes of "pero" for `(el) perro` in it, the old marks are worked out as fails, and the card isn't listed as wrongly learned. Only `0 saved` hints at it.
- Raised before, and still so: "m'aime" passes for `l'aime` and "donne-le" for `donne-les` unless they have brackets. The old normalizing marks "35" correct for `3,5`, and fails "İyi", "l´eau" and "uno,dos,tres".

### What was tried
All of it was run on the built program, and nothing made it panic.
- The 23 given cases pass.
- 144,150 generated answers got the same verdicts as a separate model, on 150 decks and all five keyboards, with and without sets of forms. So did the lists of wrongly learned cards, from shuffled attempts. That model follows NOTES.md to the letter, and doesn't compare reasons.
- About 110 answers by hand: accents that meet brackets, forms, choices, deck words and missing spaces, in Spanish, French, German, Russian, Turkish and Vietnamese.
- Files that are cut short, doubled, empty, linked or piped, or in other encodings, and ones with stray quotes, control characters and odd dates.
- Size, with the starter list: 100,000 attempts at 20,000 cards, with every accent left off, took 15 s, and 10,000 sentences of 15 words took 12 s. A card of 300 words, a pasted answer of 50,000 words and a word with 20,000 accents each took under a second.

## 2027-01-08, a second review, at 28bd956
The three bugs above are still there. These are new.

### Bugs, worst first
1. **A protected ending that's left off is forgiven, if the stem ends in the same letter with an accent.**
   - Input: a deck with the one card `tired,tired,fatigué[e]`, and `mark deck.csv tired fatigue`. That's the masculine, as it's typed by a learner who leaves accents off.
   - Right: `wrong`, with `wrong ending`, as it is for "fatigué". SPEC.md says "A mistake in a protected ending is never forgiven as a typo". The e key was pressed once where the word needs it twice, and NOTES.md says that a slip "that could be on either side of an ending's bracket counts as in the ending".
   - Seen: `typo: fatiguée`, with `fatigue for fatiguée (a dropped letter)`, and exit code 0, on qwerty and azerty. After three such attempts, `remark` says `Wrongly counted as learned: none`, though it lists the card after three of "fatigué". It still passes with `fatigué` in the deck and README.md's `gender,-` and `gender,-e` in a list.
   - This is the usual agreement of French participles, as in "elle est arrive" for `elle est arrivé[e]` and "elles sont alles" for `elles sont allé[es]`. Of 40 such cards, 36 passed the masculine. The other four have a second accent. "fatiguee", which has its ending, is rightly a typo.
2. **An accent left off and a neighboring key count as one slip, if they're on the same letter.**
   - Input: the one card `ate,I ate,comí`, no list of forms, and `mark deck.csv ate como`.
   - Right: `wrong`. "comi" has used the word's one slip, and "como" has a neighboring key as well. TICKET.md says that "accents left off with a neighboring key, or with a wrong accent, in the same word are wrong", and README.md agrees. "cimi" is wrong, and so is "собвка" for `соба́ка` on the Russian keyboard, which has both faults on one letter.
   - Seen: `typo: comí`, with `como for comí (a neighboring key)`, and exit code 0. After three such attempts, `remark` doesn't list the card. Likewise "telwfono" for `teléfono` and "cafr" for `café`.
   - This one is less sure. A test in src/slips.tests expects it, and one missed key could be called one slip. But README.md and NOTES.md make no such exception.

### For the owner to decide
Each was seen, and could hurt a learner, though none breaks the letter of a rule.
- **Should another form pass once its own accent is left off?** With the starter list, "comio" is a typo for `como`, "hablare" for `hablar` and "vivi" for `vivo`, even with `comió`, `hablaré` and `viví` in the deck. That's how this learner types those words, so rules 3 and 7 don't help there. It let off 30 of the 7,144 pairs of forms of hablar, comer and vivir that were tried.
- **Should the starter list let "me gusta" pass for `le gusta`?** It's wrong without the list. With it, `le` may have a slip, so it's a neighboring key unless `me` is in the deck. So is "se" for `de`.
- **How should an optional `l'` or `s'` be written?** `(l')eau` is refused. `(l') école` loads, but then only "l' école" is correct with the article: "l'école" is a typo for a missing space, and "l'ecole" is wrong, as a word from its own card.
- **Should a wrong article be shown the right one?** With no list, "la perro" for `(el) perro` gets `wrong: perro` and `la (doesn't belong here)`, and `el` is never shown.
- **Should a second `--forms` be refused?** Only the last list is used, with no warning, so the first one's mix-ups can pass as typos.
- **Should hyphens make parts after all?** "soixante-six" is a typo for `soixante-dix`, with `six` in the deck.

### What was tried
All of it was run on the built program, and nothing made it panic.
- About 130 answers by hand: faults at an accented letter or a bracket, elisions, hyphens, numbers, words out of order, and cards with unusual spaces or full-width punctuation.
- 300 generated histories gave the same report, word for word, as one rebuilt from `mark`'s replies. That covers every section, the order and counts of mix-ups, saved and worked-out marks, and streaks of 1 to 3.
- 200 pairs of files with line breaks, escapes, wide letters and long cells in every text column. 141 gave a report, with no escape left in it, and the rest were refused for a bad card.
- Running it through a link, with an empty or misleading Python environment, without main.foreign, with closed streams, with answers that look like options, and 30 times at once.
- `remark` gave the same report after it was suspended for 70 s while its attempts were overwritten. A typed word of 1 MB took 1 s, and one of 30 MB took 31 s.
