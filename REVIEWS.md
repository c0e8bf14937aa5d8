# Reviews

## 2027-01-08, at a9e2a7b
### Bugs, worst first
1. **A slip is failed as a wrong ending because another word of the answer is in brackets.**
   - Input: a deck with the one card `wheat,wheat,[le] blé`, no list of forms, and `mark deck.csv wheat "le ble"`.
   - Right: `typo`, with `ble for blé (an accent)`. The protected `le` is typed exactly, `blé` has no protected ending, and "ble" isn't in the deck, so rules 4 and 8 in NOTES.md apply. "le the" does pass for `[le] thé`.
   - Seen: `wrong`, with `ble for blé (wrong ending)`, and exit code 1. After three such attempts, `remark` lists the card as wrongly learned. The same goes for "las mas bonitas" for `[las] más bonitas`, "je suis ne" for `[je] suis né`, and the neighboring key in "une kune" for `[une] lune`.
   - NOTES.md's line on "a single edit into the protected ending of any word on the card" covers this to the letter. But its example is a choice, where either word could have been meant. Here the protected word is already in its place, and the reason names a fault that isn't there.
2. **A missed accent isn't shown if an earlier choice is also one slip away.**
   - Input: the card `key,key,clef/clé`, and `mark deck.csv key cle`.
   - Right: `typo: clé`, with `cle for clé (an accent)`, as it is for `clé/clef`. README.md says that such a word "is shown once, with its accents", and rule 9 that "I'm still shown the accents that I missed".
   - Seen: `typo: clef`, with `cle for clef (a dropped letter)`, in `remark` too. Likewise "tenes" for `(tú) tienes; (vos) tenés` is shown only `tienes`. The verdict is right.
3. **Some blank rows and ignored columns stop the command.** This is minor, since the message gives the line.
   - Input: the deck `id,prompt,answer` and `c,p,perro`, with a third line that's just a space, or `,` or `,,,`. Or that deck with `,,` above its header, or with two more columns that are both named `note`. Then `mark deck.csv c perro`.
   - Right: `correct`. NOTES.md says "Blank rows are skipped, even with commas in them" and "Other columns are ignored".
   - Seen: exit code 2, with `a row has a different number of cells than the header`, `id: there's no column with this name` and `two columns have the same name`, in turn. Files of attempts are refused in the same ways.

### For the owner to decide
README.md or NOTES.md gives the rule behind each of these. Each was seen, and could hurt a learner.
- **Should the starter list fail "cafe" for `café`?** With sample/spanish-forms.csv, "el cafe", "el te", "el bebe" and "que tal" are all `wrong form: verb`, since `-e` and `-é` are in a set. `remark` then calls `el café` wrongly learned. Yet "esta" for `está` passes. This bears on the first open question in NOTES.md.
- **Should the usual spellings without œ and ß pass?** "oeuf", "coeur" and "strasse" are wrong, while "ouf", "cour" and "strase" are typos.
- **Should a card be refused if its slash is likely to be misread?** `acteur/trice` marks "trice" correct and "actrice" wrong. `¿cómo estás?/¿qué tal?` marks "cómo qué tal" correct and "qué tal" wrong. Both load with no warning.
- **Should a form that starts with a dash be refused?** A list with `–as` and `–a`, as pasted from a grammar, loads with no warning and lets "habla" pass for `hablas`.
- **Should a column such as `result` be read, or refused?** With three saved passes of "pero" for `(el) perro` in it, the old marks are worked out as fails, and the card isn't listed as wrongly learned. Only `0 saved` hints at it.
- Raised before, and still so: "m'aime" passes for `l'aime` and "donne-le" for `donne-les` unless they have brackets. The old normalizing marks "35" correct for `3,5`, and fails "İyi", "l´eau" and "uno,dos,tres".

### What was tried
All of it was run on the built program, and nothing made it panic.
- The 23 given cases pass.
- 144,150 generated answers got the same verdicts as a separate model, on 150 decks and all five keyboards, with and without sets of forms. So did the lists of wrongly learned cards, from shuffled attempts. That model follows NOTES.md to the letter, and doesn't compare reasons.
- About 110 answers by hand: accents that meet brackets, forms, choices, deck words and missing spaces, in Spanish, French, German, Russian, Turkish and Vietnamese.
- Files that are cut short, doubled, empty, linked or piped, or in other encodings, and ones with stray quotes, control characters and odd dates.
- Size, with the starter list: 100,000 attempts at 20,000 cards, with every accent left off, took 15 s, and 10,000 sentences of 15 words took 12 s. A card of 300 words, a pasted answer of 50,000 words and a word with 20,000 accents each took under a second.
