# Notes

## Rules that must always hold
1. If I type an answer that the card allows, I'm marked correct, whatever else is in the deck, and whatever the list of forms says.
2. If I get a protected ending wrong, it's never let off as a typo, whether or not I type the stem's accents.
3. If I type a different word from my deck, it's never let off as a slip, even where an apostrophe joins it to another.
4. If my thumb only slipped, I'm not failed.
5. A word is listed as wrongly learned exactly when the old marks say that I've learned it and the new ones don't.
6. My deck and my saved attempts are never changed.
7. If I type one form of a set for another, it's never let off as a typo.
8. Leaving accents off a word counts as one slip, however many they are and however short it is.
9. I'm marked correct only if the card allows my answer, so I'm still shown the accents that I missed.
10. Another form, or another word from my deck, doesn't pass because I left its accents off, unless that's also the meant word with accents left off.
11. Brackets on one word never fail a slip in a word that it can't replace.

## Other rules
- An old mark that isn't saved is worked out by the old check, against the card's first answer written in full, since the old program knew only one answer for each card. Marks in a column with another name, such as `result`, aren't read, so those are worked out again too.
- The old normalizing and the old check stay exactly as they are, though these quirks can give an unfair mark:
  - Punctuation is removed with no space in its place. "uno,dos,tres" is wrong for `uno, dos, tres`, and "35" is correct for `3,5`.
  - Some capitals don't lower to the card's letters. "İyi" is wrong for `iyi`, and "STRASSE" for `straße`.
  - Single quotes are apostrophes, and ´ isn't. "hola" is wrong for `‘hola’`, and "l´eau" for `l'eau`.
- Normalizing keeps accents, so "hablo" and "habló" are different, and that ending can be protected.
- A card is learned if its latest three attempts all passed, and `--streak` changes the three. A typo is a pass.
- A word from the deck is any word of any answer, so with "pero" in the deck, "el pero" is wrong for "el perro". That includes the card's own, so "tú tenes" is wrong for `(tú) tienes; (vos) tenés`.
- Accents aren't put back on a word's part, or on a listed word that's no mix-up of the meant one. So "l'age" is a typo for `l'ange` with `âge` in the deck. Nor are they put back on two words run together, so "porque" is a missing space for `por que` with `porqué` in the deck.
- A slip that could be on either side of an ending's bracket counts as in the ending, so "comio" and "commo" are both wrong for `com[o]`. So is a stress mark that's added right at the bracket.
- An ending that's protected in one place on a card is protected wherever that word is on the card.
- Another word's ending counts only against a word that's a single edit into it, so "prefere" is a typo for `préfère/préfér[é]`, and "fatigue" for `fatigué[s]/fatiguée`. Writing `fatigué[s]/fatigué[e]` fails it.
- For two words run together, that other word has to replace both. So "hablara" is wrong for `hablar a; hablar[á]`, but a typo for `hablar/hablar[á] a`.
- If slips could be meant for several answers, one that nothing bars is enough. So "gat bonit" is a typo for `gato/gata bonita; gato bonit[o]`, and is shown against `gata bonita`.
- The reason `a word from the card "…"` names the first card that has the whole typed word, or else the first that has its first part that wasn't meant. It can be given for a word that was nowhere near a slip, too.
- A prompt's words aren't words in the deck, so "problem" is a typo for `problema` even if that's the prompt.
- Digits, and letters that the chosen keyboard doesn't have, are never slips.
- A stress mark, as in соба́ка, is an accent like any other, and doesn't count toward a word's four letters. So is the dot that İ keeps in lower case.
- Apostrophes, hyphens and digits don't count toward the four either, so "n'ai" is wrong for `j'ai`, "10m" for `10km`, and "po" for `po'`.
- A letter with no key of its own is on the key of its plain letter. ß, æ, ø, œ, ł, đ, ı, ё and ъ are on those of s, a, o, o, l, d, i, е and ь. A stress or tone mark on ü leaves it on ü's key.
- Typing any of those as its key's plain letter leaves an accent off, so "ouf" is a typo for `œuf`, and ǿ may be typed as ø, ó or o. Typing ó for ø changes an accent.
- Letters with keys of their own are different letters, so "твои" is wrong for `твой`, and on qwertz "schon" for `schön` is a neighboring key.
- An extra space inside a word is a mistake, and so is a space for a hyphen.
- A one-letter word that's run on to a protected ending counts as a wrong ending, so "hablara" is wrong for `habl[ar] a`.
- An empty answer is wrong, and a card whose words are all optional is refused.
- Letters can't be optional: `amigo(s)` is refused, with advice to write `amigo/amigos`.
- The words around a slash have their letters counted as for a word's four, so `le/l'` is refused and `l'/le` loads.
- An ending's bracket doesn't keep letters apart, so `ne...[pas]` is refused like `ne...pas`. Other punctuation between letters, as in `oui!non` or `etc.,et`, loads as one word.
- A form is an ending if it starts with a hyphen once it's normalized. A dash is punctuation, and so is a hyphen by itself, so `–as` and `- as` are both the whole word `as`. The empty ending may be any of the hyphens that an answer may have.
- A set's name is kept as it's written, like a card's id, so `Verb` and `verb` are two sets. One set may have both `-a` and `a`.
- Only a card's whole word counts as listed when it's too short for a slip, so listing `il` leaves `s'il` strict. Leaving out a listed word of one letter is still a mistake.
- A word that's a mix-up of several words in a choice is lined up by the first set, then the shortest stem, and then the card's order. If a set's endings and its whole words both fit the same stem, the whole words are named.
- A wrong word that only lacks accents is lined up like one that's a single edit away. So with `cote` in the deck, "cote" for `bord/côté` is shown against `côté`.
- Between whole answers that are otherwise as close, the one with a mix-up is shown.
- Two words that are run together, and barred by the list, are explained as one wrong word and one that's left out.
- Mix-ups happen in the order of their attempts, and from left to right in each.
- Column names may have capitals, but a file with both `mark` and `Mark` is refused. Other columns are ignored, and may share a name.
- A row is blank if all of its cells are, so one with tabs or empty quotes is skipped too. A file that lacks a column is refused, even if it has no rows.
- Attempts go by date, and those on one day by their order in the file.
- An attempt at a card that isn't in the deck is listed as left out, and counts for nothing.
- Any other bad row, or a repeated card id, stops the command with the file and line, and no report is printed.
- A row of the report with a cell of over 80 characters is shown in full, but needn't line up with the others.
- Attempts are marked against today's deck and list of forms, so adding a card or a form can turn an old typo into a wrong answer.
