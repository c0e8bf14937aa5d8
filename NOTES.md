# Notes

## Rules that must always hold
1. I'm marked correct exactly when the card allows my answer, whatever else is in the deck or the list of forms. So I'm still shown any accents that I missed.
2. If I get a protected ending wrong, it's never let off as a typo, whether or not I type the stem's accents.
3. If I type a different word from my deck, even where an apostrophe joins it to another, or one form of a set for another, it's never let off as a typo. Nor does it pass because I left its accents off, unless that's also the meant word with accents left off.
4. If my thumb only slipped, I'm not failed. So brackets on one word never fail a slip in a word that it can't replace.
5. Leaving accents off a word counts as one slip, however many they are and however short it is.
6. A word is listed as wrongly learned exactly when the old marks say that I've learned it and the new ones don't.
7. My deck and my saved attempts are never changed.

## Other rules
### Letters and accents
- Apostrophes, hyphens, digits and accents don't count as letters, toward a word's four or around a slash. So "n'ai" is wrong for `j'ai`, and "10m" for `10km`.
- A stress mark, as in соба́ка, is an accent like any other, and so is the dot that İ keeps. A letter with two accents may lose either or both.
- A letter with no key of its own is on the key of its plain letter, and typing that leaves an accent off. ß, æ, ø, œ, ł, đ, ı, ё and ъ are on those of s, a, o, o, l, d, i, е and ь. So ǿ may be typed as ø, ó or o, while ó for ø changes an accent. A stress or tone mark on ü leaves it on ü's key.
- One missed key is one slip, even on an accented letter, so "telwfono" is a typo for `teléfono`.

### Protected endings
- An ending that's protected in one place on a card is protected wherever that word is on the card.
- A slip that could be on either side of the bracket counts as in the ending, even if the stem has lost accents. So "comio" and "commo" are wrong for `com[o]`, and "fatigue" for `fatigué[e]`. So is a stress mark that's added right at the bracket.
- Another word's ending counts only against a word that's a single edit into it, with no accents put back. So "prefere" is a typo for `préfère/préfér[é]`. As a limit, "fatigue" is one for `fatigué[s]/fatiguée`, unless that's written `fatigué[s]/fatigué[e]`.
- Two words run together keep their own endings, and that of a word that could replace both. So "hablara" is wrong for `habl[ar] a` and for `hablar a; hablar[á]`, but a typo for `hablar/hablar[á] a`.

### Words from the deck
- The card's own words count, so "tú tenes" is wrong for `(tú) tienes; (vos) tenés`, and "cle" for `clef/clé` is shown `clé`. A prompt's words don't count.
- A part around an apostrophe counts only if the meant word doesn't have it too. Hyphens don't make parts.
- Accents are put back only on one whole word, and not on a part, on two words run together, or on a listed word that's no mix-up of the meant one. As limits, "l'age" is a typo for `l'ange` with `âge` in the deck, and "porque" is a missing space for `por que` with `porqué` in the deck.

### Forms
- A form is normalized like an answer, and is an ending if it then starts with a hyphen. So `–as` and `- as` are both the whole word `as`. The empty ending may be any of the hyphens that an answer may have.
- A set's name is kept as it's written, like a card's id, so `Verb` and `verb` are two sets. A set may have both `-a` and `a`, but no form twice.
- A mix-up is of two endings after a stem that has a letter, or of two whole words, alone or after an apostrophe. So `il` and `ils` don't make "outil" a mix-up of `outils`.
- A short word may have a slip only if all of it is listed, so listing `il` leaves `s'il` strict. Leaving out a listed word of one letter is still a mistake.

### What a mark shows
- If slips could be meant for several answers, one that nothing bars is enough. So "gat bonit" is a typo for `gato/gata bonita; gato bonit[o]`, and is shown against `gata bonita`.
- A wrong word that only lacks accents is lined up like one that's a single edit away. So with `cote` in the deck, "cote" for `bord/côté` is shown against `côté`.
- Between answers that are otherwise as close, the one with a mix-up is shown. A mix-up of several words in a choice goes by the first set, then the shortest stem, and then the card's order. If a set's endings and its whole words both fit the same stem, the whole words are named.
- A set is named only for an exact mix-up of the word that's shown. Any other word that the list bars is just a `wrong form`, and two that are run together are one wrong word and one that's left out.
- The reason `a word from the card "…"` names the first card that has the whole typed word, or else the first that has its first part that wasn't meant. It can be given for a word that was nowhere near a slip.
- An empty answer is wrong.

### Cards that are refused
- A card's words can't all be optional.
- A word of one or two letters can't follow a slash if the word before has at least twice as many. So `le/l'` is refused, and `l'/le` loads.
- A comma, `…` or two or more full stops can't be directly between letters, even with a bracket there, as in `ne...[pas]`. Other punctuation between letters, as in `z.B.` or `etc.,et`, loads as one word.

### Files
- Column names may have capitals, but a file with both `mark` and `Mark` is refused, as is one that lacks a column, even with no rows. Other columns, such as `result`, are ignored, and may share a name.
- A row whose cells are all blank is skipped wherever it is, though a message's line number counts it.
- Any other bad row, or a repeated card id, stops the command with the file and line, and no report is printed.

### Marking again
- The old normalizing and the old check stay exactly as they are. The check is given the card's first answer, with all of its optional words and the first of each choice, since the old program knew only one answer for each card.
- Attempts on one day go by their order in the file.
- An attempt at a card that isn't in the deck is listed as left out, and counts for nothing.
- Each mix-up that a reason names is counted, whatever the old mark. They happen in the order of their attempts, and from left to right in each.
- A row of the report with a cell of over 80 characters is shown in full, but needn't line up with the others.
