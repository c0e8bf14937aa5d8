# vocab
Marks typed vocabulary answers as **correct**, a **typo** or **wrong**. It replaces a study program's check that passed anything within one edit (study/answer_check.py), and still calls that Python module to normalize text and to work out past marks.

Build it with `stet build`, which needs Python 3.11 or later and a C compiler. That writes tmp/main, which needs the folder main.foreign beside it.

    $ tmp/main mark sample/deck.csv speak "Yo habko"
    typo: yo hablo
      habko for hablo (a neighboring key)
    $ tmp/main mark sample/deck.csv speak "yo hablp"
    wrong: yo hablo
      hablp for hablo (wrong ending)
    $ tmp/main remark sample/deck.csv sample/attempts.csv | tail -4
    Wrongly counted as learned: 2
      card   prompt   answer    you typed
      speak  I speak  yo hablo  yo habla
      dog    the dog  el perro  el pero

`mark` marks one answer. `remark` marks saved attempts again, and lists those that changed between pass and fail, and the cards that did. Under the totals, it says how many of their old marks were saved, and how many it worked out again with the old check. A card is learned if its last three attempts passed (`--streak N`), and a typo passes. `--keyboard` is qwerty, spanish, qwertz, azerty or russian. The exit code is 1 if `mark` finds the answer wrong, 2 for bad input and 3 if output was lost. A program that calls `mark` should put `--` before the answer, or else `-ito` is refused as an option, and `-h` prints the help and exits with 0.

## Files
All are UTF-8 CSV with a header. A row of only spaces and commas is skipped wherever it is, though a message's line number counts it. Attempts have the columns `date` (2026-11-02), `card` and `typed`, and may have `mark` (pass or fail). A deck has `id`, `prompt` and `answer`, where an answer can use these:

| Write | For |
|-|-|
| `(el) perro`, `(por favor) ven` | optional words, left out all together or not at all |
| `coche/auto`, `(el/un) coche` | a choice of single words |
| `buenos días; buen día` | a choice of whole answers |
| `habl[o]`, `[estoy]` | a protected ending |

A slash is always a choice of whole words. So a card is refused if a word of one or two letters follows a slash, and the word before the slash has at least twice as many, as in `bonito/a`, `Lehrer/in` or `km/h`. Write `bonito/bonita`, or put the shorter word first, as in `a/hacia`. That doesn't catch everything: `acteur/trice` and `1/2` are still choices. There's no literal slash, so `km/h` is written `kmh`. An optional `l'` is written `l'eau/eau`.

Case, extra spaces and punctuation are ignored, but accents, apostrophes and hyphens count. That's the old module's normalizing, where punctuation doesn't separate words. So a card is refused if it has a comma, `…` or two or more full stops directly between two letters: write `ne... pas` with its space. `z.B.` and `3,5` are each one word. NOTES.md has its other quirks.

## Typos
Each word of four letters or more may have one slip: a neighboring key, an accent that's added or changed, two letters swapped, a dropped letter, or an extra one that repeats or neighbors the key beside it. Two letters differ by an accent only if they're on the same key of your keyboard, so "manana" is a typo for `mañana` on qwerty, but wrong on the Spanish keyboard. One missed key is one slip, even on an accented letter, so "telwfono" is a typo for `teléfono`. Leaving out an apostrophe between two letters is a slip in a word of any length, as in "jai" for `j'ai`. One missing space is a slip too, if all else is right. Nothing is a slip if it touches a protected ending, or gives a word that's in any card's answer.

That goes for a word's parts too, which are the pieces that its apostrophes separate. Nothing is a slip if it has a part that wasn't in what you meant, and that's a part of any word in any card's answer. So with `l'ami` and `ange` in the deck, "ami" is wrong for `amie`, and "l'ange" for `l'angle`, but "l'agnle" is a typo. Hyphens don't make parts, and prompts don't count.

**Another word's ending** counts only if the card allows the answer that you meant with that word in the mistyped one's place. So "bonit" is wrong for `bonit[o]/bonita`, but "une kune" is a typo for `[une] lune`. The same goes for two words run together, which keep their own endings too.

**Accents left off count as one slip,** however many they are and however short the word is. So "telephone" is a typo for `téléphone`. It's never marked correct, and the word is shown once, with its accents.

    $ tmp/main mark sample/deck.csv morning "buen dia"
    typo: buen día
      dia for día (an accent)

- Each letter has to stay on its key, so "compania" is a typo for `compañía` on qwerty, but wrong on the Spanish keyboard. A stress mark counts, and so does typing ø or ß as its key's plain letter. A letter with two accents may lose either or both.
- That's the word's one slip, so a neighboring key or a wrong accent on another of its letters makes it wrong. So does a missing space anywhere in the answer.
- What bars any slip bars this one: a protected ending, a word from the deck, or another form (below). So "telephoné" is a typo for `téléphon[é]`, but "telephone" is wrong.
- A stem that has lost accents still needs exactly its protected ending. So "fatiguee" is a typo for `fatigué[e]`, but "fatigue" is a wrong ending.
- Any other slip in one word is wrong if it gives a whole word from the deck, or a mix-up of the meant word (below), with accents left off. So "comio" is wrong for `como` with `comió` in the deck, and "cle" for `clef/clé` is shown `clé`.

## Forms
Brackets protect one card. To protect the whole deck, list your language's forms once, and give either command `--forms FILE`. Only the last `--forms` is used. sample/spanish-forms.csv is a starter list for Spanish, with regular verbs, gender, plurals and articles, and a few short words that are easily taken for articles.

    $ tmp/main mark --forms sample/spanish-forms.csv sample/deck.csv dog "los perros"
    wrong: el perro
      los for el (wrong form: article)
      perros for perro (wrong form: plural)
    $ tmp/main mark --forms sample/spanish-forms.csv sample/deck.csv dog "ek perro"
    typo: el perro
      ek for el (a neighboring key)
    $ tmp/main remark --forms sample/spanish-forms.csv sample/deck.csv sample/attempts.csv | grep -A2 Forms
    Forms mixed up: 1
      set   wanted  typed  times  latest
      verb  -o      -a     2      roja for rojo

**The list knows no grammar.** If several sets fit, the one that starts first in the file is named, so "casa" for `casas` may be named by a verb's set, as "roja" for `rojo` is above. Put sets of whole words first, or "la" for `las` will be too. The starter list fails "cafe" for `café`, as it does "hable" for `hablé`.

The file has the columns `set` and `form`, and each row puts one form in a set. A form is an ending (`-as`), the empty ending (`-`) or a whole word (`la`). It's normalized like an answer, and may be in several sets, but only once in each. For French, the rows `gender,-` and `gender,-e` make "grand" wrong for `grande`.

A typed word is a *mix-up* of a card's word if they're the same stem followed by different forms of one set. Either both forms are endings, and the stem has a letter, or both are whole words, and the stem is empty or ends in an apostrophe. So with `il` and `ils` in a set, "qu'il" is a mix-up of `qu'ils`, but "outil" isn't one of `outils`.
- A mistyped word, or two run together, is never a slip if it's a mix-up of any word on the card, or is a listed whole word. The reason names the set if the word is lined up with one that it's a mix-up of.
- Nor is one form for another let off when the stem has lost its accents too, as in "enseno" for `enseñó`. That isn't a mix-up, so the reason names no set.
- Nor is a slip let off if it gives a mix-up with accents left off, unless that's just the meant word with its own left off. The reason is `wrong form`, with no set. That has a price: with the starter list, "perri" is wrong for `perro`, since `-í` and `-o` are in a set.
- A listed whole word may have its one slip however short it is.
- Other slips in a listed ending are still typos, like "hablp" for `hablo`, unless brackets or the deck's words rule them out.

**Only a word's end can be mixed up,** so a listed whole word isn't protected before an apostrophe or after a hyphen. "m'aime" is a typo for `l'aime` even with `m'` and `l'` in a set, and so is "donne-le" for `donne-les` with `le` and `les` in one. Brackets cover those: write `[l'aime]` and `donne-[les]`.

`remark` counts each mix-up that a reason names, whatever the attempt's old mark, and lists the most frequent first.

## What's proved
**Marking.** These hold for any deck, list of forms and answer, once they've been read and normalized.
- An answer is marked correct exactly when its card allows it.
- A typo never has a mistake in the protected ending of a word that it's lined up with, whether or not the stem's accents were typed. Nor is a mistyped word one edit into the ending of a word that the card allows in its place.
- A typo is never the answer to any card, and none of its mistyped words is a word from the deck. Nor does a mistyped word bring in a part of one, such as the `ami` of `l'ami`.
- None of a typo's mistyped words is a listed whole word, or a mix-up of any word on the card.
- A slip in one word is never let off if it's a deck's word, or the meant word's stem and another form, with accents left off, unless it's also the meant word with accents left off. So if such a slip only lacks the accents of one of the card's words, it's lined up with a word whose accents it lacks.
, they're found to be a mix-up exactly when they are one, by the first set that fits and then the shortest stem.
- Accents left off are one slip, however many they are and however short the word is.
- An answer passes if each word is right or has one slip that nothing bars. No other misspelling is let off, apart from one missing space in an answer that's otherwise exact.

A slip can be barred by the deck's words, the list of forms or a protected ending. Brackets on one word never bar a slip in a word that it can't replace.

These parts of marking are only tested:
- **Keys and accents:** which key a letter is on, which keys touch, what counts as an accent and which letter it's on, whether one letter is another with accents left off, and where a stem ends in a typed word that has lost some.
- **What you're shown:** which of the card's words yours is otherwise compared with, and the reason that's given, including the card that it names.
- That one missing space does get forgiven.
- That the `mark` command hands your answer to the proved code, and prints its verdict.

What's proved of typos relies on one rule that's checked on every call: that all of your words were lined up with an answer that the card allows. If they weren't, the program stops and gives no mark.

**Marking again.** These hold for any deck and attempts, once they've been read.
- Every attempt counts once, by date and then by its place in the file, unless its card isn't in the deck.
- Its old mark is the saved one, or else the old check's reply for that answer and card. Its new mark is the one that its normalized words get, with the keyboard and the list of forms that you chose.
- A card is chosen as wrongly learned exactly when its last N attempts passed by the old marks and not by the new, and as learned after all in the opposite case. None is chosen twice.
- So no card is called wrongly learned unless you were passed for an answer to it that's now wrong.

The old check is given the card's first answer, with all of its optional words and the first of each choice. Writing that answer out is only tested, as is the old check itself. So is printing the chosen cards, and the rest of the report.

No proof says that the program never crashes. The limits in package.stet let it read the files that you name and write none, which is enforced as it runs.

## What's only tested
- **From a deck's text to the verdict,** which takes in the CSV, the notation and the Python module. Marks are compared with a plain model's on all five keyboards, with accents, Cyrillic, capitals and punctuation: every single edit of some 80 words, every slip and missing space among 20 words that share parts, and generated decks of up to four cards (src/languages.tests). One part is proved: a stem ends between characters, and right at the bracket unless normalizing changed it.
- **From a list's text to its mix-ups.** Every pair of 85 short words is compared with a plain model on generated lists (src/forms.tests), and the single edits and generated decks above are run with a list too. The counts and order of the forms mixed up are compared with a model (src/mix_ups.tests). The rows that are refused, and the starter list, have examples.
- **Accents left off.** Each pair of some 250 letters is compared with a plain model on every keyboard (src/accents.tests). So is each choice of accents left off 19 words, with the bracket at every letter, and with and without a list (src/languages.tests). That file also tries every short ending after every spelling of a stem, pairs of words and forms with their accents left off, and generated cards whose words can replace one another.
- **Which cards are refused:** each pair of word lengths around a slash, and each kind of gap between letters (src/notation.tests).
- **The files' layout:** columns in any order and case, missing and repeated columns, blank rows and rows of the wrong size (src/files.tests).
- **The keyboards.** Every key's neighbors, and about a hundred accented letters, are compared with lists written by hand (src/keys.tests). So is every letter that's typed for another (src/slips.tests).
- **From the files to the printed lists of cards and counts of old marks,** against a plain model, on up to 200 attempts in any order (src/remarking.tests). The report's other sections, and the reasons that a mark gives, have examples.
- **Size.** 100,000 attempts at 20,000 cards take 3 to 10 seconds, depending on the machine, and 110 MB. A list of 500 forms adds less than a tenth to that time, as measured by hand.
