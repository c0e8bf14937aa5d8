# vocab
vocab is for a language learner who is tired of being failed for typos and passed for wrong endings. It marks a typed answer as **correct**, a **typo** or **wrong**, and says why. A typo passes.

It replaces a study program's old check, which passed anything within one edit of the answer. It can also mark your saved attempts again, to find the cards that were wrongly counted as learned.

## Marking an answer
Run `stet build`, which needs Python 3.11 or later and a C compiler. It writes the program to tmp/main, and the folder main.foreign has to stay beside it.

Your cards go in a deck. Like the other files, it's UTF-8 CSV with a header. sample/deck.csv begins like this:

    id,prompt,answer
    dog,the dog,(el) perro
    but,but,pero
    speak,I speak,(yo) habl[o]

Give `mark` the deck, a card's id and what you typed.

    $ tmp/main mark sample/deck.csv speak "Yo habko"
    typo: yo hablo
      habko for hablo (a neighboring key)
    $ tmp/main mark sample/deck.csv speak "yo habla"
    wrong: yo hablo
      habla for hablo (wrong ending)

The keyboard is qwerty unless you give either command `--keyboard` with spanish, qwertz, azerty or russian.

The exit code is 1 for a wrong answer, 2 for bad input and 3 if output was lost. A program that calls `mark` should put `--` before the answer, or else `-ito` is refused as an option, and `-h` prints the help and exits with 0.

## Marking saved attempts again
sample/attempts.csv begins like this:

    date,card,typed
    2026-11-02,speak,yo hablo
    2026-11-02,dog,el perro
    2026-11-02,library,bibliotcea

If you saved your old marks, put `pass` or `fail` in a column named `mark`. Otherwise the old check works them out again.

`remark` prints the totals, then the attempts that changed between pass and fail, and then the cards that did.

    $ tmp/main remark sample/deck.csv sample/attempts.csv | tail -8
    Learned after all: 1
      card     prompt   answer
      library  library  biblioteca

    Wrongly counted as learned: 2
      card   prompt   answer    you typed
      speak  I speak  yo hablo  yo habla
      dog    the dog  el perro  el pero

A card is learned if its last three attempts passed, and `--streak N` changes the three.

## Writing cards
A card's answer can use this notation:

| Write | For |
|-|-|
| `(el) perro`, `(por favor) ven` | optional words, left out all together or not at all |
| `coche/auto`, `(el/un) coche` | a choice of single words |
| `buenos días; buen día` | a choice of whole answers |
| `habl[o]`, `[estoy]` | a protected ending, which has to be typed exactly |

Case, extra spaces and punctuation are ignored, but accents, apostrophes and hyphens count. The study program's own module, study/answer_check.py, still does that tidying.

## Writing a list of forms
Brackets protect one card. To protect the whole deck, list your language's forms in sets, and give either command `--forms FILE`. A form is a whole word, an ending after a hyphen, or just `-` for no ending. It may be in several sets. These rows are from sample/spanish-forms.csv, a starter list for Spanish:

    set,form
    article,el
    article,los
    plural,-
    plural,-s

Typing one form of a set for another, after the same stem, is a *mix-up*. `remark` counts your mix-ups, and lists the most frequent first.

    $ tmp/main mark --forms sample/spanish-forms.csv sample/deck.csv dog "los perros"
    wrong: el perro
      los for el (wrong form: article)
      perros for perro (wrong form: plural)

## What counts as a typo
Each word may have one slip.
- A word of four letters or more, or a whole word from your list, may have a neighboring key, an added or changed accent, two letters swapped, a dropped letter, or an extra letter that repeats or neighbors the one beside it.
- Any word may have accents left off, as in "telephone" for `téléphone`. They count as one slip, however many they are.
- Any word may lose an apostrophe between two letters, as in "jai" for `j'ai`.

One missing space is a typo too, if everything else is exact.

A slip is still wrong in these cases:
- It touches a protected ending, even one on another word that the card allows in its place. So "bonit" is wrong for `bonit[o]/bonita`.
- It gives a word from any card's answer, as "pero" does for `perro`. The parts around an apostrophe count as words, so with `l'ami` in the deck, "ami" is wrong for `amie`.
- It gives a whole word from your list, or a mix-up of any word on the card.
- It gives a word from the deck, or a mix-up of the word that you meant, with accents left off. So "comio" is wrong for `como` with `comió` in the deck. If you only left off your own word's accents, this counts only where you typed another form in full, as in "enseno" for `enseñó`.

## Limits that you may meet
**Cards**
- A slash always chooses between whole words. `bonito/a` is refused, so write `bonito/bonita`. Put a very short word first, as in `a/hacia`, and write `km/h` as `kmh`. `acteur/trice` and `1/2` aren't refused, but are read as choices.
- Only whole words can be optional, so write `amigo/amigos` and `l'eau/eau`.
- Punctuation doesn't separate words, so `ne... pas` needs its space. "uno,dos,tres" is wrong for `uno, dos, tres`, and "35" is correct for `3,5`.

**Letters**
- Two letters differ by an accent only if they share a key. So "manana" is a typo for `mañana` on qwerty, but wrong on the Spanish keyboard.
- ß and œ count as s and o with an accent. So "strase" and "ouf" are typos for `straße` and `œuf`, while "strasse" and "oeuf" are wrong.
- Digits, letters that your keyboard doesn't have, a space inside a word and a space for a hyphen are never slips.
- "İyi" is wrong for `iyi`, since İ keeps its dot in lower case. Single quotes count as apostrophes and ´ doesn't, so "hola" is wrong for `‘hola’`, and "l´eau" for `l'eau`.

**Forms**
- The list knows no grammar. The starter list fails "cafe" for `café` as it does "hable" for `hablé`, and it fails "perri" for `perro`, since `-í` and `-o` are in a set.
- If several sets fit, the first in the file is named, so "casa" for `casas` may be called a verb's form. Put sets of whole words first.
- Only a word's end can be mixed up. "qu'il" for `qu'ils` is caught, but "m'aime" for `l'aime` and "donne-le" for `donne-les` are typos unless you write `[l'aime]` and `donne-[les]`.
- Without brackets, a slip in a listed form passes if it gives no other form or word from the deck. So the starter list lets "hablp" pass for `hablo`, and even "me" for `le`.
- Only the last `--forms` is used.

**Saved attempts**
- Attempts are marked against today's deck and list, so adding a card or a form can turn an old typo into a wrong answer.
- 100,000 attempts at 20,000 cards take 3 to 10 seconds and about 110 MB.

NOTES.md has the finer rules.

## What's proved, and what's only tested
These are proved for every deck, list and answer, once they've been read and tidied:
- You're marked correct exactly when the card allows your answer.
- You pass if each word is right, or has one slip that none of the cases above makes wrong. No other misspelling passes, apart from one missing space in an answer that's otherwise exact.
- A typo never has a mistake in the protected ending of the word that it's taken for, whether or not you typed the stem's accents.
- A typo is never the answer to another card. None of its mistyped words is a word from the deck, a whole word from your list or a mix-up of a word on the card.
- Each saved attempt counts once, in order of date, unless its card isn't in the deck. Its old mark is the saved one or else the old check's, and its new mark uses the keyboard and list that you chose.
- A card is picked as wrongly learned exactly when it's learned by the old marks and not by the new, and as learned after all in the opposite case.

The proofs about typos rely on one rule that's checked on every call: all of your words were lined up with an answer that the card allows. If they weren't, the program stops and gives no mark. It's also prevented, as it runs, from changing any of your files.

These are only tested:
- Your files and cards are read, tidied or refused as this page says.
- The program knows which keys touch, which letters differ by an accent, and where a stem ends once it has lost accents.
- One missing space does get forgiven.
- You're shown the closest answer and the right reasons, and the verdict and the report are printed as they were worked out.
- The old check gives the marks that it used to, against the card's first answer in full.

No proof says that the program never crashes.
