# vocab
Marks typed vocabulary answers as **correct**, a **typo** or **wrong**. It replaces a study program's check that passed anything within one edit (study/answer_check.py), and still calls that Python module to normalize text and to work out past marks.

Build it with `stet build`, which needs Python 3.11 or later and a C compiler. That writes tmp/main, which needs the folder main.foreign beside it.

    $ tmp/main mark sample/deck.csv speak "Yo habko"
    typo: yo hablo
      habko for hablo (a neighboring key)
    $ tmp/main mark sample/deck.csv speak "yo hablp"
    wrong: yo hablo
      hablp for hablo (wrong ending)
    $ tmp/main remark sample/deck.csv sample/attempts.csv | tail -4
    Wrongly counted as learned: 2
      card   prompt   answer    you typed
      speak  I speak  yo hablo  yo habla
      dog    the dog  el perro  el pero

`mark` marks one answer. `remark` marks saved attempts again, and lists those that changed between pass and fail, and the cards that did. A card is learned if its last three attempts passed (`--streak N`), and a typo passes. `--keyboard` is qwerty, spanish, qwertz, azerty or russian. The exit code is 1 if `mark` finds the answer wrong, 2 for bad input and 3 if output was lost.

## Files
Both are UTF-8 CSV with a header. Attempts have the columns `date` (2026-11-02), `card` and `typed`, and may have `mark` (pass or fail). A deck has `id`, `prompt` and `answer`, where an answer can use these:

| Write | For |
|-|-|
| `(el) perro`, `(por favor) ven` | optional words, left out all together or not at all |
| `coche/auto`, `(el/un) coche` | a choice of single words |
| `buenos días; buen día` | a choice of whole answers |
| `habl[o]`, `[estoy]` | a protected ending |

Case, extra spaces and punctuation are ignored, but accents, apostrophes and hyphens count.

## Typos
Each word of four letters or more may have one slip: a neighboring key, a wrong or missing accent, two letters swapped, a dropped letter, or an extra one that repeats or neighbors the key beside it. One missing space is a slip too, if all else is right. Nothing is a slip if it touches a protected ending, or gives a word that's anywhere in the deck.

## What's proved
These hold for any deck and answer, once they've been read and normalized.
- An answer is marked correct exactly when its card allows it.
- A typo never has a mistake in a protected ending.
- A typo is never the answer to any card, and none of its mistyped words is in the deck.
- A card counts as learned, by the old marks or the new, exactly when the last N of its attempts passed by them.

The two about typos rely on the alignment leading from the typed words to an allowed answer, which is checked on every call. The limits in package.stet let the program read the files that you name, and write none.

**Only tested:** the Python module, reading the files and the notation, which edits count as slips, that every such slip is forgiven (against a plain model), putting attempts in order, and the report, including its choice of cards to list. 100,000 attempts at 20,000 cards take about 3 seconds and 110 MB.
