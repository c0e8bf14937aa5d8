#!/usr/bin/env python3
"""Runs the built program, $PROGRAM, on years of study, and on very long cards and answers."""

import itertools
import os
import subprocess
import sys

CARDS = int(sys.argv[1]) if len(sys.argv) > 1 else 20_000


def write(name, lines):
    with open(name, "w", encoding="utf-8") as file:
        file.writelines(f"{line}\n" for line in lines)


def run(*arguments, exit_code=0):
    done = subprocess.run([os.environ["PROGRAM"], *arguments], capture_output=True, encoding="utf-8")
    assert done.returncode == exit_code, (done.returncode, done.stderr)
    return done.stdout


# Every fourth card has a wrong ending in its last attempt, which the old check passed.
stems = ["".join(letters) for letters in itertools.islice(itertools.product("bcdfglmnprst", repeat=6), CARDS)]
write("deck.csv", ["id,prompt,answer", *(f"{n},,(yo) a{stem}[o] bien/mal" for n, stem in enumerate(stems))])
attempts = ["date,card,typed"]
for n, stem in enumerate(stems):
    last = "a" if n % 4 == 0 else "o"
    typed = [f"a{stem}o mal", "no sé", f"Yo a{stem}o bien", f"yo a{stem}o biem", f"yo a{stem}{last} bien"]
    attempts += [f"2026-01-0{day + 1},{n},{text}" for day, text in enumerate(typed)]
write("attempts.csv", attempts)

report = run("remark", "deck.csv", "attempts.csv")
assert f"Attempts marked again: {5 * CARDS}\n" in report
assert f"Wrongly counted as learned: {CARDS // 4}\n" in report

# A list of 500 forms, of which the attempts mix up the last two.
others = [f"set{n % 20},{'-' if n % 2 else ''}{stem}" for n, stem in enumerate(stems[:498])]
write("forms.csv", ["set,form", *others, "verb,-o", "verb,-a"])
report = run("remark", "--forms", "forms.csv", "deck.csv", "attempts.csv")
assert f"Forms mixed up: 1 set wanted typed times latest verb -o -a {CARDS // 4} " in " ".join(report.split())
assert f"Wrongly counted as learned: {CARDS // 4}\n" in report

# A card that allows 3 ** 200 answers, and a wall of text pasted in as an answer.
write("long.csv", ["id,prompt,answer", "long,," + " ".join(f"(e{stem}[o]/u{stem}[a])" for stem in stems[:200]) + " fin"])
recited = " ".join(f"e{stem}o" for stem in stems[:200]) + " fin"
assert run("mark", "long.csv", "long", recited) == "correct\n"
assert run("mark", "long.csv", "long", "w" + recited[1:]).startswith("typo")
mixed_up = recited.replace("o ", "a ")
assert run("mark", "--forms", "forms.csv", "long.csv", "long", mixed_up, exit_code=1).count("wrong form: verb") == 200
write("pasted.csv", ["date,card,typed", "2026-01-01,0," + "yobien " * 100_000])
assert "Attempts marked again: 1\n" in run("remark", "deck.csv", "pasted.csv")
assert "Forms mixed up: none\n" in run("remark", "--forms", "forms.csv", "deck.csv", "pasted.csv")

# A word with 100,000 accents, and a letter with 10,000.
write("accents.csv", ["id,prompt,answer", "word,," + "é" * 100_000, "letter,,x" + "\u0301\u0323" * 5_000])
assert run("mark", "accents.csv", "word", "e" * 100_000).count("(an accent)") == 1
assert run("mark", "accents.csv", "letter", "x" + "\u0301" * 5_000).count("(an accent)") == 1

# Slips that could be meant for 2 ** 200 answers, all or half of which have room for bonit[o].
cats = " gato/gata" * 199
write("rivals.csv", [
    "id,prompt,answer",
    f"all,,gato/gata bonita{cats}; gato/gata bonit[o]{cats}",
    f"half,,gato/gata bonita{cats}; gato bonit[o]{cats}",
])
assert run("mark", "rivals.csv", "all", "gat bonit" + " gat" * 199, exit_code=1).count("(wrong ending)") == 1
assert run("mark", "rivals.csv", "half", "gat bonit" + " gat" * 199).startswith("typo: gata bonita gato")
