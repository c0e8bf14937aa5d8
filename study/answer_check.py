"""The study program's answer check: tidy both texts, and allow one edit between them."""

import unicodedata

# Apostrophes and hyphens are part of a word's spelling, however a phone chooses to draw them.
JOINERS = "'-"
PLAIN_JOINERS = str.maketrans("\u2018\u2019\u02bc\u2010\u2011", "'''--")


def is_ignored(char):
    """Punctuation and invisible formatting make no difference to an answer."""
    category = unicodedata.category(char)
    return char not in JOINERS and (category.startswith("P") or category == "Cf")


def normalize(text):
    """Returns the words in lower case, with one space between them. Accents are kept."""
    kept = "".join(char for char in text.translate(PLAIN_JOINERS) if not is_ignored(char))
    words = unicodedata.normalize("NFC", kept.lower()).split()
    return " ".join(word for word in words if word.strip(JOINERS))


def within_one_edit(first, second):
    """Says whether adding, removing or replacing at most one character makes them the same."""
    shorter, longer = sorted((first, second), key=len)
    same = 0
    while same < len(shorter) and shorter[same] == longer[same]:
        same += 1
    skipped = 1 if len(shorter) == len(longer) else 0
    return shorter[same + skipped:] == longer[same + 1:]


def accepts(typed, answer):
    return within_one_edit(normalize(typed), normalize(answer))
