#!/usr/bin/env python3
"""Tests the study program's own module, with no Stet in between."""

import itertools
import pathlib
import sys
import unittest

sys.dont_write_bytecode = True
sys.path.insert(0, str(pathlib.Path(__file__).resolve().parent.parent / "study"))

from answer_check import accepts, normalize, within_one_edit


def distance(first, second):
    if not first or not second:
        return len(first) + len(second)
    return min(
        distance(first[1:], second) + 1,
        distance(first, second[1:]) + 1,
        distance(first[1:], second[1:]) + (first[0] != second[0]),
    )


class AnswerCheck(unittest.TestCase):
    def test_case_spacing_and_punctuation_are_dropped(self):
        self.assertEqual(normalize("  ¿Cómo \u00a0ESTÁS? - "), "cómo estás")
        self.assertEqual(normalize("per\u200bro"), "perro")

    def test_spelling_is_kept(self):
        self.assertEqual(normalize("hablo\u0301"), "habló")
        self.assertEqual(normalize("L’eau, peut-être"), "l'eau peut-être")
        self.assertEqual(normalize("Maße"), "maße")

    def test_one_edit_matches_its_definition(self):
        words = ["".join(word) for size in range(5) for word in itertools.product("ab", repeat=size)]
        for first, second in itertools.product(words, repeat=2):
            self.assertEqual(within_one_edit(first, second), distance(first, second) <= 1)

    def test_it_passes_a_wrong_ending_and_fails_a_swap(self):
        self.assertTrue(accepts("Habla", "hablo"))
        self.assertFalse(accepts("hbalo", "hablo"))


unittest.main()
