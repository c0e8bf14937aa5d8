"""Answers the port in old_check.stet with the study program's own module."""

import answer_check


def normalize(text: str) -> str:
    return answer_check.normalize(text)


def accepts(typed: str, answer: str) -> bool:
    return answer_check.accepts(typed, answer)
