#!/usr/bin/env python3
"""Times the built program's check of long texts against that of one in five-letter words."""
import json
import os
import pathlib
import resource
import subprocess

PROGRAM = os.environ["PROGRAM"]
LETTERS = 122_000

# This much is allowed for a busy machine. Long words once took ten times as long.
NOISE = 2


def cpu_used():
    usage = resource.getrusage(resource.RUSAGE_CHILDREN)
    return usage.ru_utime + usage.ru_stime


def check(language, text):
    """Returns the screens of a menu that has this text, and the processor time that they took."""
    label = {"am": "Terms", "en": "Terms"}
    item = {"type": "text", "id": "terms", "label": label, "text": {**label, language: text}}
    menu = {"default_language": "en", "title": label, "items": [item]}
    pathlib.Path("menu.json").write_text(json.dumps(menu))
    before = cpu_used()
    printed = subprocess.check_output([PROGRAM, "check", "--menu", "menu.json"])
    return printed.decode().split("\n\n"), cpu_used() - before


def text_of(letter, length):
    return " ".join([letter * length] * (LETTERS // (length + 1)))


def assert_as_quick_as_short_words(language, letter, text):
    for _ in range(3):
        _, short = check(language, text_of(letter, 5))
        _, taken = check(language, text)
        if taken <= NOISE * short:
            return
    raise AssertionError(f"{taken:.2f} s against {short:.2f} s, for {text[:200]!r}")


def test_sixty_letter_words():
    text = text_of("ሀ", 60)
    screens, _ = check("am", text)
    endings = ["\n9. ቀጣይ\n0. ተመለስ"] * 1999 + ["\n0. ተመለስ"]
    assert [screen for screen in screens if "ሀ" in screen] == ["ሀ" * 60 + end for end in endings]
    assert_as_quick_as_short_words("am", "ሀ", text)


def test_words_of_every_size():
    """From several words on a page, past those that just fill one, to a text that's one word."""
    for language, letter in [("am", "ሀ"), ("en", "x"), ("en", "€")]:
        for length in [12, 33, 65, 66, 83, 84, 166, 167, 1000, LETTERS - 1]:
            assert_as_quick_as_short_words(language, letter, text_of(letter, length))


test_words_of_every_size()
test_sixty_letter_words()
