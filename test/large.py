#!/usr/bin/env python3
"""Runs the built watcher on 30 languages, 2,000 messages and 3 layouts, and times each save.

After each, the watcher's list has to match a complete recheck.
"""
import os
import random
import subprocess
import time

import helpers
from helpers import PROGRAM, expect_list_matches_check

MESSAGES = 2000
rng = random.Random(1)


def save(name, lines):
    helpers.save("car", name, lines, by_rename=True)


def text():
    words = ["".join(rng.choices("abcdefghiklmnoprstuäö", k=rng.randint(2, 9))) for _ in range(6)]
    return " ".join(words) + rng.choice(["", "", " {speed} km/h", " {distance} km"])


def messages(numbers):
    return [f"m{number} = {text()}" for number in numbers]


def layout(width):
    return [f"box main {width}x72 sans"] + [f"show m{number}" for number in range(MESSAGES)]


def check_after(what, prefix):
    started = time.monotonic()
    line = watcher.stderr.readline()
    assert line.startswith(prefix), line
    seen = time.monotonic()
    assert expect_list_matches_check("car")
    print(f"{what}: {seen - started:.2f} s, recheck {time.monotonic() - seen:.2f} s: {line}", end="")
    return line


os.mkdir("car")
font = ["line-height 24", "space..~ 11", "i 5", "l 5", "m 17", "1 7", "ä 11", "U+4E00..U+9FFF 22"]
save("sans.font", font + ["ö 11"])
english = ["{speed} = 0..250", "{distance} = 0.0..99999.9"] + messages(range(MESSAGES))
save("en.messages", english)
for number in range(29):
    save(f"l{number}.messages", ["fallback en"] + messages(range(100, MESSAGES)))
for number in range(3):
    save(f"screen{number}.layout", layout(240 + 20 * number))

watcher = subprocess.Popen(
    [PROGRAM, "watch", "car"], stdout=subprocess.DEVNULL, stderr=subprocess.PIPE, encoding="utf-8"
)
try:
    assert "in 180,000 combinations" in check_after("start", "watching")

    english[2] += " and a great deal more than any of these boxes could ever hold"
    save("en.messages", english)
    assert "rechecked 90 " in check_after("one borrowed message", "save 1,")

    save("l0.messages", ["fallback en"] + messages(range(100, MESSAGES)))
    assert "rechecked 5,700 " in check_after("a whole translation", "save 2,")

    save("screen0.layout", layout(230))
    assert "rechecked 60,000 " in check_after("a box", "save 3,")

    save("sans.font", font)
    check_after("a common letter removed", "save 4,")

    # That letter now comes from the far end of a chain of ten fonts, which no box names.
    save("f9.font", ["line-height 24", "ö 11"])
    assert "rechecked 0 " in check_after("a font that's not in use", "save 5,")
    for number in range(9):
        save(f"f{number}.font", ["line-height 30", f"fallback f{number + 1}"])
        assert "rechecked 0 " in watcher.stderr.readline()
    save("sans.font", font + ["fallback f0"])
    check_after("a font's fallback", "save 15,")

    save("f9.font", ["line-height 25", "ö 11"])
    check_after("the farthest lender", "save 16,")

    save("narrow.font", ["line-height 24", "a..z 9", "fallback sans"])
    watcher.stderr.readline()
    save("screen1.layout", layout(260) + ["use narrow for l1 l2"])
    assert "rechecked 4,000 " in check_after("a use", "save 18,")

    save("en.messages", english + ["replace sans with narrow"])
    assert "rechecked 176,000 " in check_after("a replacement that all inherit", "save 19,")

    doors = " | ".join(f"{end} {side} door" for end in ["front", "rear"] for side in ["left", "right"])
    english[0] = f"{{speed}} = 0..250 | {doors}"
    save("en.messages", english + ["replace sans with narrow"])
    check_after("phrases in a blank that a quarter of the messages show", "save 20,")
finally:
    watcher.kill()
    watcher.wait()
