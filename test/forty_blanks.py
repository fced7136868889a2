#!/usr/bin/env python3
"""Checks a message whose forty blanks have 10^40 choices of values. Just one needs 120 lines."""
import os
import time

from helpers import check, save_all

os.mkdir("many")
wider = " | ".join(f"ab cd ef g{letter}" for letter in "abcdefghi")
files = {
    "en.messages": [f"{{b{at}}} = {wider} | a bcde f" for at in range(40)]
    + ["m = " + "\\n".join(f"{{b{at}}}" for at in range(40))],
    "sans.font": ["line-height 1", "space..~ 1"],
    "dash.layout": ["box exact 5x120 sans", "show m", "box short 5x119 sans", "show m"],
}
save_all("many", files)

started = time.monotonic()
problems = check("many", timeout=30)
print(f"forty blanks: {time.monotonic() - started:.2f} s")
drawn = " / ".join(['"a" / "bcde" / "f"'] * 40)
assert problems == [f"en dash/short m: overflow, 4x120 px in 5x119: {drawn}"], problems
