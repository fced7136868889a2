#!/usr/bin/env python3
"""Pauses the built watcher, overflows the kernel's queue of events, and then changes the files.

The kernel reports none of those changes. The watcher has to find them all, and nothing else.
"""
import os
import signal
import subprocess
import sys
import time

from helpers import PROGRAM, expect_list_matches_check, read_lines, save


def wait_for(path, text):
    deadline = time.monotonic() + 30
    while not any(text in line for line in read_lines(path)):
        assert time.monotonic() < deadline, f"expected {text!r} in {read_lines(path)}"
        time.sleep(0.05)


def news():
    """Each line's first two words, and the file that it blames."""
    return [(*line.split()[:2], line.split(", ")[-2]) for line in read_lines("out")[2:]]


queue_size = int(read_lines("/proc/sys/fs/inotify/max_queued_events")[0])
if queue_size > 2_000_000:
    with open(os.environ["SKIP_FILE"], "w", encoding="utf-8") as skip:
        skip.write("the kernel's queue of events is too long to fill")
    sys.exit(0)

os.mkdir("car")
save("car", "sans.font", ["line-height 10", "space..~ 10"])
save("car", "cluster.layout", ["box top 50x10 sans", "show oil"])
save("car", "de.messages", ["oil = Oelstand"])
save("car", "en.messages", ["oil = Oil low"])
save("car", "notes-0.txt", [])
save("car", "notes-1.txt", [])

with open("out", "wb") as out, open("err", "wb") as err:
    watcher = subprocess.Popen([PROGRAM, "watch", "car"], stdout=out, stderr=err)
try:
    wait_for("err", "watching: 2 problems")
    watcher.send_signal(signal.SIGSTOP)
    os.waitpid(watcher.pid, os.WUNTRACED)

    # The kernel merges an event with an equal one just before it, so the two files take turns.
    for count in range(queue_size + 100):
        os.utime(f"car/notes-{count % 2}.txt")

    save("car", "en.messages", ["oil = Oil"])
    save("car", "fr.messages", ["oil = Niveau"])
    os.rename("car/de.messages", "de.messages")
    watcher.send_signal(signal.SIGCONT)

    wait_for("err", "save 2,")
    wait_for("err", "de.messages: it's missing")
    assert sorted(news()) == [("broken", "fr", "fr.messages"), ("fixed", "en", "en.messages")]

    os.rename("de.messages", "car/de.messages")
    wait_for("err", "de.messages: it can be used again")
    save("car", "sans.font", ["line-height 10", "space..~ 8"])
    wait_for("err", "save 3,")
    assert news()[2:] == [("fixed", "fr", "sans.font")]

    assert len(expect_list_matches_check("car")) == 1
finally:
    watcher.kill()
    watcher.wait()
