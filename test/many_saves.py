#!/usr/bin/env python3
"""Saves many files at once, which may take the built watcher only a few times as long as `check`.

It compares processor time, so that a busy machine doesn't matter.
"""
import contextlib
import os
import resource
import signal
import subprocess
import tempfile

from helpers import PROGRAM, expect_list_matches_check, save_all


def project(languages, messages, layouts, shown):
    font = ["line-height 10", "space..~ 10"]
    files = {"sans.font": font}
    for number in range(languages):
        texts = [f"m{at} = Check oil level {at}" for at in range(messages)]
        files[f"l{number}.messages"] = [f"replace sans with f{number}"] + texts
        files[f"f{number}.font"] = font
    for number in range(layouts):
        names = " ".join(f"m{(number * shown + at) % messages}" for at in range(shown))
        files[f"s{number}.layout"] = ["box b 100x20 sans", f"show {names}"]
    return files


def seconds_used():
    """Counts the programs that have ended."""
    usage = resource.getrusage(resource.RUSAGE_CHILDREN)
    return usage.ru_utime + usage.ru_stime


def seconds_so_far(process):
    with open(f"/proc/{process.pid}/stat", encoding="utf-8") as file:
        user, system = file.read().rsplit(")", 1)[1].split()[11:13]
    return (int(user) + int(system)) / os.sysconf("SC_CLK_TCK")


@contextlib.contextmanager
def watching(folder):
    command = [PROGRAM, "watch", folder]
    watcher = subprocess.Popen(command, stdout=subprocess.DEVNULL, stderr=subprocess.PIPE, text=True)
    try:
        read_until(watcher, "watching")
        yield watcher
    finally:
        watcher.kill()
        watcher.wait()


def read_until(watcher, prefix):
    assert any(line.startswith(prefix) for line in watcher.stderr), prefix


def expect_quick(what, seconds, folder):
    started = seconds_used()
    expect_list_matches_check(folder)
    checking = seconds_used() - started
    print(f"{what}: {seconds:.2f} s, check {checking:.2f} s", flush=True)
    assert seconds < 8 * checking + 0.5


def time_saves(what, files, extension):
    folder = tempfile.mkdtemp(dir=".")
    save_all(folder, files)
    saves = {name: [tighter(line) for line in files[name]] for name in files if name.endswith(extension)}
    with watching(folder) as watcher:
        # The watcher is paused, so that the sweeps it makes meanwhile don't count.
        watcher.send_signal(signal.SIGSTOP)
        started = seconds_so_far(watcher)
        save_all(folder, saves)
        watcher.send_signal(signal.SIGCONT)
        read_until(watcher, f"save {len(saves)},")
        expect_quick(f"{what}, during a run", seconds_so_far(watcher) - started, folder)

    save_all(folder, {name: lines + ["# a note"] for name, lines in saves.items()})
    with watching(folder) as watcher:
        expect_quick(f"{what}, before a run", seconds_so_far(watcher), folder)


def tighter(line):
    return line.replace("100x20", "99x20").replace("Check", "Top up").replace("~ 10", "~ 11")


time_saves("1,000 layouts", project(languages=30, messages=2000, layouts=1000, shown=6), ".layout")
time_saves("20,000 layouts", project(languages=1, messages=100, layouts=20000, shown=1), ".layout")
time_saves("30 languages", project(languages=30, messages=2000, layouts=1000, shown=6), ".messages")
time_saves("300 languages", project(languages=300, messages=100, layouts=500, shown=1), ".messages")
time_saves("30 fonts", project(languages=30, messages=2000, layouts=1000, shown=6), ".font")
