#!/usr/bin/env python3
"""Saves many files at once, which may take the built watcher only a few times as long as `check`.

It compares processor time, so that a busy machine doesn't matter.
"""
import os
import resource
import subprocess
import tempfile

PROGRAM = os.environ["PROGRAM"]


def project(languages, messages, layouts, shown):
    files = {"sans.font": ["line-height 10", "space..~ 10"]}
    for number in range(languages):
        files[f"l{number}.messages"] = [f"m{at} = Check oil level {at}" for at in range(messages)]
    for number in range(layouts):
        names = " ".join(f"m{(number * shown + at) % messages}" for at in range(shown))
        files[f"s{number}.layout"] = ["box b 100x20 sans", f"show {names}"]
    return files


def save(folder, files):
    for name, lines in files.items():
        with open(f"{folder}/{name}", "w", encoding="utf-8") as file:
            file.write("\n".join(lines + ["[end]\n"]))


def seconds_used():
    """Counts the programs that have ended."""
    usage = resource.getrusage(resource.RUSAGE_CHILDREN)
    return usage.ru_utime + usage.ru_stime


def read_until(watcher, prefix):
    assert any(line.startswith(prefix) for line in watcher.stderr), prefix


def start(folder):
    command = [PROGRAM, "watch", folder]
    return subprocess.Popen(command, stdout=subprocess.DEVNULL, stderr=subprocess.PIPE, text=True)


def catch_up(folder):
    watcher = start(folder)
    try:
        read_until(watcher, "watching")
    finally:
        watcher.kill()
        watcher.wait()


def compare(what, files, extension):
    folder = tempfile.mkdtemp(dir=".")
    save(folder, files)
    catch_up(folder)
    saves = {name: lines + ["# a note"] for name, lines in files.items() if name.endswith(extension)}
    save(folder, saves)

    started = seconds_used()
    catch_up(folder)
    caught_up = seconds_used()
    subprocess.run([PROGRAM, "check", folder], capture_output=True, check=True)
    watching, checking = caught_up - started, seconds_used() - caught_up
    print(f"{what}: {watching:.2f} s, check {checking:.2f} s", flush=True)
    assert watching < 8 * checking + 0.5


compare("1,000 layouts", project(languages=30, messages=2000, layouts=1000, shown=6), ".layout")
