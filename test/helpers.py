"""What the Python scripts share. This isn't a test, so it doesn't begin with #!."""
import os
import subprocess

PROGRAM = os.environ["PROGRAM"]


def save(folder, name, lines, by_rename=False):
    """Writes the lines and [end], in place or else to a hidden file that's then renamed."""
    path = f"{folder}/.new" if by_rename else f"{folder}/{name}"
    with open(path, "w", encoding="utf-8") as file:
        file.write("\n".join(lines + ["[end]\n"]))
    if by_rename:
        os.rename(path, f"{folder}/{name}")


def save_all(folder, files):
    for name, lines in files.items():
        save(folder, name, lines)


def read_lines(path):
    with open(path, encoding="utf-8") as file:
        return file.read().splitlines()


def check(folder, timeout=None):
    """Returns the problems that a complete recheck prints."""
    command = [PROGRAM, "check", folder]
    done = subprocess.run(command, capture_output=True, encoding="utf-8", timeout=timeout)
    return done.stdout.splitlines()


def expect_list_matches_check(folder):
    """Compares the watcher's list, without its heading and its saves, and returns the problems."""
    problems = check(folder)
    listed = read_lines(f"{folder}/fit-report/problems.txt")[1:]
    assert [line.rsplit(" [", 1)[0] for line in listed] == problems
    return problems
