#!/usr/bin/env python3
"""Checks that no command changes the file that it reads or refuses, wherever its streams lead."""
import fcntl
import itertools
import os
import pathlib
import pty
import shutil
import subprocess
import tempfile
import time

PROGRAM = os.environ["PROGRAM"]
SKETCH = b"page 8 1\npaint Sky\nblack rect 0 0 8 1\n"

pathlib.Path("sketch").write_bytes(SKETCH)
subprocess.run([PROGRAM, "pack", "sketch", "page"], check=True)
PAGE = pathlib.Path("page").read_bytes()
COMMANDS = {"reduce": PAGE, "reduce --gather": PAGE, "reduce --keep Moon": PAGE, "render": PAGE, "pack": SKETCH}


def fresh_folder(contents):
    """Makes a folder with an input, two links to it, another page and a log."""
    folder = pathlib.Path(tempfile.mkdtemp(dir="."))
    for name, data in {"input": contents, "taken": PAGE, "log": b""}.items():
        (folder / name).write_bytes(data)
    (folder / "link").symlink_to("input")
    os.link(folder / "input", folder / "hard")
    return folder


def run(folder, line):
    """Runs a line of the shell, and returns its exit code and what came through the pipes."""
    done = subprocess.run(f'"$PROGRAM" {line}', shell=True, cwd=folder, capture_output=True)
    return done.returncode, done.stdout + done.stderr


def check_messages(command, contents, output, option, stdout):
    """Compares each place for standard error with a pipe, which gets every message."""
    line = f"{command} input {output} {option} {stdout}"
    folder = fresh_folder(contents)
    code, message = run(folder, line)
    assert code == 0 or message.startswith(b"manga-layers: "), (line, message)

    is_refused = output == "taken" and (not option or ("reduce" in command and "taken" in stdout))
    for stderr in ["input", "hard", "log"] + ["taken"] * is_refused:
        shutil.rmtree(folder)
        folder = fresh_folder(contents)
        assert run(folder, f"{line} 2>> {stderr}")[0] == code, (line, stderr)
        assert (folder / "input").read_bytes() == contents, (line, stderr)
        assert not is_refused or (folder / "taken").read_bytes() == PAGE or code == 0, (line, stderr)
        if stderr == "log":
            assert (folder / "log").read_bytes() == (message if code else b""), line
    shutil.rmtree(folder)


for (command, valid), is_valid, output, option, stdout in itertools.product(
    COMMANDS.items(),
    [True, False],
    ["new", "taken", "link", "missing/new", ".", "/dev/full"],
    ["", "--replace"],
    ["> /dev/null", ">> input", ">> taken"],
):
    check_messages(command, valid if is_valid else b"Hello", output, option, stdout)

# A stream that's named as the output still gets the message, unless it's refused and is a file.
folder = fresh_folder(PAGE)
for line, code, is_said in [
    ("render missing /dev/stderr 2> log", 2, True),
    ("render missing /dev/stdout > log 2>&1", 2, True),
    ("render missing log --replace 2> log", 2, True),
    ("reduce input /dev/stdout > log 2>&1", 2, False),
    ("reduce input 2> log", 2, True),
]:
    assert run(folder, line)[0] == code and bool((folder / "log").read_bytes()) == is_said, line

code, message = run(folder, "reduce input /dev/stdout 2>&1")
assert code == 2 and b"would be printed into this page" in message, message
assert run(folder, "render /dev/stdin taken < input 2>> input")[0] == 2
assert run(folder, "render input taken 2>&-")[0] == 2
assert (folder / "input").read_bytes() == PAGE

# An interrupted save's leftover is refused through a stream too. A second name for it is safe to read.
leftover = folder / ".out.mlp.8cf76d3d18444946.saving~"
leftover.write_bytes(PAGE)
for line in [f"/dev/stdin out.mlp < {leftover.name}", f"/dev/fd/3 out.mlp 3< {leftover.name}"]:
    code, message = run(folder, f"reduce {line}")
    assert code == 2 and b"rename" in message and leftover.read_bytes() == PAGE, (line, message)
assert run(folder, f"reduce {leftover.name} out.mlp 2>> {leftover.name}") == (2, b"")
os.link(leftover, folder / "rescued")
assert run(folder, "reduce rescued out.mlp")[0] == 0 and (folder / "rescued").read_bytes() == PAGE
(folder / "out.mlp").unlink()
assert subprocess.run([PROGRAM, "render", "/dev/stdin", "/dev/null"], input=PAGE).returncode == 0

# A save that has waited 10 seconds for another says so, but not in its input.
with open(leftover, "w") as other_save, open(folder / "input", "a") as stderr:
    fcntl.lockf(other_save, fcntl.LOCK_EX)
    waiting = subprocess.Popen([PROGRAM, "render", "input", "out.mlp"], cwd=folder, stderr=stderr)
    time.sleep(12)
assert waiting.wait(timeout=60) == 0 and (folder / "input").read_bytes() == PAGE

# Nor does one that's blocked by something that it can't remove.
(folder / "out.mlp").unlink()
leftover.mkdir()
assert run(folder, "render input out.mlp 2>> input")[0] == 3 and (folder / "input").read_bytes() == PAGE

# A terminal gets a message, even if it's the input.
keyboard, terminal = pty.openpty()
os.write(keyboard, b"Hello\n\x04\x04")
done = subprocess.run([PROGRAM, "pack", "/dev/stdin", "new"], stdin=terminal, stderr=terminal, timeout=60)
os.close(terminal)
shown = b""
while b"expected `page" not in shown:  # The read fails if there's no more.
    shown += os.read(keyboard, 4096)
assert done.returncode == 1
