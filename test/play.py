#!/usr/bin/env python3
"""Wins all seven floors in the built program, $PROGRAM, on a pseudo-terminal. It types the moves
that `solve` prints, and quits and resumes halfway through each floor."""
import fcntl
import os
import pty
import re
import select
import struct
import subprocess
import termios
import time

PROGRAM = os.environ["PROGRAM"]
DIRECTIONS = str.maketrans("nesw", "kljh")


def keys_for(move):
    if move[0] in "cfd":
        return move[1] + move[0] + move[2].translate(DIRECTIONS)
    return move.translate(DIRECTIONS).replace("r", "s")


def sitting(arguments, keys):
    """Types the keys, quits, and returns the text that was drawn."""
    keyboard, terminal = pty.openpty()
    fcntl.ioctl(terminal, termios.TIOCSWINSZ, struct.pack("4H", 24, 80, 0, 0))
    program = subprocess.Popen([PROGRAM, *arguments], stdin=terminal, stdout=terminal)
    os.close(terminal)
    drawn = b""
    while b"quit" not in drawn:
        assert select.select([keyboard], [], [], 20)[0], "it drew nothing"
        drawn += os.read(keyboard, 65536)

    os.write(keyboard, keys.encode() + b"q")
    try:
        while chunk := os.read(keyboard, 65536):
            drawn += chunk
    except OSError:
        pass  # On Linux, this is how a read says that the program has closed the terminal.

    os.close(keyboard)
    assert program.wait() == 0
    return re.sub(r"\x1b\[[0-9;?]*[A-Za-z]", " ", drawn.decode())


sitting(["new", "--seed", "42"], "")
for line in subprocess.check_output([PROGRAM, "solve", "42"], text=True).splitlines():
    _, floor, *moves = line.split()
    half = len(moves) // 2
    assert f"{floor}/7" in sitting([], "".join(map(keys_for, moves[:half])))
    sitting([], "".join(map(keys_for, moves[half:])) + "zz\r")

assert "won!" in sitting([], "")

# Turns on the largest floor take well under a millisecond, so this only catches a collapse.
start = time.monotonic()
sitting(["new", "--seed", "42", "--floor", "7"], ("." * 49 + "R") * 20)
elapsed = time.monotonic() - start
print(f"1,000 turns on floor 7 took {elapsed:.2f} s")
assert elapsed < 20

# So does looking back, even with g searching the whole of a long attempt that went wrong early.
sitting(["new", "--script", "42 7 " + "." * 500], "")
attempt = subprocess.check_output([PROGRAM, "script"], text=True)
start = time.monotonic()
assert "Looking back" in sitting([], "b" + "gjh" * 100)
assert time.monotonic() - start < 20
assert subprocess.check_output([PROGRAM, "script"], text=True) == attempt

sitting([], "b" + "k" * 50 + "ll\r")
assert subprocess.check_output([PROGRAM, "script"], text=True) == "42 7 . .\n"

# The slowest pace makes the longest attempts. This one bricks up its way on turn 5.
sitting(["new", "--script", "42 7@1 s e s e xs < " + "." * 2000], "")
attempt = subprocess.check_output([PROGRAM, "script"], text=True)
start = time.monotonic()
assert "Looking back" in sitting([], "b" + "gjh" * 10)
elapsed = time.monotonic() - start
print(f"Ten searches of {len(attempt.split()) - 2} turns at pace 1 took {elapsed:.2f} s")
assert elapsed < 20
assert subprocess.check_output([PROGRAM, "script"], text=True) == attempt

sitting(["new", "--seed", "42", "--floor", "7", "--pace", "1"], "..R.")
assert subprocess.check_output([PROGRAM, "script"], text=True) == "42 7@1 .\n"
