"""Times a built program on the loads under Speed in README.md.

Usage: python3 bench/load.py PROGRAM [PART...]

The parts are solve, replay, attempts, typed (all the keys at once) and paced (each key after the
last one's frame). Each line ends with a checksum of what the program wrote, to compare builds by.
"""
import fcntl
import os
import pty
import random
import select
import struct
import subprocess
import sys
import tempfile
import termios
import threading
import time
import zlib

PROGRAM = os.path.abspath(sys.argv[1])
PARTS = sys.argv[2:] or ["solve", "replay", "attempts", "typed", "paced"]
OPPOSITE = dict(zip("nesw", "swne"))
DIRECTIONS = str.maketrans("nesw", "kljh")
MEASURED = ["/usr/bin/time", "-o", "usage", "-f", "%U s user, %S s system, %M KB", PROGRAM]


def read_script(line):
    seed, floor, *words = line.split()
    return seed, floor, [move for word in words for move in (word if word[0] == "." else [word])]


def any_move(rng):
    key, side, other = rng.choice("123"), rng.choice("nesw"), rng.choice("nesw")
    changes = [f"c{key}{side}", f"f{key}{side}", f"d{key}{side}", f"x{side}", f"r{side}{other}"]
    return rng.choice([side] * 8 + ["."] * 4 + ["<", "t", "p"] + changes)


def attempt(rng, solution):
    if rng.random() < 0.1:
        return [any_move(rng) for _ in range(rng.randint(1, 200))]
    moves = list(solution)
    for _ in range(rng.randint(1, 3)):
        at, slip = rng.randrange(1, len(moves)), rng.randrange(5)
        if slip == 0:
            moves[at:at] = "." * rng.randint(1, 40)
        elif slip == 1 and moves[at] in OPPOSITE:
            moves[at:at] = [moves[at], OPPOSITE[moves[at]]] * rng.randint(1, 8)
        elif slip == 2:
            del moves[-rng.randint(1, 3)]
        elif slip == 3:
            moves.insert(at, any_move(rng))
        else:
            moves.insert(at, "t")
    return moves[:200]


def write_attempts(games):
    rng = random.Random(1)
    with open("attempts", "w") as out:
        for seed, floor, solution in map(read_script, games[:700]):
            for _ in range(100):
                print(seed, floor, *attempt(rng, solution), file=out)


def turns(solution):
    """Returns the keys for each of 50,000 turns on floor 7, which stray from the solution."""
    rng, typed = random.Random(2), []
    while len(typed) < 50_000:
        for move in solution[: rng.randint(10, len(solution) - 15)]:
            if rng.random() < 0.05:
                typed.append("t")
            keys = move.translate(DIRECTIONS).replace("r", "s")
            typed.append("g" + keys if rng.random() < 0.1 else keys)
        typed[-1] += "R"
    return [keys.encode() for keys in typed]


def report(name, seconds, *files):
    checksum = zlib.crc32(b"".join(open(file, "rb").read() for file in files))
    usage = open("usage").read().splitlines()[-1]
    print(f"{name:9}{seconds:7.3f} s  ({usage})  {checksum:08x}", flush=True)


def time_command(name, *arguments):
    times = []
    while len(times) < 15 and sum(times) < 2:
        with open("out", "w") as out, open("errors", "w") as errors:
            start = time.monotonic()
            subprocess.run([*MEASURED, *arguments], stdout=out, stderr=errors)
            times.append(time.monotonic() - start)
    report(name, min(times), "out", "errors")


def time_typing(name, typed):
    keyboard, terminal = pty.openpty()
    fcntl.ioctl(terminal, termios.TIOCSWINSZ, struct.pack("4H", 24, 80, 0, 0))
    command = [*MEASURED, "--save", name, "new", "--seed", "42", "--floor", "7"]
    environment = dict(os.environ, TERM="xterm-256color")
    start = time.monotonic()
    program = subprocess.Popen(command, stdin=terminal, stdout=terminal, env=environment)
    os.close(terminal)

    def wait_for_frame(limit):
        drawn = b""
        while not drawn.endswith(b"\x1b[?2026l") and select.select([keyboard], [], [], limit)[0]:
            drawn += os.read(keyboard, 65536)

    def type_all(keys):
        while keys:
            keys = keys[os.write(keyboard, keys) :]

    wait_for_frame(20)
    if name == "paced":
        for keys in [b" "] + typed:
            os.write(keyboard, keys)
            wait_for_frame(0.005)  # A key that changes nothing has no frame.
        typed = []
    threading.Thread(target=type_all, args=[b" " + b"".join(typed) + b"q"]).start()
    try:
        while os.read(keyboard, 65536):
            pass
    except OSError:
        pass  # The program has closed the terminal.
    program.wait()
    report(name, time.monotonic() - start, name)


with tempfile.TemporaryDirectory() as folder:
    os.chdir(folder)
    with open("games", "w") as out:
        count = "10000" if "replay" in PARTS else "100"
        subprocess.run([PROGRAM, "solve", "0", "--count", count], stdout=out, check=True)
    games = open("games").read().splitlines()
    for part in PARTS:
        if part == "solve":
            time_command(part, "solve", "0", "--count", "10000")
        elif part == "replay":
            time_command(part, "replay", "games")
        elif part == "attempts":
            write_attempts(games)
            time_command(part, "replay", "attempts", "--explain")
        else:
            time_typing(part, turns(read_script(games[42 * 7 + 6])[2]))
