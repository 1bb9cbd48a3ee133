#!/usr/bin/env python3
"""Leaves the built program, $PROGRAM, with Ctrl-Z, and plays on in another copy. The simulated
machine of src/main.tests doesn't stop a program for Ctrl-Z."""
import os
import pty
import re
import select


class Terminal:
    """Runs commands in a shell with job control. If this script dies, the terminal hangs up."""

    def __init__(self, commands):
        self.shell, self.keyboard = pty.fork()
        if self.shell == 0:
            os.execvp("sh", ["sh", "-mc", commands + "; echo ended with $?."])

    def wait_for(self, pattern):
        drawn = b""
        while not (found := re.search(pattern, drawn)):
            assert select.select([self.keyboard], [], [], 20)[0], f"it never showed {pattern}"
            drawn += os.read(self.keyboard, 65536)
        return found[0]

    def type(self, keys):
        os.write(self.keyboard, keys)

    def finish(self, keys):
        self.type(keys)
        ending = self.wait_for(rb"ended with \d+\.")
        os.waitpid(self.shell, 0)
        return ending


def resume(keys):
    """Types the keys, quits, and returns what the game began with."""
    game = Terminal('"$PROGRAM"')
    start = game.wait_for(rb"Turn \d+:|Press any key")
    assert game.finish(keys + b"q") == b"ended with 0."
    return start


# A shell that's closed sends its jobs SIGHUP, and wakes them.
forgotten = Terminal('"$PROGRAM" new --seed 1; echo at the prompt; read _; kill -HUP %1; fg')
forgotten.wait_for(b"Press any key")
forgotten.type(b" jl\x1a")
forgotten.wait_for(b"at the prompt")

assert resume(b"...") == b"Turn 2:", "the moves before Ctrl-Z weren't saved"
assert forgotten.finish(b"\n") == b"ended with 129."
assert resume(b"") == b"Turn 5:", "the forgotten game undid later play"
