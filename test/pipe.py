#!/usr/bin/env python3
"""Gives the built program, $PROGRAM, its plan through a named pipe, and asks it to load again."""
import fcntl
import os
import pty
import select
import struct
import subprocess
import termios


def wait_for(expected):
    screen = b""
    while expected.encode() not in screen:
        assert select.select([keyboard], [], [], 30)[0], f"never showed {expected!r}"
        screen += os.read(keyboard, 65536)


with open("small.model", "w") as model:
    model.write("source S\nbreaker B\ncustomer C\ndiagram\n[S]-[B]-[C]\n")
os.mkfifo("piped.plan")

keyboard, terminal = pty.openpty()
fcntl.ioctl(terminal, termios.TIOCSWINSZ, struct.pack("4H", 24, 80, 0, 0))
command = [os.environ["PROGRAM"], "small.model", "piped.plan"]
program = subprocess.Popen(command, stdin=terminal, stdout=terminal)
os.close(terminal)
try:
    subprocess.run("echo open B > piped.plan", shell=True, check=True, timeout=30)
    wait_for("1. open B")
    os.write(keyboard, b"l")
    wait_for("Not loaded")
    os.write(keyboard, b"q")
    assert program.wait(30) == 0
finally:
    program.kill()
