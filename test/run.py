#!/usr/bin/env python3
"""Types into the built program, $PROGRAM, on a pseudo-terminal, with a very large substation."""
import fcntl
import os
import pty
import select
import struct
import subprocess
import termios
import time

BAYS = 100


def bay_names(prefix):
    return " ".join(f"{prefix}{bay}" for bay in range(BAYS))


def write_model():
    lines = [
        "source West East",
        f"breaker {bay_names('W')} {bay_names('E')}",
        f"isolator {bay_names('A')} {bay_names('B')}",
        f"line {bay_names('L')}",
        f"ground {bay_names('G')}",
        f"customer {bay_names('Town')}",
        f"open {bay_names('E')} {bay_names('G')}",
        "rule keep all customers supplied",
        "rule isolate before grounding",
        "diagram",
        "[West]".ljust(100) + "[East]",
    ]
    for bay in range(BAYS):
        to_ground = f"+-[W{bay}]-[A{bay}]-[L{bay}]-"
        lines.append("|".ljust(100) + "|")
        lines.append(("|".ljust(len(to_ground)) + f"[G{bay}]").ljust(100) + "|")
        lines.append(f"{to_ground}+-[B{bay}]-[Town{bay}]-[E{bay}]".ljust(100, "-") + "+")
    write("large.model", lines)


def write(name, lines):
    with open(name, "w") as file:
        file.write("\n".join(lines) + "\n")


def press(keys, expected):
    started = time.monotonic()
    os.write(keyboard, keys.encode())
    screen = b""
    while expected.encode() not in screen:
        assert select.select([keyboard], [], [], 30)[0], (expected, screen.decode())
        screen += os.read(keyboard, 65536)
    print(f"{keys!r} took {time.monotonic() - started:.2f} s")


write_model()
steps = [
    f"{action}{bay}"
    for bay in range(BAYS)
    for action in ["close E", "open W", "open A", "open B", "close G"]
]
with_permits = [
    line
    for bay in range(BAYS)
    for line in steps[5 * bay : 5 * bay + 5] + [f"issue P{bay} on L{bay} G{bay}"]
]
all_found_out = [
    f"found closed {bay_names('E')} {bay_names('G')}",
    *(f"found open W{bay} A{bay} B{bay}" for bay in range(BAYS)),
    "return",
    *(
        f"{action}{bay}"
        for bay in range(BAYS)
        for action in ["open G", "close B", "close A", "close W", "open E"]
    ),
]
write("large.plan", [steps[1], steps[0]] + steps[2:])

keyboard, terminal = pty.openpty()
fcntl.ioctl(terminal, termios.TIOCSWINSZ, struct.pack("4H", 24, 80, 0, 0))
command = [os.environ["PROGRAM"], "large.model", "large.plan"]
program = subprocess.Popen(command, stdin=terminal, stdout=terminal)
os.close(terminal)
try:
    press("", "2 problems")
    press("s\x1b[Fc", "Stuck: E99")
    press("u", "2 problems")
    press("n", "Loses supply: Town0")
    press("]", "The plan passes")
    press("w", "Saved.")
    with open("large.plan") as saved:
        assert saved.read().splitlines() == steps

    write("large.plan", with_permits[:-2] + [with_permits[-1], with_permits[-2]])
    press("l", "3 problems")  # Both parts are refused, and then there's nothing to cancel.
    press("n", "REFUSED")
    press("]", "The plan passes")
    press("w", "Saved.")
    with open("large.plan") as saved:
        assert saved.read().splitlines() == with_permits

    write("large.plan", all_found_out[:-2] + [all_found_out[-1], all_found_out[-2]])
    press("l", "1 problem")
    press("\x1b[H", "Found off normal: G0, W0, A0, B0, E0, G1,")
    press("n", "Town99")
    press("]", "The plan passes")
    press("w", "Saved.")

    # An editor writes over that order, and the trainee puts it back.
    write("large.plan", steps)
    press("w", "Not saved")
    press("ll", "Load the file anyway?")
    press("d", "Loaded. Press u")
    press("l", "Nothing")  # Only the cells that differ from the last notice are sent.
    press("uq", "aren't saved")
    press("ww", "You undid a load.")
    os.write(keyboard, b"y")
    assert program.wait(30) == 0
finally:
    program.kill()

with open("large.plan") as saved:
    assert saved.read().splitlines() == all_found_out
