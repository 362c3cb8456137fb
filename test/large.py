#!/usr/bin/env python3
"""Runs the built program, $PROGRAM, on a large family, and checks the size of each list.

The files are written by Python's plistlib, and the sizes follow from how the family is made.
"""
import fcntl
import os
import plistlib
import pty
import select
import struct
import subprocess
import termios
import time

WEIGHTS, GROUPS, GROUP_SIZE = 9, 300, 10
LETTERS = [f"g{n:04}" for n in range(GROUPS * GROUP_SIZE)]
KERNED_GROUPS = range(0, GROUPS, 3)


def members(group):
    return LETTERS[group * GROUP_SIZE : (group + 1) * GROUP_SIZE]


def write_weight(weight):
    groups = {f"public.kern{side}.{n}": members(n) for side in (1, 2) for n in range(GROUPS)}

    # Pairs that end in group 0 flip.
    row = {f"public.kern2.{n}": -20 for n in KERNED_GROUPS} | {"public.kern2.0": weight - 4}
    kerning = {f"public.kern1.{n}": row for n in range(GROUPS)}

    # Each letter has a redundant exception and a needed one.
    kerning |= {letter: {"public.kern2.3": -20, members(6)[0]: 0} for letter in LETTERS}

    # The weights agree on the letter for a, and differ on that for b.
    drawn = {"a": LETTERS[0], "b": LETTERS[weight + 1]}

    folder = f"family/W{weight}.ufo"
    os.makedirs(f"{folder}/glyphs")
    for name, value in [
        ("metainfo", {"formatVersion": 3}),
        ("groups", groups),
        ("kerning", kerning),
        ("glyphs/contents", {name: f"{char}.glif" for char, name in drawn.items()}),
    ]:
        with open(f"{folder}/{name}.plist", "wb") as file:
            plistlib.dump(value, file)
    for char, name in drawn.items():
        with open(f"{folder}/glyphs/{char}.glif", "w") as file:
            file.write(f'<glyph name="{name}" format="2"><unicode hex="{ord(char):04X}"/></glyph>')


def expect(keys, text):
    """Types the keys, and then Ctrl-L, so that the whole screen is sent again."""
    start, screen = time.monotonic(), b""
    if keys:
        os.write(keyboard, keys.encode() + b"\x0c")
    while text.encode() not in screen:
        assert select.select([keyboard], [], [], 60)[0], f"no {text!r} in {screen!r}"
        screen += os.read(keyboard, 65536)
    print(f"{time.monotonic() - start:.3f} s  {text}")


for weight in range(WEIGHTS):
    write_weight(weight)

keyboard, terminal = pty.openpty()
fcntl.ioctl(terminal, termios.TIOCSWINSZ, struct.pack("4H", 24, 80, 0, 0))
program = subprocess.Popen([os.environ["PROGRAM"], "family"], stdin=terminal, stdout=terminal)
os.close(terminal)
try:
    expect("", "3,000,000 pairs")
    expect("3", "30,000 pairs")
    expect("5", "300 causes")
    expect("/@299 @0\r", "1 cause")
    expect("\r", "100 pairs")
    expect("\r", "Rules in W8")
    expect("5/" + "\x7f" * 7 + "\r", "300 causes")
    expect("4", "27,000 exceptions")
    expect("a", "3,000 exceptions")
    expect("/g299 g\r", "10 exceptions")
    expect("\r", "Rules in W0")
    expect("4", "9 of 9")
    expect("a", "90 exceptions")
    expect("1", "10,000 pairs")
    expect("\r", "@299 @0 governs 99 other pairs")
    expect("w" + "a" * 200, "199 pairs")
    expect("b", "Weights differ on the letter for")
finally:
    program.kill()
    program.wait()
