#!/usr/bin/env python3
"""Runs the built program, $PROGRAM, with each part of a UFO in turn replaced by a link.

It's a script because package.stet's limits refuse some of these, and a fake disk has no limits.
"""
import itertools
import os
import plistlib
import subprocess
import tempfile

BOLD = "fonts/Bold.ufo"
FOLDER, UFOS = ["fonts"], ["fonts/Light.ufo", BOLD]
PLISTS = {
    "metainfo.plist": {"formatVersion": 3},
    "fontinfo.plist": {},
    "groups.plist": {},
    "kerning.plist": {},
    "glyphs/contents.plist": {"a": "a.glif"},
}

# With no terminal, this is as far as a family that loads can get.
LOADED = "can't use the terminal"


def write_ufo(folder):
    os.makedirs(f"{folder}/glyphs")
    for name, value in PLISTS.items():
        with open(f"{folder}/{name}", "wb") as file:
            plistlib.dump(value, file)
    with open(f"{folder}/glyphs/a.glif", "w") as file:
        file.write("<glyph/>")


def replace_by_link(part, moved, kind):
    os.rename(part, moved)
    target = moved if kind == "absolute" else os.path.relpath(moved, os.path.dirname(part))
    if kind == "chained":
        os.symlink(target, f"{os.path.dirname(part)}/next")
        target = "next"
    os.symlink(target, part)


def expect(part, moved_to, kind, sources, message, ufos=UFOS):
    with tempfile.TemporaryDirectory(dir=os.getcwd()) as top:
        for ufo in ufos:
            write_ufo(f"{top}/{ufo}")
        replace_by_link(f"{top}/{part}", f"{top}/{moved_to}/shared", kind)
        run = subprocess.run(
            [os.environ["PROGRAM"], *sources], cwd=top, input="", capture_output=True, text=True
        )

    case = f"{part} -> {moved_to}, {kind}, {sources}: {run.stderr}"
    assert run.returncode == 1, case
    assert run.stderr.splitlines()[-1].startswith(f"kerning: {message}"), case


def refusal(part):
    return f"{part}: a link isn't followed out of its folder, so put a copy in its place"


for kind, sources in itertools.product(["relative", "absolute", "chained"], [FOLDER, UFOS]):
    for name in [*PLISTS, "glyphs", "glyphs/a.glif"]:
        part = f"{BOLD}/{name}"
        expect(part, os.path.dirname(part), kind, sources, LOADED)
        for outside in ["fonts/Light.ufo", "fonts", "."]:
            expect(part, outside, kind, sources, refusal(part))

    expect(BOLD, "fonts", kind, sources, LOADED)
    expect(BOLD, ".", kind, sources, LOADED if BOLD in sources else refusal(BOLD))

    # A link out is skipped if it isn't called .ufo, but a metainfo.plist that's one hides no weight.
    if sources == FOLDER:
        bare = "fonts/Bold"
        expect(bare, ".", kind, sources, LOADED, ufos=[bare, BOLD])
        expect(bare, ".", kind, sources, "fonts: has no metainfo.plist", ufos=[bare])
        part = f"{bare}/metainfo.plist"
        expect(part, ".", kind, sources, refusal(part), ufos=[bare, BOLD])
