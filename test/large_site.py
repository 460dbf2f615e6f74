#!/usr/bin/env python3
"""Runs each command of the built program, $PROGRAM, on a large made-up site in the current folder.

usage: large_site.py [SIDE MASTS]

It reads the picture back with Python's zlib, checks a sample of its patches against the maps, and
checks that the crowd under each of its colors is exactly the load that was printed.
"""
import filecmp
import math
import os
import random
import re
import shutil
import struct
import subprocess
import sys
import time
import zlib

SIDE, MASTS = map(int, sys.argv[1:]) if sys.argv[1:] else (2048, 48)
assert SIDE > 500 and MASTS < 254, "a pixel has to be one patch, and a color one mast"
THRESHOLD = 50
REACH = SIDE // 4
rng = random.Random(1)


def save(name, values):
    with open(name, "wb") as file:
        file.write(b"P5 %d %d 255\n" % (SIDE, SIDE) + values)


def signal_around_a_mast():
    """Fades with distance to the threshold, with broad shadows and some grain."""
    def level(x, y):
        fade = 40 * math.log10((math.hypot(x, y) + 1) / (0.8 * REACH))
        shadow = 3 * math.sin(x * 17 / REACH) * math.cos(y * 13 / REACH)
        return int(THRESHOLD - fade + shadow + rng.random() / 2)

    offsets = range(-REACH, REACH)
    return [bytes(level(x, y) for x in offsets) for y in offsets]


def place(pattern, mast_x, mast_y):
    signal = bytearray(SIDE * SIDE)
    left, right = max(mast_x - REACH, 0), min(mast_x + REACH, SIDE)
    for y in range(max(mast_y - REACH, 0), min(mast_y + REACH, SIDE)):
        row = pattern[y - mast_y + REACH]
        signal[y * SIDE + left : y * SIDE + right] = row[left - mast_x + REACH : right - mast_x + REACH]
    return signal


def run(*arguments):
    start = time.monotonic()
    output = subprocess.check_output([os.environ["PROGRAM"], *arguments], text=True)
    print(f"{arguments[0]}: {time.monotonic() - start:.3f} s")
    return output


def read_pixels(name):
    with open(name, "rb") as file:
        png = file.read()
    assert struct.unpack(">II", png[16:24]) == (SIDE, SIDE)
    at, stream = 8, b""
    while at < len(png):
        size, kind = struct.unpack_from(">I4s", png, at)
        end = at + 8 + size
        assert struct.unpack_from(">I", png, end)[0] == zlib.crc32(png[at + 4 : end])
        if kind == b"IDAT":
            stream += png[at + 8 : end]
        at = end + 4
    rows = bytearray(zlib.decompress(stream))
    assert len(rows) == SIDE * (SIDE + 1) and not any(rows[:: SIDE + 1])
    del rows[:: SIDE + 1]
    return bytes(rows)


def expected_color(levels, failed):
    usable = [mast for mast, level in enumerate(levels, 1) if level > THRESHOLD]
    working = [mast for mast in usable if mast not in failed]
    if not working:
        return 1 if usable else 0
    return 2 + min(working, key=lambda mast: (-levels[mast - 1], mast))


crowd = rng.randbytes(SIDE * SIDE).translate(bytes(byte % 4 for byte in range(256)))
save("crowd.pgm", crowd)
pattern = signal_around_a_mast()
names = [f"mast{mast:03}.pgm" for mast in range(1, MASTS + 1)]
sampled = {rng.randrange(SIDE * SIDE): [] for _ in range(10_000)}
for name in names:
    signal = place(pattern, rng.randrange(SIDE), rng.randrange(SIDE))
    save(name, signal)
    for patch, levels in sampled.items():
        levels.append(signal[patch])

run("pack", "--crowd", "crowd.pgm", "--threshold", str(THRESHOLD), "-o", "site.pack", *names)
assert os.path.getsize("site.pack") < SIDE * SIDE * MASTS / 20

masts = range(1, MASTS + 1)
for failed in [set(), set(rng.sample(masts, MASTS // 2)), set(masts)]:
    option = "--failed=" + ",".join(map(str, failed))
    report = run("loads", "site.pack", option)
    run("draw", "site.pack", option, "--png", "site.png")
    pixels = read_pixels("site.png")
    for patch, levels in sampled.items():
        assert pixels[patch] == expected_color(levels, failed), patch

    people = [0] * 256
    for stretch in re.finditer(rb"(?s)(.)\1*", pixels):
        people[pixels[stretch.start()]] += sum(crowd[stretch.start() : stretch.end()])
    assert [line.split() for line in report.splitlines()[1:]] == [
        *([str(m), "failed" if m in failed else str(people[2 + m]), names[m - 1]] for m in masts),
        ["no", "service", str(people[0] + people[1])],
        ["whole", "crowd", str(sum(crowd))],
    ]

    text = run("draw", "site.pack", option, "--columns", str(SIDE)).split("\n\n")[0]
    assert text.replace("\n", "").encode() == pixels.translate(b"##" + b"." * 254)

# A search lists each set once and in order, with the figures that loads gives.
capacity = f"--capacity={sum(crowd) // MASTS},1=0"
options = ["site.pack", "--down=3", "--failed=2", "--safe=3", capacity]
_, *rows = map(str.split, run("worst", *options, "--top=100000").splitlines())
order = [(-int(row[1]), -int(row[2]), *map(int, row[0].split(","))) for row in rows[1:]]
assert order == sorted(order)
assert len({key[2:] for key in order}) == len(order) == min(math.comb(MASTS - 2, 3), 100_000)
assert [line.split() for line in run("worst", *options).splitlines()[1:]] == rows[:11]
for down, *figures in rows[:11] + rng.sample(rows, 100):
    option = "--failed=2" + ("" if down == "none" else f",{down}")
    command = [os.environ["PROGRAM"], "loads", "site.pack", option, capacity]
    report = subprocess.check_output(command, text=True)
    _, *loads, unserved, whole = map(str.split, report.splitlines())
    overloaded = ",".join(load[0] for load in loads if load[3] != "0") or "-"
    assert figures == [str(int(unserved[2]) + int(whole[3])), unserved[2], whole[3], overloaded]

# A check passes the pack, and catches a flipped bit wherever it is.
assert run("check", "site.pack") == "the pack is sound\n"
shutil.copy("site.pack", "copy.pack")
with open("copy.pack", "r+b", buffering=0) as file:
    for at in rng.sample(range(8, os.path.getsize("copy.pack")), 200):
        byte = os.pread(file.fileno(), 1, at)
        os.pwrite(file.fileno(), bytes([byte[0] ^ 1 << rng.randrange(8)]), at)
        done = subprocess.run([os.environ["PROGRAM"], "check", "copy.pack"], capture_output=True)
        assert (done.returncode, done.stdout) == (2, b""), at
        assert done.stderr == b"masts: copy.pack: the pack is damaged\n", at
        os.pwrite(file.fileno(), byte, at)

# One map of two bytes a patch sends the site through the wide ranking, which has to agree.
wide = bytearray(2 * SIDE * SIDE)
wide[1::2] = signal
with open(names[-1], "wb") as file:
    file.write(b"P5 %d %d 65535\n" % (SIDE, SIDE) + wide)
run("pack", "--crowd", "crowd.pgm", "--threshold", str(THRESHOLD), "-o", "wide.pack", *names)
assert filecmp.cmp("site.pack", "wide.pack", shallow=False)
