#!/usr/bin/env python3
"""Runs the largest searches and scaled table through the built $PROGRAM, in the current folder.

Each site is a ring. Patch P has P people, and hears masts P, P + 1, P + 2 and so on, in that order.
"""
import os
import subprocess
import time

PROGRAM = os.environ["PROGRAM"]


def save(name, values):
    with open(name, "w") as file:
        file.write(f"P2 {len(values)} 1 65535\n{' '.join(map(str, values))}\n")


def pack_ring(size, heard, mast_count):
    """The masts after the ring's have no signal."""
    save("crowd", range(1, size + 1))
    save("0", [0] * size)
    for mast in range(size):
        save(str(mast + 1), [max(heard - (mast - patch) % size, 0) for patch in range(size)])

    names = [str(mast if mast <= size else 0) for mast in range(1, mast_count + 1)]
    options = ["--crowd", "crowd", "--threshold", "0", "-o", "ring.pack"]
    done = subprocess.run([PROGRAM, "pack", *options, *names], capture_output=True, text=True)
    line = f"masts: packed {mast_count} masts, and a crowd of {size * (size + 1) // 2} from crowd\n"
    assert (done.returncode, done.stderr) == (0, line), done


def search(*options):
    start = time.monotonic()
    table = subprocess.check_output([PROGRAM, "worst", "ring.pack", *options], text=True)
    print(f"{' '.join(options)}: {time.monotonic() - start:.3f} s")
    return [line.split() for line in table.splitlines()[1:]]


# Three masts in a row cut off the first one's patch, and leave the mast after them three patches.
pack_ring(494, 3, 494)
rows = search("--down=3", "--capacity=1000", "--top=100000")
assert len(rows) == 100_001 and rows[0] == ["none", "0", "0", "0", "-"]
assert rows[1] == ["491,492,493", "970", "491", "479", "494"]

pack_ring(300, 2, 6325)
rows = search("--down=2", "--capacity=500", "--top=100000")
assert len(rows) == 100_001 and rows[1] == ["298,299", "397", "298", "99", "300"]

pack_ring(300, 2, 6326)
refused = subprocess.run([PROGRAM, "worst", "ring.pack", "--down=2"], capture_output=True)
assert (refused.returncode, refused.stdout) == (2, b"")

pack_ring(10, 1, 65_535)
rows = search("--capacity=9", "--top=100000")
assert len(rows) == 65_536
assert rows[1:3] == [["10", "10", "10", "0", "-"], ["9", "10", "9", "1", "10"]]

# The most masts, at the largest attendance. Each figure is within a person, and they add up.
command = [PROGRAM, "loads", "ring.pack", "--failed=3", "--attendance=1000000000"]
table = subprocess.check_output(command, text=True)
_, *masts, unserved, whole = map(str.split, table.splitlines())
shown = [int(row[1]) for row in masts if row[1] != "failed"] + [int(unserved[2])]
loads = [1, 2, *range(4, 11), *[0] * 65_525, 3]
assert len(shown) == len(loads) and sum(shown) == int(whole[2]) == 10**9
assert all(abs(figure * 55 - load * 10**9) < 55 for figure, load in zip(shown, loads))
