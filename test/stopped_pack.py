#!/usr/bin/env python3
"""Stops slow packs of the built program, $PROGRAM, in the current folder.

Each has to stop soon, whichever work it's in, and leave the folder as it was.
"""
import glob
import os
import random
import signal
import subprocess
import time

WIDTH, HEIGHT = 2000, 2000
MB = 1 << 20
rng = random.Random(1)


def save(name, values):
    with open(name, "wb") as file:
        file.write(b"P5 %d %d 255\n" % (WIDTH, HEIGHT) + values)
    return name


def stop(maps, sent, written=0, delay=0, out="site.pack"):
    """Sends a signal `delay` seconds after the unfinished file has `written` bytes."""
    with open("site.pack", "w") as file:
        file.write("older")
    before = sorted(os.listdir())
    packing = subprocess.Popen(
        [os.environ["PROGRAM"], "pack", "--crowd", "crowd", "--threshold", "0", "-o", out, *maps],
        stderr=subprocess.PIPE,
        text=True,
        preexec_fn=lambda: signal.signal(sent, signal.SIG_DFL),
    )
    while not (names := glob.glob(".*saving~")) or os.path.getsize(names[0]) < written:
        assert packing.poll() is None
        time.sleep(0.001)

    with open(names[0], "rb") as unfinished:
        time.sleep(delay)
        packing.send_signal(sent)
        start, size = time.monotonic(), os.fstat(unfinished.fileno()).st_size
        _, errors = packing.communicate()
        seconds, more = time.monotonic() - start, os.fstat(unfinished.fileno()).st_size - size

    print(f"{sent.name} at {size // MB} MB: {seconds:.3f} s, and {more // MB} MB more")
    assert (packing.returncode, errors) == (-sent, f"masts: {out}: it was stopped\n"), errors
    assert sorted(os.listdir()) == before
    with open("site.pack") as file:
        assert file.read() == "older"

    # Each pack is over 250 MB, or takes several seconds, so it can't have run to its end.
    assert seconds < 2 and more < 128 * MB


save("crowd", b"\1" * (WIDTH * HEIGHT))
strongest = save("strongest", b"\xff" * (WIDTH * HEIGHT))
noisy = [save(f"noisy{number}", rng.randbytes(WIDTH * HEIGHT)) for number in range(12)]
os.symlink("site.pack", "link.pack")

# Nearly every patch has its own ranking. If they all begin alike, one core has to sort them all.
for sent, delay in [(signal.SIGINT, 0), (signal.SIGTERM, 0.2), (signal.SIGHUP, 0.5)]:
    stop([strongest] * 240 + noisy, sent, delay=delay)

# These are stopped as they write many branches, one huge branch, and a pack that was made whole.
stop(noisy * 10, signal.SIGINT, written=1)
stop([strongest] + noisy * 10, signal.SIGTERM, written=MB)
stop(noisy * 10, signal.SIGHUP, written=MB, out="link.pack")
