"""Times a crew's planning run, on a made-up site of 4,000 by 3,000 patches and 120 masts.

At each of three thresholds it packs the site. It then asks for the loads with each mast down, and
with 200 random sets of 2 to 60 down, and draws ten such sets as text and ten as pictures.

usage: python3 bench/planning_run.py FOLDER PROGRAM...

The first run makes up the site in FOLDER, which takes 1.5 GB. Each program's answers are hashed, so
two builds agree if they print the same hash.
"""
import collections
import hashlib
import math
import multiprocessing
import os
import random
import sys
import time

WIDTH, HEIGHT, MASTS = 4000, 3000, 120
THRESHOLDS = [55, 58, 61]
SHADOW_CELL = 100
MAPS = [f"mast{mast:03}.pgm" for mast in range(1, MASTS + 1)]


def save(name, values):
    with open(name, "wb") as file:
        file.write(b"P5 %d %d 255\n" % (WIDTH, HEIGHT) + values)


def fading_rows():
    """Returns a row for each distance north or south of a mast, in half decibels above 20."""
    def level(x, y):
        return min(round(2 * (140 - 35 * math.log10(math.hypot(x, y) + 5))), 159)

    halves = (bytes(level(x, y) for x in range(WIDTH)) for y in range(HEIGHT))
    return [half[::-1] + half for half in halves]


def shadow_rows(rng):
    """Returns smooth noise of about 6 dB that wraps around, in half decibels above -24."""
    steps = [step / SHADOW_CELL for step in range(SHADOW_CELL)]
    weights = [step * step * (3 - 2 * step) for step in steps]

    def neighbors(items):
        return zip(items, items[1:] + items[:1])

    def line():
        knots = [min(max(rng.gauss(48, 15), 0), 96) for _ in range(WIDTH // SHADOW_CELL)]
        return [a + (b - a) * weight for a, b in neighbors(knots) for weight in weights]

    lines = [line() for _ in range(HEIGHT // SHADOW_CELL)]
    return [
        bytes(round(a + (b - a) * weight) for a, b in zip(above, below)) * 2
        for above, below in neighbors(lines)
        for weight in weights
    ]


def make_site():
    rng = random.Random(1)
    fading, shadow = fading_rows(), shadow_rows(rng)
    to_decibels = bytes(max(half // 2 - 4, 0) for half in range(256))
    for name in MAPS:
        x, y, shift_x, shift_y = (rng.randrange(side) for side in (WIDTH, HEIGHT) * 2)
        faded = b"".join(fading[abs(row - y)][WIDTH - x : 2 * WIDTH - x] for row in range(HEIGHT))
        shade = b"".join(shadow[row - shift_y][shift_x : shift_x + WIDTH] for row in range(HEIGHT))

        # No sum is over 255, so one long addition adds every pair of bytes.
        total = int.from_bytes(faded, "big") + int.from_bytes(shade, "big")
        save(name, total.to_bytes(WIDTH * HEIGHT, "big").translate(to_decibels))

    crowd = bytearray(rng.randbytes(WIDTH * HEIGHT).translate(bytes([1] * 13 + [0] * 243)))
    for _ in range(5):
        stage_x, stage_y = rng.randrange(200, WIDTH - 200), rng.randrange(200, HEIGHT - 200)
        for y in range(-200, 200):
            for x in range(-200, 200):
                people = 6 * math.exp(-(x * x + y * y) / 15_000) + rng.random()
                crowd[(stage_y + y) * WIDTH + stage_x + x] += int(people)
    save("crowd.pgm", crowd)


def time_planning(program):
    rng, answers, seconds = random.Random(2), hashlib.sha256(), collections.Counter()

    def run(kind, *arguments):
        """Returns the most memory that the command used, in MB."""
        reader, writer = os.pipe()
        start = time.perf_counter()
        to_pipe = [(os.POSIX_SPAWN_DUP2, writer, 1)]
        child = os.posix_spawn(program, [program, *arguments], {}, file_actions=to_pipe)
        _, status, usage = os.wait4(child, 0)
        seconds[kind] += time.perf_counter() - start
        assert status == 0, arguments
        os.close(writer)
        with open(reader, "rb") as printed:
            answers.update(printed.read())
        return usage.ru_maxrss // 1024

    def some_masts():
        return ",".join(map(str, rng.sample(range(1, MASTS + 1), rng.randint(2, 60))))

    peak = 0
    for threshold in THRESHOLDS:
        pack = f"site{threshold}.pack"
        if os.path.exists(pack):
            os.remove(pack)
        options = ["--crowd", "crowd.pgm", "--threshold", str(threshold), "-o", pack]
        peak = max(peak, run("pack", "pack", *options, *MAPS))
        for mast in range(1, MASTS + 1):
            run("one down", "loads", pack, "--failed", str(mast))
        for _ in range(200):
            run("many down", "loads", pack, "--failed", some_masts())
        for _ in range(10):
            run("text", "draw", pack, "--failed", some_masts())
            run("pictures", "draw", pack, "--failed", some_masts(), "--png", "holes.png")
            with open("holes.png", "rb") as picture:
                answers.update(picture.read())

    parts = ", ".join(f"{kind} {taken:.2f}" for kind, taken in seconds.items())
    print(f"{sum(seconds.values()):.2f} s ({parts}), {peak} MB, answers {answers.hexdigest()[:8]}")


if __name__ == "__main__":
    folder, *programs = map(os.path.abspath, sys.argv[1:])
    os.makedirs(folder, exist_ok=True)
    os.chdir(folder)
    if not os.path.exists("crowd.pgm"):
        # A child starts with its parent's peak of memory, so the site is made in another process.
        with multiprocessing.Pool(1) as pool:
            pool.apply(make_site)
        os.sync()

    for program in programs:
        time_planning(program)
