"""Times a build of jump on a large leaderboard.

usage: python3 bench/leaderboard.py PROGRAM FOLDER [ANSWERS]

The inputs are made in FOLDER, and kept there for the next run. What the commands print goes to the
file ANSWERS, if there is one, so that two builds can be compared. A command's peak memory never
shows as less than this script's own.
"""
import os
import random
import shutil
import sys
import time

SCORES = range(1_000_000, 2_000_000)


def make_rows(path, count, seed, is_sorted=False):
    if os.path.exists(path):
        return

    # A child does the work, so that this process stays small.
    if os.fork() == 0:
        rng = random.Random(seed)
        scores = rng.choices(SCORES, k=count)
        with open(path, "w") as rows:
            for score in sorted(scores) if is_sorted else scores:
                rows.write(f"{score}\t{rng.randbytes(30).hex()[:rng.randint(20, 60)]}\n")
        os._exit(0)

    os.wait()


def run(program, arguments, source, answers):
    """Runs one command, and returns its peak memory in KB."""
    files = [(os.POSIX_SPAWN_DUP2, answers, 1)]
    if source:
        files.append((os.POSIX_SPAWN_OPEN, 0, source, os.O_RDONLY, 0))

    child = os.posix_spawn(program, [program, *map(str, arguments)], {}, file_actions=files)
    _, status, usage = os.wait4(child, 0)
    if os.waitstatus_to_exitcode(status) not in (0, 1):
        sys.exit(f"{arguments} failed")

    return usage.ru_maxrss


def phases():
    """Yields each phase's name, and its commands with their inputs."""
    rng = random.Random(1)

    def repeat(count, arguments):
        return [(["board", *arguments()], None) for _ in range(count)]

    def position():
        return rng.randrange(5_000_000)

    yield "load", [(["board", "create"], None), (["board", "load"], "shuffled")]
    yield "more", [(["board", "load"], f"more{number}") for number in range(5)]
    yield "at", repeat(1000, lambda: ["at", position()])
    yield "rank", repeat(1000, lambda: ["rank", rng.choice(SCORES)])
    yield "list 50", repeat(1000, lambda: ["list", position(), 50])
    yield "insert", repeat(300, lambda: ["insert", rng.choice(SCORES), "v" * rng.randint(20, 60)])
    yield "delete", repeat(300, lambda: ["delete", rng.choice(SCORES)])
    yield "remove", repeat(300, lambda: ["remove", position(), 1000])
    yield "list", [(["board", "list"], None)]
    yield "check", [(["board", "check"], None)]
    yield "sorted", [(["ordered", "create"], None), (["ordered", "load"], "sorted")]


def main(program, folder, answers_path=os.devnull):
    program = os.path.abspath(program)
    answers = os.open(answers_path, os.O_WRONLY | os.O_CREAT | os.O_TRUNC)
    os.makedirs(folder, exist_ok=True)
    os.chdir(folder)

    make_rows("shuffled", 5_000_000, seed=1)
    make_rows("sorted", 2_000_000, seed=2, is_sorted=True)
    for number in range(5):
        make_rows(f"more{number}", 100_000, seed=3 + number)
    for store in ["board", "ordered"]:
        shutil.rmtree(store, ignore_errors=True)
    os.sync()

    total = 0
    for name, commands in phases():
        start = time.perf_counter()
        peak = max(run(program, arguments, source, answers) for arguments, source in commands)
        seconds = time.perf_counter() - start
        total += seconds
        print(f"{name:8} {seconds:7.3f} s {peak // 1024:6} MB", flush=True)

    print(f"{'total':8} {total:7.3f} s")


if __name__ == "__main__":
    if len(sys.argv) not in (3, 4):
        sys.exit(__doc__)
    main(*sys.argv[1:])
