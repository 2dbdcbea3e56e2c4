"""Times a build of jump on a large leaderboard.

usage: python3 bench/leaderboard.py PROGRAM FOLDER [ANSWERS]

The inputs are made in FOLDER, and kept there for the next run. What the commands print goes to the
file ANSWERS, if there is one, so that two builds can be compared. A command's peak memory never
shows as less than this script's own.
"""
import itertools
import os
import random
import shutil
import sys
import time

SCORES = range(1_000_000, 2_000_000)


def make_rows(path, count, seed, is_sorted=False):
    if os.path.exists(path):
        return

    # A child does the work, so that this process stays small.
    if os.fork() == 0:
        rng = random.Random(seed)
        scores = rng.choices(SCORES, k=count)
        with open(path, "w") as rows:
            for score in sorted(scores) if is_sorted else scores:
                rows.write(f"{score}\t{rng.randbytes(30).hex()[:rng.randint(20, 60)]}\n")
        os._exit(0)

    os.wait()


def write_lines(path, lines):
    with open(path, "w") as file:
        file.writelines("\t".join(map(str, fields)) + "\n" for fields in lines)


def picked_rows():
    """Returns 10,000 of the first load's rows, each as its key and its value."""
    with open("shuffled") as rows:
        return [line.split() for line in itertools.islice(rows, 0, None, 500)]


def make_batches():
    """Makes the batches for the board, and a million ties with batches of their own."""
    rng = random.Random(2)
    write_lines("finds", (["find", *row] for row in picked_rows()))
    write_lines("moves", (["move", key, rng.choice(SCORES), value] for key, value in picked_rows()))

    players = [f"player{number}" for number in rng.sample(range(1_000_000), 10_000)]
    write_lines("tied", (["0000", f"player{number}"] for number in range(1_000_000)))
    write_lines("tied finds", (["find", "0000", player] for player in players))
    write_lines("tied moves", (["move", "0000", "0100", player] for player in players))


def run(program, arguments, source, answers):
    """Runs one command, and returns its peak memory in KB."""
    files = [(os.POSIX_SPAWN_DUP2, answers, 1)]
    if source:
        files.append((os.POSIX_SPAWN_OPEN, 0, source, os.O_RDONLY, 0))

    child = os.posix_spawn(program, [program, *map(str, arguments)], {}, file_actions=files)
    _, status, usage = os.wait4(child, 0)
    if os.waitstatus_to_exitcode(status) not in (0, 1):
        sys.exit(f"{arguments} failed")

    return usage.ru_maxrss


def phases():
    """Yields each phase's name, and its commands with their inputs."""
    rng = random.Random(1)

    def repeat(count, arguments, store="board"):
        return [([store, *arguments()], None) for _ in range(count)]

    def position():
        return rng.randrange(5_000_000)

    yield "load", [(["board", "create"], None), (["board", "load"], "shuffled")]
    yield "more", [(["board", "load"], f"more{number}") for number in range(5)]
    yield "at", repeat(1000, lambda: ["at", position()])
    yield "rank", repeat(1000, lambda: ["rank", rng.choice(SCORES)])
    yield "list 50", repeat(1000, lambda: ["list", position(), 50])
    yield "top", repeat(1000, lambda: ["top", 10, position()])
    yield "find", [(["board", "find", *row], None) for row in picked_rows()[:1000]]
    yield "finds", [(["board", "batch"], "finds")]
    yield "moves", [(["board", "batch"], "moves")]
    yield "insert", repeat(300, lambda: ["insert", rng.choice(SCORES), "v" * rng.randint(20, 60)])
    yield "delete", repeat(300, lambda: ["delete", rng.choice(SCORES)])
    yield "remove", repeat(300, lambda: ["remove", position(), 1000])
    yield "list", [(["board", "list"], None)]
    yield "check", [(["board", "check"], None)]
    yield "sorted", [(["ordered", "create"], None), (["ordered", "load"], "sorted")]
    yield "tied load", [(["ties", "create"], None), (["ties", "load"], "tied")]
    yield "tied find", repeat(10, lambda: ["find", "0000", "player999999"], store="ties")
    yield "tied finds", [(["ties", "batch"], "tied finds")]
    yield "tied moves", [(["ties", "batch"], "tied moves")]
    yield "long keys", [(["wide", "create"], None), (["wide", "load"], "long keys")]


def main(program, folder, answers_path=os.devnull):
    program = os.path.abspath(program)
    answers = os.open(answers_path, os.O_WRONLY | os.O_CREAT | os.O_TRUNC)
    os.makedirs(folder, exist_ok=True)
    os.chdir(folder)

    make_rows("shuffled", 5_000_000, seed=1)
    make_rows("sorted", 2_000_000, seed=2, is_sorted=True)
    for number in range(5):
        make_rows(f"more{number}", 100_000, seed=3 + number)
    make_batches()
    write_lines("long keys", ([f"{number * 7919 % 5000:0500}", "v"] for number in range(10_000)))
    for store in ["board", "ordered", "ties", "wide"]:
        shutil.rmtree(store, ignore_errors=True)
    os.sync()

    total = 0
    for name, commands in phases():
        start = time.perf_counter()
        peak = max(run(program, arguments, source, answers) for arguments, source in commands)
        seconds = time.perf_counter() - start
        total += seconds
        print(f"{name:10} {seconds:7.3f} s {peak // 1024:6} MB", flush=True)

    print(f"{'total':10} {total:7.3f} s")


if __name__ == "__main__":
    if len(sys.argv) not in (3, 4):
        sys.exit(__doc__)
    main(*sys.argv[1:])
