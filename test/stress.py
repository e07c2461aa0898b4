#!/usr/bin/env python3
# Runs the built program, $PROGRAM, on a large family of tables, with real kills and real races.
import os
import random
import resource
import subprocess
import time
from pathlib import Path

PROGRAM = os.environ["PROGRAM"]


def table(size, value, tuned=None):
    rows = [[value] * size for _ in range(size)]
    if tuned is not None:
        rows[0][0] = tuned
    lines = [["load/rpm", *range(size)]] + [[load, *row] for load, row in enumerate(rows)]
    return "".join(",".join(map(str, line)) + "\n" for line in lines)


def make_family(folder, size, variants):
    """Makes a binary tree of tables, in which each variant has tuned its first cell to -1."""
    folder.mkdir()
    listing = "".join(f"{n}.csv,{n // 2}.csv,\n" for n in range(2, variants + 2))
    (folder / "calflow.csv").write_text("table,parent,max_step\n1.csv,,1e9\n" + listing)
    (folder / "1.csv").write_text(table(size, 0))
    for n in range(2, variants + 2):
        (folder / f"{n}.csv").write_text(table(size, 0, tuned=-1))
    assert start_sync(folder).wait() == 0


def start_sync(folder, log=subprocess.DEVNULL):
    return subprocess.Popen(
        [PROGRAM, "sync", folder], stdout=subprocess.DEVNULL, stderr=log
    )


def kills(size=32, variants=100):
    folder = Path("kills")
    make_family(folder, size, variants)
    for value in range(1, 21):
        (folder / "1.csv").write_text(table(size, value))
        with start_sync(folder, log=subprocess.PIPE) as run:
            run.stderr.readline()  # It has updated one table, and is starting on the next.
            time.sleep(value / 2000)
            run.kill()

    # A write that had become an override would miss this change.
    (folder / "1.csv").write_text(table(size, 99))
    assert start_sync(folder).wait() == 0
    for n in range(2, variants + 2):
        assert (folder / f"{n}.csv").read_text() == table(size, 99, tuned=-1), n
    assert not list(folder.glob(".calflow-draft*"))


def races():
    folder = Path("races")
    make_family(folder, 2, 1)
    variant = folder / "2.csv"
    for value in range(1, 101):
        (folder / "1.csv").write_text(table(2, value))
        with start_sync(folder) as run:
            time.sleep(value / 5000)

            lines = variant.read_text().split("\n")
            lines[1] = f"0,{-value},{lines[1].split(',')[2]}"
            (folder / "new").write_text("\n".join(lines))
            (folder / "new").rename(variant)
            assert run.wait() in (0, 3)

        assert variant.read_text().split("\n")[1].startswith(f"0,{-value},"), value

        # If the update came between that read and that save, the save made overrides of stale values.
        for speed, load in (1, 0), (0, 1), (1, 1):
            arguments = [PROGRAM, "inherit", folder, "2.csv", str(speed), str(load)]
            subprocess.run(arguments, capture_output=True)
        assert variant.read_text() == table(2, value, tuned=-value), value


def nested(variants=20):
    """The outer folder's variants are beside the tables of an inner one, and both run at once."""
    outer, inner = Path("nested"), Path("nested/inner")
    make_family(outer, 2, 0)
    make_family(inner, 2, variants)
    copies = [f"inner/copy{n}.csv" for n in range(variants)]
    for name in copies:
        (outer / name).write_text(table(2, 0))
    with open(outer / "calflow.csv", "a") as listing:
        listing.writelines(f"{name},1.csv,\n" for name in copies)
    assert start_sync(outer).wait() == 0

    (outer / "1.csv").write_text(table(2, 1))
    (inner / "1.csv").write_text(table(2, 500))
    exit_codes = [run.wait() for run in [start_sync(outer), start_sync(inner)]]
    for name in copies:
        assert (outer / name).read_text() == table(2, 1), name
    for n in range(2, variants + 2):
        assert (inner / f"{n}.csv").read_text() == table(2, 500, tuned=-1), n
    assert exit_codes == [0, 0]


def blocks(size=200):
    """Each command covers a whole table, and prints far more than a pipe holds."""
    folder = Path("blocks")
    make_family(folder, size, 2)
    listing = folder / "calflow.csv"
    listing.write_text(listing.read_text().replace("1e9", "0"))
    (folder / "2.csv").write_text(table(size, 1))
    (folder / "3.csv").write_text(table(size, 0).replace(",0,0", ",0,9"))
    steps = size * (size - 1)

    def lines(command, *block):
        run = subprocess.run([PROGRAM, command, folder, *block], capture_output=True, check=True, timeout=30)
        return run.stdout.decode().splitlines()

    def listed():
        return (folder / "calflow-review.csv").read_text().count("\n") - 1

    assert len(lines("keep", "2.csv", "all", "all")) == size * size + 1
    assert len(lines("inherit", "2.csv", "all", "all")) == size * size + 1
    assert (folder / "2.csv").read_text() == table(size, 0) and listed() == steps

    # A reader that stops at the first line holds up neither the work nor another run.
    for arguments in ["accept", folder, "3.csv", "all", "all"], ["accepted", folder]:
        with subprocess.Popen([PROGRAM, *arguments], stdout=subprocess.PIPE) as run:
            run.stdout.readline()
            assert listed() == 0
            assert len(lines("accepted")) == steps + 1

    assert len(lines("reopen", "3.csv", "all", "all")) == steps + 1
    assert listed() == steps


def ceilings(size=200):
    """A ceiling is below every cell of a base and of its variant, and is then taken away."""
    folder = Path("ceilings")
    make_family(folder, size, 3)
    (folder / "1.csv").write_text(table(size, 34))
    for ceiling, value, listed in ("29.50", 29.5, size * size), ("", 34, 0):
        rows = f"1.csv,,1e9,{ceiling}\n2.csv,1.csv,,{ceiling}\n4.csv,2.csv,,\n"
        (folder / "calflow.csv").write_text("table,parent,max_step,ceiling\n" + rows)
        assert start_sync(folder).wait(timeout=30) == 0
        for name in "2.csv", "4.csv":
            assert (folder / name).read_text() == table(size, value, tuned=-1), name
        assert (folder / "calflow-review.csv").read_text().count(",over ceiling,") == listed


def timed_sync(folder, rows):
    """Lists `rows` in calflow.csv, and returns a run's exit code and the processor time it took."""
    (folder / "calflow.csv").write_text("table,parent,max_step\n" + "".join(rows))
    before = resource.getrusage(resource.RUSAGE_CHILDREN).ru_utime
    exit_code = subprocess.run([PROGRAM, "sync", folder], capture_output=True, timeout=120).returncode
    return exit_code, resource.getrusage(resource.RUSAGE_CHILDREN).ru_utime - before


def sorted_by_name(bases=200, cars=25):
    """Sorting puts each car's variants before their bases in stock/."""
    folder = Path("sorted")
    rows = [f"stock/{n:03}.csv,,5\n" for n in range(bases)]
    rows += [f"car{car:02}/{n:03}.csv,stock/{n:03}.csv,\n" for car in range(cars) for n in range(bases)]
    for row in rows:
        path = folder / row.split(",")[0]
        path.parent.mkdir(parents=True, exist_ok=True)
        path.write_text(table(16, 0))
    assert timed_sync(folder, rows)[0] == 0

    (_, bases_first), (exit_code, bases_last) = timed_sync(folder, rows), timed_sync(folder, sorted(rows))
    assert exit_code == 0 and bases_last < 2 * bases_first + 1, (bases_first, bases_last)


def any_order(count=20_000):
    """Whatever its shape and order, a list takes about as long as one with no variants.

    The tables are all missing, so that reading the list is most of the work."""
    folder = Path("orders")
    folder.mkdir()
    draw = random.Random(1)
    bases = [f"{n}.csv,,5\n" for n in range(count)]
    _, plain = timed_sync(folder, bases)
    shapes = {
        "chain": lambda n: n - 1,
        "star": lambda n: 0,
        "tree": lambda n: (n - 1) // 2,
        "drawn": draw.randrange,
    }
    for shape, parent_of in shapes.items():
        rows = bases[:1] + [f"{n}.csv,{parent_of(n)}.csv,\n" for n in range(1, count)]
        for order in rows, rows[::-1], sorted(rows), draw.sample(rows, count):
            exit_code, taken = timed_sync(folder, order)
            assert exit_code == 3 and taken < 2 * plain + 1, (shape, order[0], plain, taken)


kills()
races()
nested()
blocks()
ceilings()
sorted_by_name()
any_order()
