#!/usr/bin/env python3
# A long preview takes at most three times as long with a few ids as with a thousand.
import os, random
from datetime import datetime, timedelta
from pathlib import Path
from helpers import run_timed

random.seed(1)


# Writes a year's labels and values. Numbers of different shapes are the slowest to add and compare.
def write_data(ids, size, is_shuffled):
    folder = Path(f"data-{ids}-{size}-{is_shuffled}")
    os.makedirs(folder / "labels")
    os.makedirs(folder / "features")
    times = [datetime(2026, 1, 1) + timedelta(seconds=n * 31_300_000 // size) for n in range(size)]
    labels = [f"m{n % ids},{time.isoformat()}Z,0\n" for n, time in enumerate(times)]
    values = [f"m{n % ids},{time.isoformat()}Z,{n % 97}{'.25' if n % 7 else ''}\n" for n, time in enumerate(times)]
    if is_shuffled:
        random.shuffle(labels)
        random.shuffle(values)
    (folder / "catalog.csv").write_text("feature,entity,delay\nx,user,1h\n")
    (folder / "labels/t.csv").write_text("user,label_time,label\n" + "".join(labels))
    (folder / "features/x.csv").write_text("id,time,value\n" + "".join(values))
    return folder


# Returns the CPU time.
def preview(folder, size, columns, near):
    adds = "".join(f"add x window {length} delay 1h take {kind}\n" for kind, length in columns)
    Path("my.join").write_text("labels t\nkey user\n" + adds)
    seconds, output = run_timed(folder, f"preview {size} {near}\n")
    assert output.count("\n") == 1 + size * (1 + len(columns))
    return seconds


def compare(ids, size, is_shuffled, cases, tries=2):
    folders = [write_data(count, size, is_shuffled) for count in (1000, ids)]
    for case in cases:
        many, few = map(min, zip(*([preview(folder, size, *case) for folder in folders] for _ in range(tries))))
        print(f"{case}: {many:.2f} s with 1000 ids, {few:.2f} s with {ids}", flush=True)
        assert few <= 3 * many


kinds = ["newest", "count", "sum", "mean", "min", "max"]
cases = [([(kind, "365d")], near) for kind in kinds for near in ("", "near")]
cases.append(([(kind, f"{n + 1}s") for n, kind in enumerate(kinds)], "near"))
compare(3, 20_000, False, cases)
compare(1, 20_000, True, cases)
sums = [("sum", f"{days}d") for days in (1, 3, 7, 14, 30, 60, 90, 120, 180, 365)]
compare(3, 100_000, False, [(sums, "")], tries=1)
