#!/usr/bin/env python3
# Against a million values, ten columns of a feature take at most twice as long to preview as one.
import os, random
from decimal import Decimal
from pathlib import Path
from helpers import run_timed

os.makedirs("data/labels")
os.makedirs("data/features")
Path("data/catalog.csv").write_text("feature,entity,delay\nspend,user,0s\n")

# This is the hardest case: every value belongs to all five rows, whose windows overlap.
labels = "".join(f"ann,2026-03-30T1{hour}:00:00Z,1\n" for hour in range(5))
Path("data/labels/churn.csv").write_text("user,label_time,label\n" + labels)
random.seed(1)
values = [(random.randint(1, 29), random.randrange(100_000)) for _ in range(1_000_000)]
rows = "".join(f"ann,2026-03-{day:02}T{cents % 24:02}:30:00Z,{cents / 100}\n" for day, cents in values)
Path("data/features/spend.csv").write_text("id,time,value\n" + rows)


# Returns the CPU time and the output.
def preview(kinds, unit="d", command="preview"):
    adds = "".join(f"add spend window {30 - n}{unit} delay 0s take {kind}\n" for n, kind in enumerate(kinds))
    return run_timed("data", f"labels churn\nkey user\n{adds}{command}\n")


# Windows of a few seconds are all empty, so each of their cells needs a nearest value.
mixed = ["sum", "mean", "min", "max", "count"] * 2
for kinds, *how in ((mixed, "d", "preview"), (["count"] * 10, "d", "preview"), (mixed, "s", "preview near")):
    pairs = [(preview(kinds[:1], *how)[0], preview(kinds, *how)[0]) for _ in range(5)]
    one, ten = map(min, zip(*pairs))
    print(f"{how[1]}, {kinds[0]} alone: {one:.2f} s, ten columns: {ten:.2f} s")
    assert ten <= 2 * one

total = (Decimal(sum(cents for _, cents in values)) / 100).normalize()
assert preview(["sum"])[1].count(f"  spend_sum_30d  {total:f}  sum of 1000000, ") == 5

last = next(cents for day, cents in reversed(values) if (day, cents % 24) == (29, 23))
assert preview(["sum"], "s", "preview near")[1].count(f"; nearest is {last / 100}, stamped 2026-03-29T23:30:00Z\n") == 5
