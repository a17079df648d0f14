#!/usr/bin/env python3
# A long preview takes at most three times as long with a few ids as with a thousand.
import os, resource, subprocess
from datetime import datetime, timedelta
from pathlib import Path

os.environ["XDG_STATE_HOME"] = os.path.abspath("state")
os.makedirs("data/labels")
os.makedirs("data/features")
Path("data/catalog.csv").write_text("feature,entity,delay\nx,user,1h\n")
days = (1, 3, 7, 14, 30, 60, 90, 120, 180, 365)


# Previews a year's labels and values. Returns the CPU time, which other programs disturb less than
# the clock's.
def preview(ids, size, columns):
    rows = [(f"m{n % ids}", datetime(2026, 1, 1) + timedelta(seconds=n * 31_300_000 // size), n) for n in range(size)]
    labels = "".join(f"{id},{time.isoformat()}Z,0\n" for id, time, _ in rows)
    values = "".join(f"{id},{time.isoformat()}Z,{n % 97}.25\n" for id, time, n in rows)
    Path("data/labels/t.csv").write_text("user,label_time,label\n" + labels)
    Path("data/features/x.csv").write_text("id,time,value\n" + values)
    adds = "".join(f"add x window {length}d delay 1h take {kind}\n" for kind, length in columns)
    Path("my.join").write_text("labels t\nkey user\n" + adds)

    before = resource.getrusage(resource.RUSAGE_CHILDREN)
    command = f"preview {size}\n".encode()
    output = subprocess.check_output([os.environ["PROGRAM"], "data", "my.join"], input=command, timeout=120)
    after = resource.getrusage(resource.RUSAGE_CHILDREN)
    assert output.count(b"\n") == 1 + size * (1 + len(columns))
    return after.ru_utime + after.ru_stime - before.ru_utime - before.ru_stime


def compare(ids, *how):
    many, few = preview(1000, *how), preview(ids, *how)
    print(f"{how}: {many:.2f} s with 1000 ids, {few:.2f} s with {ids}", flush=True)
    assert few <= 3 * many


compare(3, 100_000, [("sum", length) for length in days])
