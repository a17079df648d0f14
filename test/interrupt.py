#!/usr/bin/env python3
# Presses Ctrl-C on a real terminal during a preview, and checks that the spec can still be saved.
import os, signal, time
from pathlib import Path
from helpers import start_on_terminal, wait_for

top = Path.cwd()
label = "ann,2026-03-01T12:00:00Z,1\n"


# Every feature has the same values. Each case keeps the preview in one stage for over a minute, or
# until the terminal is read.
def interrupt(case, features, labels, values, command=b"preview 1000000\r", kind="newest"):
    print(case, flush=True)
    signal.alarm(30)
    os.makedirs(top / case / "data/labels")
    os.makedirs(top / case / "data/features")
    os.chdir(top / case)
    names = [f"f{number}" for number in range(features)]
    options = "" if kind == "newest" else " take " + kind + " as {0}"
    adds = [("add {0} window 1d delay 0s ends label" + options + "\n").format(name) for name in names]
    spec = "labels churn\nkey user\n" + "".join(adds)
    Path("my.join").write_text(spec)
    Path("data/catalog.csv").write_text("feature,entity,delay\n" + "".join(f"{name},user,0s\n" for name in names))
    Path("data/labels/churn.csv").write_text("user,label_time,label\n" + labels)
    Path("values").write_text("id,time,value\n" + values)
    for name in names:
        os.link("values", f"data/features/{name}.csv")

    pid, terminal = start_on_terminal("data")
    wait_for(terminal, b"join>")
    os.write(terminal, b"remove f0\r")
    wait_for(terminal, b" feature", b"join>")
    os.write(terminal, command)
    while "preview" not in Path("state/joinspec/history").read_text():
        time.sleep(0.05)
    time.sleep(1)
    os.write(terminal, b"\x03")
    wait_for(terminal, b"error: ", b"join>")
    os.write(terminal, b"save\r")
    wait_for(terminal, b"saved my.join", b"join>")
    os.write(terminal, b"quit\r")
    assert os.waitpid(pid, 0)[1] == 0
    assert Path("my.join").read_text() == spec.replace(adds[0], "")


interrupt("reading", 2000, label, "bob,2026-03-01T00:00:00Z,1\n" * 1_000_000)

# No two rows share a window, and each has a number that's slow to add.
staggered = "".join(f"ann,2026-03-01T12:00:00.{number:06}Z,1\n" for number in range(200_000))
slow = staggered + f"ann,2026-03-01T11:00:00Z,0.{'1' * 100_000}\n"
interrupt("joining", 2, staggered, slow, kind="sum")
interrupt("printing", 20, label * 10_000, "")
interrupt("near", 2, staggered, slow, b"preview 1000000 near\r", "sum")
