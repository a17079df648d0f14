#!/usr/bin/env python3
# Presses Ctrl-C on a real terminal during a preview, and checks that the spec can still be saved.
import os, pty, signal, time
from pathlib import Path

signal.alarm(60)
os.makedirs("data/labels")
os.makedirs("data/features")
names = [f"f{number}" for number in range(2000)]
spec = "labels churn\nkey user\n" + "".join(f"add {name} window 1d delay 0s ends label\n" for name in names)
Path("my.join").write_text(spec)
Path("data/catalog.csv").write_text("feature,entity,delay\n" + "".join(f"{name},user,0s\n" for name in names))
Path("data/labels/churn.csv").write_text("user,label_time,label\nann,2026-03-01T12:00:00Z,1\n")

# Every feature has the same long file, so the whole preview would take over a minute.
Path("values").write_text("id,time,value\n" + "bob,2026-03-01T00:00:00Z,1\n" * 1_000_000)
for name in names:
    os.link("values", f"data/features/{name}.csv")

pid, terminal = pty.fork()
if pid == 0:
    os.environ.update(TERM="xterm", XDG_STATE_HOME=os.path.abspath("state"))
    os.execv(os.environ["PROGRAM"], ["joinspec", "data", "my.join"])


def wait_for(*texts):
    shown = b""
    for text in texts:
        while text not in shown:
            shown += os.read(terminal, 4096)
        shown = shown.partition(text)[2]


wait_for(b"join>")
os.write(terminal, b"remove f0\r")
wait_for(b"999 features", b"join>")
os.write(terminal, b"preview\r")
while "preview" not in Path("state/joinspec/history").read_text():
    time.sleep(0.05)
time.sleep(0.2)
os.write(terminal, b"\x03")
wait_for(b"error: ", b"join>")
os.write(terminal, b"save\r")
wait_for(b"saved my.join", b"join>")
os.write(terminal, b"quit\r")
assert os.waitpid(pid, 0)[1] == 0
assert Path("my.join").read_text() == spec.replace("add f0 window 1d delay 0s ends label\n", "")
