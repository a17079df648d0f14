#!/usr/bin/env python3
# Interrupts the shell on a real terminal that has stopped taking output, and looks for its work.
import os, pty, signal, tempfile, time
from pathlib import Path

top = Path.cwd()
saved = "labels churn\nkey user\n"
mine = "add x window 3d delay 1h ends label-1h take newest as mine\n"

os.makedirs("data/labels")
os.makedirs("data/features")
Path("data/catalog.csv").write_text("feature,entity,delay\nx,user,1h\n")
Path("data/labels/churn.csv").write_text("user,label_time,label\n" + "ann,2026-03-01T12:00:00Z,1\n" * 2000)
Path("data/features/x.csv").write_text("id,time,value\n")


def wait_for(terminal, *texts):
    shown = b""
    for text in texts:
        while text not in shown:
            shown = shown[-len(text):] + os.read(terminal, 4096)
        shown = shown.partition(text)[2]


# Returns once the command has begun, with an unsaved column. Nothing reads what it prints.
def start(command):
    signal.alarm(60)
    os.chdir(tempfile.mkdtemp(dir=top))
    Path("my.join").write_text(saved)
    pid, terminal = pty.fork()
    if pid == 0:
        os.environ.update(TERM="xterm", TMPDIR=os.getcwd(), XDG_STATE_HOME=os.path.abspath("state"))
        os.execv(os.environ["PROGRAM"], ["joinspec", str(top / "data"), "my.join"])

    wait_for(terminal, b"join>")
    os.write(terminal, mine.replace("\n", "\r").encode())
    wait_for(terminal, b"1 feature", b"join>")
    os.write(terminal, f"{command}\r".encode())
    while not Path("state/joinspec/history").read_text().endswith(f"{command}\n"):
        time.sleep(0.05)
    time.sleep(1)
    return pid, terminal


def set_aside():
    return [path.read_text() for path in sorted(Path().glob("joinspec-*"))]


def the_prompt_comes_back():
    pid, terminal = start("preview 2000")
    for _ in range(2):
        os.write(terminal, b"\x03")
        time.sleep(0.5)
    wait_for(terminal, b"error: interrupted", b"join>")
    assert set_aside() == []
    os.write(terminal, b"save\r")
    wait_for(terminal, b"saved my.join", b"join>")
    os.write(terminal, b"quit\r")
    assert os.waitpid(pid, 0)[1] == 0
    assert Path("my.join").read_text() == saved + mine


the_prompt_comes_back()
