#!/usr/bin/env python3
# Interrupts the shell on a real terminal that has stopped taking output, and looks for its work.
import itertools, os, signal, tempfile, termios, time
from concurrent.futures import ProcessPoolExecutor
from pathlib import Path
from helpers import start_on_terminal, wait_for

top = Path.cwd()
saved = "# This makes show print more than a terminal holds.\n" * 2000 + "labels churn\nkey user\n"
mine = "add x window 3d delay 1h ends label-1h take newest as mine\n"

os.makedirs("data/labels")
os.makedirs("data/features")
Path("data/catalog.csv").write_text("feature,entity,delay\nx,user,1h\n" + "".join(f"f{n},user,0s\n" for n in range(9000)))
Path("data/labels/churn.csv").write_text("user,label_time,label\n" + "ann,2026-03-01T12:00:00Z,1\n" * 2000)
Path("data/features/x.csv").write_text("id,time,value\n")


# Returns once the command has begun, with an unsaved column. Nothing reads what it prints.
def start(command, term="xterm"):
    signal.alarm(60)
    os.chdir(tempfile.mkdtemp(dir=top))
    Path("my.join").write_text(saved)
    pid, terminal = start_on_terminal(top / "data", term)
    prompt = [b"join>"] if term == "xterm" else []
    wait_for(terminal, b"0 features", *prompt)
    os.write(terminal, mine.replace("\n", "\r").encode())
    wait_for(terminal, b"1 feature", *prompt)
    os.write(terminal, f"{command}\r".encode())
    while not Path("state/joinspec/history").read_text().endswith(f"{command}\n"):
        time.sleep(0.05)
    time.sleep(1)
    return pid, terminal


def set_aside():
    return [path.read_text() for path in sorted(Path().glob("joinspec-*"))]


def the_prompt_comes_back(presses):
    pid, terminal = start("preview 2000")
    for _ in range(presses):
        os.write(terminal, b"\x03")
        time.sleep(0.5)
    wait_for(terminal, b"error: interrupted", b"join>")
    assert set_aside() == []
    os.write(terminal, b"save\r")
    wait_for(terminal, b"saved my.join", b"join>")
    os.write(terminal, b"quit\r")
    assert os.waitpid(pid, 0)[1] == 0
    assert Path("my.join").read_text() == saved + mine


def the_work_is_set_aside(command, term, ending):
    pid, terminal = start(command, term)
    if ending == "close":
        os.close(terminal)
    else:
        # Unlike Ctrl-C itself, a SIGINT doesn't make room by dropping the output.
        for _ in range(2):
            os.kill(pid, ending)
            time.sleep(0.5)
    assert os.waitpid(pid, 0)[1] != 0
    assert set_aside() == [saved + mine], (command, term, ending)


# The terminal stalls under the prompt's own drawing, or a change's reply, and takes output again
# only after a signal would have killed the shell.
def the_work_outlasts_the_stall(term, ending):
    pid, terminal = start("key user", term)
    if ending == "keys":
        for _ in range(200):
            os.write(terminal, b"\x03")
            time.sleep(0.02)
    else:
        device = os.open(f"/proc/{pid}/fd/0", os.O_RDWR | os.O_NOCTTY)
        termios.tcflow(device, termios.TCOOFF)
        os.write(terminal, b"key user\r")
        for _ in range(2):
            time.sleep(0.5)
            os.kill(pid, ending)
        time.sleep(6)
        termios.tcflow(device, termios.TCOON)
        os.close(device)
    os.close(terminal)
    assert os.waitpid(pid, 0)[1] != 0
    assert set_aside() == [saved + mine], (term, ending)


commands = ["preview 2000", "show", "features"]
cases = itertools.product(commands, ["xterm", "dumb"], [signal.SIGTERM, signal.SIGINT, "close"])
with ProcessPoolExecutor(8) as pool:
    runs = [pool.submit(the_prompt_comes_back, presses) for presses in (1, 2, 5)]
    for case in [("xterm", "keys"), *itertools.product(["xterm", "dumb"], [signal.SIGTERM, signal.SIGINT])]:
        runs.append(pool.submit(the_work_outlasts_the_stall, *case))
    for case in cases:
        if case != ("preview 2000", "xterm", signal.SIGINT):  # That one only stops the preview.
            runs.append(pool.submit(the_work_is_set_aside, *case))
    failures = [run.exception() for run in runs if run.exception()]
    assert not failures, failures
