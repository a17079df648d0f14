# What the Python scripts here share. It has no #! line, so it isn't run as a test.
import os, pty, resource, subprocess


# Starts the program on a new terminal, with my.join as its spec. Returns its pid and the terminal.
def start_on_terminal(data, term="xterm"):
    pid, terminal = pty.fork()
    if pid == 0:
        os.environ.update(TERM=term, TMPDIR=os.getcwd(), XDG_STATE_HOME=os.path.abspath("state"))
        os.execv(os.environ["PROGRAM"], ["joinspec", str(data), "my.join"])
    return pid, terminal


# Reads the terminal until it has shown each of the texts, in order.
def wait_for(terminal, *texts):
    shown = b""
    for text in texts:
        while text not in shown:
            shown = shown[-len(text):] + os.read(terminal, 4096)
        shown = shown.partition(text)[2]


# Pipes the commands to the program, with my.join as its spec. Returns the CPU time, which other
# programs disturb less than the clock's, and the output.
def run_timed(data, commands):
    env = {**os.environ, "XDG_STATE_HOME": os.path.abspath("state")}
    before = resource.getrusage(resource.RUSAGE_CHILDREN)
    output = subprocess.check_output(
        [os.environ["PROGRAM"], data, "my.join"], input=commands, text=True, env=env, timeout=120
    )
    after = resource.getrusage(resource.RUSAGE_CHILDREN)
    return after.ru_utime + after.ru_stime - before.ru_utime - before.ru_stime, output
