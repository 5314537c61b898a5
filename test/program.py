"""Runs the built program, $PROGRAM, on a terminal of its own, for the scripts beside this file."""
import fcntl
import json
import os
import pty
import resource
import shutil
import struct
import subprocess
import sys
import termios

DOWN, RIGHT, LEFT, HOME, CTRL_C = "\x1b[B", "\x1b[C", "\x1b[D", "\x1b[H", "\x03"


def type_into_program(samples, keys):
    """The keys have to end the program, which writes to the folder out."""
    with open("samples.jsonl", "w") as file:
        file.writelines(json.dumps(sample) + "\n" for sample in samples)

    shutil.rmtree("out", ignore_errors=True)
    keyboard, terminal = pty.openpty()
    fcntl.ioctl(terminal, termios.TIOCSWINSZ, struct.pack("4H", 24, 80, 0, 0))
    command = [os.environ["PROGRAM"], "samples.jsonl", "--out", "out"]
    program = subprocess.Popen(command, stdin=terminal, stdout=terminal)
    os.close(terminal)
    screen = b""
    while b"Layout" not in screen:
        screen += os.read(keyboard, 4096)

    os.write(keyboard, keys.encode())
    try:
        while os.read(keyboard, 4096):
            pass
    except OSError:
        pass  # On Linux, this is how a read says that the program has closed the terminal.
    assert program.wait() == 0


def read_lines(path):
    with open(path, encoding="utf-8") as file:
        return [json.loads(line) for line in file]


def check_peak_memory():
    """The peak is that of this script's largest run so far."""
    peak = resource.getrusage(resource.RUSAGE_CHILDREN).ru_maxrss
    megabytes = peak / (1e6 if sys.platform == "darwin" else 1e3)
    assert megabytes < 500, megabytes
