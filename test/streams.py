#!/usr/bin/env python3
# Runs the built program, $PROGRAM, with each kind of thing that it prints, and each way that a
# standard stream can fail.
import os
import resource
import signal
import subprocess

ANSWERS = ["2d6", "d20000", "2d6 vs 7", "--help", "-h", "2d6 --help"]
REFUSALS = {"100d1000": 1, "400d6 vs 400d6": 1}
MISTAKES = {"d0": 2, "d6 --max-states 0": 2, "": 2}


# Each of these spoils a file descriptor in the child, just before the program starts.
def closed(stream):
    os.close(stream)


def read_only(stream):
    os.dup2(os.open(os.devnull, os.O_RDONLY), stream)


def cut_short(stream):
    os.dup2(os.open("out", os.O_WRONLY | os.O_CREAT | os.O_TRUNC), stream)
    resource.setrlimit(resource.RLIMIT_FSIZE, (10, 10))


def full(stream):
    os.dup2(os.open("/dev/full", os.O_WRONLY), stream)


def closed_pipe(stream):
    reader, writer = os.pipe()
    os.close(reader)
    os.dup2(writer, stream)


def closed_pipe_without_signal(stream):
    closed_pipe(stream)
    signal.signal(signal.SIGPIPE, signal.SIG_IGN)


LOSSES = [closed, read_only, cut_short] + ([full] if os.access("/dev/full", os.W_OK) else [])
PIPES = [closed_pipe, closed_pipe_without_signal]
STDOUT, STDERR = 1, 2
failures = []


def expect(arguments, fault, streams, code, message=""):
    """Standard error has to begin with `message`, or be empty if there's none."""

    def spoil():
        for stream in streams:
            fault(stream)

    command = [os.environ["PROGRAM"], *arguments.split()]
    result = subprocess.run(command, capture_output=True, text=True, timeout=60, preexec_fn=spoil)

    # A shell reports a signal as 128 plus its number.
    status = 128 - result.returncode if result.returncode < 0 else result.returncode
    says_message = result.stderr.startswith(message) if message else result.stderr == ""
    if status != code or not says_message:
        failures.append(f"{arguments}, {fault.__name__} {streams}: {status}, {result.stderr!r}")


for arguments in ANSWERS:
    for fault in LOSSES:
        expect(arguments, fault, [STDOUT], 3, "dice: the output is incomplete")
        expect(arguments, fault, [STDOUT, STDERR], 3)

    for fault in PIPES:
        expect(arguments, fault, [STDOUT], 141)

    for fault in LOSSES + PIPES:
        expect(arguments, fault, [STDERR], 0)

for arguments, code in (REFUSALS | MISTAKES).items():
    for fault in LOSSES + PIPES:
        expect(arguments, fault, [STDOUT], code, "dice: ")
        expect(arguments, fault, [STDERR], code)
        expect(arguments, fault, [STDOUT, STDERR], code)

assert not failures, "\n".join(failures)
