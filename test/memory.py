#!/usr/bin/env python3
"""Checks that par keeps within STET_MEMORY, whichever part of its work is the large one.

Each kind of job grows until it's refused. Until then, it gets the same answer as it does with ample
memory. The memory is measured from outside, so this doesn't rely on what the program counts.
"""
import filecmp
import os
import pathlib
import subprocess

LIMIT_MB = 100
REFUSAL = (
    "par: there isn't enough memory to search this track. "
    "Try smaller paper, an outer wall or a lower speed limit\n"
)


def run_par(arguments, megabytes, output):
    """Returns the exit code, the standard error and the most megabytes that were in use."""
    with open(output, "w") as out, open("err", "w") as err:
        environment = {**os.environ, "STET_MEMORY": f"{megabytes}M"}
        process = subprocess.Popen([os.environ["PROGRAM"], *arguments], stdout=out, stderr=err, env=environment)
    _, status, usage = os.wait4(process.pid, 0)
    return os.waitstatus_to_exitcode(status), pathlib.Path("err").read_text(), usage.ru_maxrss / 1024


# Each of these returns a track and its runs.
def open_paper(size):
    side = 30 + 10 * size
    return f"paper {side},{side}\nlimit 30\nstart 0,0\ncheckpoint {side},0 {side},{side} right", "Ada: 0,0 1,1"


def long_race(size):
    length = 20_000 * size
    return f"paper {length},1\nlimit 1\nstart 0,0\nwall 0,1 {length},1\ncheckpoint {length},0 {length},1 right", ""


def fast_student(size):
    # From this speed, a counter needs one more square to stop than the paper has.
    speed = 14 + size
    side = speed * speed - 1
    y = side // 2
    points = " ".join(f"{n * (n + 1) // 2},{y}" for n in range(speed + 1))
    return f"paper {side},{side}\nlimit 99\nstart 0,{y}\ncheckpoint 0,{y + 5} 9,{y + 5} up", f"Bo: {points}"


def stray_student(size):
    # Par is found at once. What's large is the way back for Di, who speeds away from the finish.
    points = " ".join(f"{500 + n * (n + 1) // 2},500" for n in range(size + 1))
    return "paper 1000,1000\nlimit 30\nstart 500,500\ncheckpoint 498,495 498,505 left", f"Di: {points}"


def distant_place(size):
    # Par from the start is found at once. What's large is the way home from where Ed lined up.
    place = f"{500 - size * size},500"
    return f"paper 1000,1000\nlimit 30\nstart 500,500\nbeside {place}\ncheckpoint 502,495 502,505 right", f"Ed: {place}"


def large_picture(size):
    side = 60_000 * size
    return f"paper {side},{side}\nlimit 1\nstart 0,0\ncheckpoint 1,0 1,1 right", ""


def large_class(size):
    return "paper 2,2\nlimit 1\nstart 0,0\ncheckpoint 1,0 1,1 right", "Cy: 0,0 1,0\n" * 40_000 * size


def many_lines(size):
    return "paper 2,2\rlimit 1\rstart 0,0\rcheckpoint 1,0 1,1 right" + "\r" * 1_000_000 * size, ""


def check(job, command):
    arguments = command.split()
    for size in [1, 2, 4, 8, 12, 16]:
        case = f"{command}, for {job.__name__}({size})"
        for name, text in zip(["track", "runs"], job(size)):
            pathlib.Path(name).write_text(text)

        code, complaint, used = run_par(arguments, LIMIT_MB, "out")
        assert used <= LIMIT_MB, f"{case}: used {used:.0f} MB, and the limit is {LIMIT_MB}"
        if code != 0:
            assert (code, complaint, os.path.getsize("out")) == (4, REFUSAL, 0), (case, code, complaint)
            assert size > 1, f"{case}: a small job was refused"
            return

        assert run_par(arguments, 10 * LIMIT_MB, "expected")[:2] == (code, complaint) == (0, ""), case
        assert filecmp.cmp("out", "expected", shallow=False), case

    raise AssertionError(f"{case}: this was meant to be too large")


for command in ["solve track", "mark track runs", "coach track runs", "draw track", "draw track --velocity 2,0"]:
    check(open_paper, command)

check(long_race, "solve track")
check(long_race, "draw track")
check(fast_student, "mark track runs")
check(large_picture, "draw track")
check(large_class, "mark track runs")
check(many_lines, "solve track")
check(stray_student, "coach track runs")
check(stray_student, "draw track --runs runs --name Di")
check(large_class, "coach track runs")
check(distant_place, "coach track runs")
