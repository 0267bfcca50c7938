#!/usr/bin/env python3
"""Runs each command on a detailed A3 sheet, at high speed, and at the edge of the number range."""
import math
import os
import pathlib
import re
import subprocess
import xml.etree.ElementTree as xml


def run_par(*arguments):
    return subprocess.run([os.environ["PROGRAM"], *arguments], stdout=subprocess.PIPE, text=True, check=True).stdout


def write(name, text):
    with open(name, "w") as file:
        file.write(text)


def wavy_wall(radius):
    angles = [2 * math.pi * i / 200 for i in range(200)]
    spots = [(angle, radius + 0.02 * math.sin(7 * angle)) for angle in angles]
    return "wall " + " ".join(f"{42 + 84 * r * math.cos(a):.2f},{30 + 60 * r * math.sin(a):.2f}" for a, r in spots)


def disk_count(*arguments):
    return sum(shape.get("class") == "braking" for shape in xml.fromstring(run_par("draw", *arguments)))


def coach(track, runs):
    """Returns the paragraph for each run, and the processor time that they took."""
    write("runs", "".join(f"Student {number}: {' '.join(points)}\n" for number, points in enumerate(runs)))
    before = os.times().children_user
    return run_par("coach", track, "runs").split("\n\n")[1:-1], os.times().children_user - before


def check_class(track, fastest):
    """Each student dawdles, follows a fastest run for a while, and then coasts."""
    runs = []
    for number in range(30):
        points = fastest[:1] * (number % 3) + fastest[:2 + number * (len(fastest) - 5) // 30]
        for _ in range(2):
            (x0, y0), (x1, y1) = (map(int, point.split(",")) for point in points[-2:])
            points.append(f"{2 * x1 - x0},{2 * y1 - y0}")
        runs.append(points)

    paragraphs, for_class = coach(track, runs)
    _, for_one = coach(track, [fastest])
    assert for_class < 3 * for_one, f"the class took {for_class:.1f} s, and one student {for_one:.1f} s"

    # With its best finish, each run takes the turns that were promised, and loses no more.
    finishes = [re.search(r"after move (\d+), for (\d+) turns in all: (.*)", text).groups() for text in paragraphs]
    mended, _ = coach(track, [points[:int(move) + 1] + way.split() for points, (move, _, way) in zip(runs, finishes)])
    for before, after, (_, promised, _) in zip(paragraphs, mended, finishes, strict=True):
        losses = re.findall(r"lost (\d+)", after)
        assert f"finished in {promised} turns" in after and losses == re.findall(r"lost (\d+)", before), after
        assert sum(map(int, losses)) == int(promised) - (len(fastest) - 1), after


def check_lanes(track, places):
    """Ten students at each place follow a fastest run from it, some after dawdling."""
    text = pathlib.Path(track).read_text()
    fastest = []
    for place in places:
        write("moved", re.sub(r"start \S+", f"start {place}", text))
        fastest.append([line.split()[1] for line in run_par("solve", "moved").splitlines()[3:]])

    _, for_one = coach(track, fastest[:1])
    write("lanes", f"{text}beside {' '.join(places * 10)}\n")
    runs = [points[:1] * delay + points for delay in range(10) for points in fastest]
    paragraphs, for_class = coach("lanes", runs)
    assert for_class < 2 * len(places) * for_one, f"the class took {for_class:.1f} s, and one student {for_one:.1f} s"

    marked = run_par("mark", "lanes", "runs").split("\n\n")[1:]
    for number, (points, paragraph, marks) in enumerate(zip(runs, paragraphs, marked, strict=True)):
        delay, lane = divmod(number, len(places))
        line = f"Student {number}: finished in {len(points) - 1} turns, {f'{delay} over' if delay else 'on'} par."
        assert paragraph.splitlines()[0] == marks.strip() == line + f" Began at {points[0]}." * (lane > 0), paragraph
        assert paragraph.count("lost 1 turn") == delay, paragraph


# An A3 sheet of 5 mm squares, with 400 corners. slow/three_laps.sh asks for more laps.
laps = int(os.environ.get("LAPS", 1))
turns = {1: 31, 3: 87}[laps]
lap = "".join(f"checkpoint 42,30 {post}\n" for post in ["84,30 up", "42,60 left", "0,30 down", "42,0 right"])
write("a3", f"paper 84,60\nlimit 10\nstart 42,8\n{wavy_wall(0.47)}\n{wavy_wall(0.25)}\n{lap * laps}")
lines = run_par("solve", "a3").splitlines()
assert lines[0] == f"Par is {turns} turns."
write("runs", f"Ada: {' '.join(line.split()[1] for line in lines[3:])}\n" * 500)
assert run_par("mark", "a3", "runs").count(f"finished in {turns} turns, on par.") == 500
assert disk_count("a3") > 0 and disk_count("a3", "--velocity", "5,0") > 0
write("runs", "Bo: 42,8 41,8")
assert 'class="best"' in run_par("draw", "a3", "--runs", "runs", "--name", "Bo")
check_class("a3", [line.split()[1] for line in lines[3:]])
check_lanes("a3", ["42,8", "38,5", "47,11"])

# From speed n, a counter stops at n * n. So on this paper, speed 14 is safe and 15 isn't.
write("open", "paper 224,150\nlimit 99\nstart 0,75\ncheckpoint 0,80 9,80 up\ncheckpoint 0,90 9,90 up")
write("runs", "Bo: " + " ".join(f"{n * (n + 1) // 2},75" for n in range(22)))
assert "After move 15, to 120,75, a crash could no longer be avoided." in run_par("mark", "open", "runs")

# The largest paper, with a short race in its far corner.
write(
    "vast",
    """paper 1000000,1000000
limit 9223372036854775807
start 999990,1000000
wall -1000000,-1000000 1000000,999990
checkpoint 1000000,-1000000 1000000,1000000 right""",
)
write("runs", "Cy: 999990,1000000 -1000000,-1000000")
assert run_par("solve", "vast").startswith("Par is 4 turns.")
assert "from 0,0 to -1999990,-2000000." in run_par("mark", "vast", "runs")
assert "Best finish after move 0, for 4 turns in all: 999991,999999 " in run_par("coach", "vast", "runs")
assert disk_count("vast") == 0

# A place that's far from the finish needs no long search, if nobody has finished from there.
write("vast", pathlib.Path("vast").read_text() + "\nbeside 500000,900000 999999,1000000")
write("runs", "Di: 500000,900000 500001,900000\nEd: 999999,1000000 1000000,1000000")
assert run_par("solve", "vast").startswith("Par from the start is 4 turns.\nPar from 999999,1000000 is 1 turn.\n")
assert "Ed: finished in 1 turn, on par. Began at 999999,1000000." in run_par("mark", "vast", "runs")
