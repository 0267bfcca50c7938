#!/usr/bin/env python3
"""Compares every command with a slow model of README.md's rules, on random small tracks.

The model shares nothing with the program. It solves for crossings with fractions, lists every state
of the race, and finds the safe ones by striking out the others until nothing changes.
"""
import collections
import contextlib
import functools
import math
import os
import random
import re
import subprocess
import xml.etree.ElementTree as xml
from decimal import Decimal
from fractions import Fraction

DIRECTIONS = {"right": (1, 0), "left": (-1, 0), "up": (0, 1), "down": (0, -1)}
CHANGES = [(x, y) for x in (-1, 0, 1) for y in (-1, 0, 1)]
TIE_ORDER = [(0, 0), (1, 0), (0, 1), (-1, 0), (0, -1), (1, 1), (-1, 1), (-1, -1), (1, -1)]
State = collections.namedtuple("State", "at velocity passed")
Coaching = collections.namedtuple("Coaching", "losses spoiler finish")
Misstep = collections.namedtuple("Misstep", "move before to better lost")

# How often each kind of case has come up. The random tracks have to reach each at least three times.
covered = dict.fromkeys([
    "no finish",
    "finished",
    "didn't finish",
    "crashed",
    "broke a rule",
    "several checkpoints in a move",
    "doomed before the last move",
    "a tie for the nearest safe move",
    "a legal move that spoils a run",
    "a tie for the better move",
    "braking on par",
    "braking at a velocity",
    "braking that keeps the speed",
    "a checkpoint that's partly off the paper",
    "losses that share a point",
    "a cross at the paper's edge",
    "a place that beats the start",
    "only a place beside the start can finish",
    "a run that finished from a slower place",
    "a slower place that nobody finished from",
    "a run from a place that's cut off",
], 0)


def plus(a, b): return (a[0] + b[0], a[1] + b[1])
def minus(a, b): return (a[0] - b[0], a[1] - b[1])
def cross(a, b): return a[0] * b[1] - a[1] * b[0]
def dot(a, b): return a[0] * b[0] + a[1] * b[1]
def speed(velocity): return max(map(abs, velocity))
def ruler(velocity): return Decimal(dot(velocity, velocity)).sqrt()
def at_rest(point): return State(point, (0, 0), 0)
def written(point): return f"{point[0]:g},{point[1]:g}"

# Walls and posts are held in quarters of a square.
def quarters(point): return (point[0] * 4, point[1] * 4)
def written_quarters(spot): return written((spot[0] / 4, spot[1] / 4))


def crossing_time(p, q, a, b):
    """The share of pq at which it meets ab, if they aren't parallel and do meet."""
    divisor = cross(minus(q, p), minus(b, a))
    if divisor == 0:
        return None
    time = Fraction(cross(minus(a, p), minus(b, a)), divisor)
    along = Fraction(cross(minus(a, p), minus(q, p)), divisor)
    return time if 0 <= time <= 1 and 0 <= along <= 1 else None


def touch(p, q, a, b):
    def on(spot, one, other):
        return cross(minus(one, spot), minus(other, spot)) == 0 >= dot(minus(one, spot), minus(other, spot))
    return on(p, a, b) or on(q, a, b) or on(a, p, q) or on(b, p, q) or crossing_time(p, q, a, b) is not None


def hits(wall, p, q):
    return any(touch(quarters(p), quarters(q), wall[i - 1], wall[i]) for i in range(len(wall)))


class Race:
    """A track, the name of its file, and all that can happen on it. It doesn't change once it's made."""

    def __init__(self, path, size, limit, start, walls, checkpoints, beside=()):
        self.path, self.size, self.limit, self.start = path, size, limit, start
        self.walls, self.checkpoints, self.beside = walls, checkpoints, beside

        # The legal moves from each state that a run can have, wherever it began.
        self.moves = {state: self.legal_moves(state) for state in self.turns_from([start.at, *beside])}
        self.turns = self.turns_from([start.at])
        self.safe = self.safe_states()
        self.left = self.turns_left()
        self.par = self.par_from(start.at)

    def file(self):
        lines = [f"paper {written(self.size)}", f"limit {self.limit}", f"start {written(self.start.at)}"]
        lines += ["wall " + " ".join(map(written_quarters, wall)) for wall in self.walls]
        lines += [f"checkpoint {written_quarters(a)} {written_quarters(b)} {way}" for a, b, way in self.checkpoints]
        lines += ["beside " + " ".join(map(written, self.beside))] * bool(self.beside)
        return "\n".join(lines)

    def finished(self, state): return state.passed == len(self.checkpoints)

    @functools.cache
    def crashes(self, p, q):
        return not all(0 <= q[i] <= self.size[i] for i in (0, 1)) or any(hits(w, p, q) for w in self.walls)

    def step(self, state, to):
        velocity = minus(to, state.at)
        if speed(minus(velocity, state.velocity)) > 1 or speed(velocity) > self.limit:
            return "broke a rule"
        if self.crashes(state.at, to):
            return "crashed"
        passed, latest = state.passed, 0
        for a, b, way in self.checkpoints[passed:]:
            time = crossing_time(quarters(state.at), quarters(to), a, b)
            forward = cross(minus(b, a), velocity) * cross(minus(b, a), DIRECTIONS[way]) > 0
            if time is None or not forward or time <= latest:
                break
            passed, latest = passed + 1, time
        return State(to, velocity, passed)

    @functools.cache
    def legal_moves(self, state):
        targets = [] if self.finished(state) else [plus(plus(state.at, state.velocity), c) for c in CHANGES]
        return [s for s in (self.step(state, to) for to in targets) if isinstance(s, State)]

    def turns_from(self, places):
        """The first turn on which a run from one of these places can have each state."""
        turns = dict.fromkeys(map(at_rest, places), 0)
        queue = list(turns)
        for state in queue:
            for after in self.legal_moves(state):
                if after not in turns:
                    turns[after] = turns[state] + 1
                    queue.append(after)
        return turns

    def safe_states(self):
        safe = set(self.moves)
        while doomed := {s for s in safe if not self.finished(s) and safe.isdisjoint(self.moves[s])}:
            safe -= doomed
        return safe

    def turns_left(self):
        """The fewest turns to the finish, for each state that has a way there."""
        left, rest = {}, set(self.moves)
        layer, turns = {s for s in rest if self.finished(s)}, 0
        while layer:
            left.update(dict.fromkeys(layer, turns))
            rest -= layer
            layer, turns = {s for s in rest if not layer.isdisjoint(self.moves[s])}, turns + 1
        return left

    def par_from(self, place): return self.left.get(at_rest(place))

    def best_moves(self, state):
        """The moves that lose nothing, in the order for ties."""
        moves = [s for s in self.moves[state] if self.left.get(s) == self.left[state] - 1]
        return sorted(moves, key=lambda s: TIE_ORDER.index(minus(s.velocity, state.velocity)))

    def must_brake(self, state):
        lengths = [ruler(s.velocity) for s in self.moves[state] if s in self.safe]
        return bool(lengths) and max(lengths) < ruler(state.velocity)


def random_race(rng):
    size = (rng.randint(5, 14), rng.randint(2, 7))
    limit = rng.randint(1, 4)
    start = at_rest((rng.randint(0, 2), rng.randint(0, size[1])))

    # Mostly on the grid, so that moves often graze corners and land on lines.
    def spot():
        step = rng.choice([4, 4, 4, 1])
        return tuple(rng.randrange(-4, 4 * side + 5, step) for side in size)

    walls = []
    for _ in range(rng.randint(0, 2)):
        wall = [spot() for _ in range(rng.randint(2, 4))]
        if not hits(wall, start.at, start.at):
            walls.append(wall)

    checkpoints = []
    count = rng.randint(1, 3)
    while len(checkpoints) < count:
        a, b, way = spot(), spot(), rng.choice(list(DIRECTIONS))
        if cross(minus(b, a), DIRECTIONS[way]) != 0:
            checkpoints.append((a, b, way))

    return Race("alone.track", size, limit, start, walls, checkpoints)


def with_places(race, rng):
    """The same race with more places, which are mostly near the start. They may repeat it, or each other."""
    beside = []
    for _ in range(rng.randint(1, 4)):
        near = plus(race.start.at, (rng.randint(-1, 1), rng.randint(-2, 2)))
        place = near if rng.random() < 0.7 else tuple(rng.randint(0, side) for side in race.size)
        if not race.crashes(place, place):
            beside.append(place)
    return Race("beside.track", race.size, race.limit, race.start, race.walls, race.checkpoints, beside)


def run_par(*arguments):
    result = subprocess.run([os.environ["PROGRAM"], *arguments], capture_output=True, text=True)
    assert result.stderr == "", result.stderr
    return result


def check_solve(race):
    result = run_par("solve", race.path)
    if race.par is None:
        covered["no finish"] += 1
        assert (result.returncode, result.stdout) == (1, "No legal run finishes this track.\n")
        return

    lines = result.stdout.splitlines()
    assert result.returncode == 0 and lines[0].startswith(f"Par is {race.par} turn") and len(lines) == race.par + 4
    state = race.start
    for turn, line in enumerate(lines[4:], 1):
        cells = line.split(None, 4) + [""]
        after = race.step(state, tuple(map(int, cells[1].split(","))))
        notes = [f"checkpoint {n + 1}" if n + 1 < len(race.checkpoints) else "finish" for n in range(state.passed, after.passed)]
        covered["several checkpoints in a move"] += len(notes) > 1
        if race.must_brake(after) and not race.must_brake(state):
            notes.append("braking has to begin")
        assert cells[:5] == [str(turn), written(after.at), written(after.velocity), str(speed(after.velocity)), ", ".join(notes)]
        state = after
    assert race.finished(state)


def heading(race, runs=()):
    """The lines that state par. A place has its own if it beats the start's, or is slower and one of these began there."""
    def beats_start(par): return par is not None and (race.par is None or par < race.par)

    began_at = {points[0] for points, _, _ in runs}
    finished_from = {points[0] for points, _, ending in runs if ending == "finished"}
    pars = {place: race.par_from(place) for place in race.beside if race.par_from(place)}
    own = {place: par for place, par in pars.items() if beats_start(par) or (place in began_at and par != race.par)}
    slower = {place for place, par in own.items() if not beats_start(par)}
    covered["a run that finished from a slower place"] += bool(slower & finished_from)
    covered["a slower place that nobody finished from"] += bool(slower - finished_from)
    if not any(map(beats_start, own.values())):
        first = f"Par is {counted(race.par, 'turn')}." if race.par else "No legal run finishes this track."
    elif race.par:
        covered["a place that beats the start"] += 1
        first = f"Par from the start is {counted(race.par, 'turn')}."
    else:
        covered["only a place beside the start can finish"] += 1
        first = "No legal run finishes from the start."
    return [first] + [f"Par from {written(place)} is {counted(par, 'turn')}." for place, par in own.items()]


def random_run(race, rng):
    """Returns the points that a student writes, the states that they lead to, and how the run ends."""
    place = rng.choice([race.start.at, *race.beside]) if race.beside else race.start.at
    points, states = [place], [at_rest(place)]
    for _ in range(rng.randint(0, 25)):
        state = states[-1]
        if race.moves[state] and rng.random() < 0.9:
            points.append(max(rng.choices(race.moves[state], k=2), key=lambda s: speed(s.velocity)).at)
        else:
            points.append(plus(plus(state.at, state.velocity), (rng.randint(-2, 2), rng.randint(-1, 1))))
        after = race.step(state, points[-1])
        if not isinstance(after, State):
            return points, states, after
        states.append(after)
        if race.finished(after):
            return points, states, "finished"
    return points, states, "didn't finish"


def nearest_safe_point(race, state, chosen):
    distances = {s: sum(map(abs, minus(s.at, chosen))) for s in race.moves[state] if s in race.safe}
    nearest = [s for s in distances if distances[s] == min(distances.values())]
    covered["a tie for the nearest safe move"] += len(nearest) > 1
    return min(nearest, key=lambda s: TIE_ORDER.index(minus(s.velocity, state.velocity))).at


def check_mark(race, rng):
    runs = [random_run(race, rng) for _ in range(20)]
    with open("runs", "w") as file:
        file.writelines(f"Sam: {' '.join(map(written, points))}\n" for points, _, _ in runs)
    stated, *paragraphs = run_par("mark", race.path, "runs").stdout.split("\n\n")
    assert stated.splitlines() == heading(race, [run for run in runs if run[2] == "finished"]), stated
    for (points, states, ending), text in zip(runs, paragraphs, strict=True):
        covered[ending] += 1
        assert text.startswith(f"Sam: {ending}"), text
        began = [written(points[0])] * (points[0] != race.start.at)
        assert re.findall(r"\. Began at (\S+)\.$", text.splitlines()[0]) == began, text
        if ending == "finished":
            over = len(states) - 1 - race.par_from(points[0])
            assert f"in {len(states) - 1} turn" in text and (f", {over} over par" if over else ", on par") in text
        else:
            assert f"with {states[-1].passed} of" in text
            assert (f"after {len(states) - 1} turn" if ending == "didn't finish" else f"on move {len(states)},") in text

        doomed = next((move for move, state in enumerate(states) if state not in race.safe), None)
        covered["doomed before the last move"] += doomed is not None and doomed < len(states) - 1
        assert re.findall(r"After move (\d+), to (\S+),", text) == ([(str(doomed), written(states[doomed].at))] if doomed else [])
        blunder = doomed or (len(states) if ending == "crashed" else None)
        safe = [(str(blunder), written(nearest_safe_point(race, states[blunder - 1], points[blunder])))] if blunder else []
        assert re.findall(r"On move (\d+), going to (\S+) ", text) == safe, text


def check_disks(race, states, *options):
    expected = {}
    for state in states:
        expected[state.at] = min(expected.get(state.at, 99), speed(state.velocity))
        covered["braking that keeps the speed"] += any(
            speed(s.velocity) == speed(state.velocity) for s in race.moves[state] if s in race.safe
        )
    shapes = list(xml.fromstring(run_par("draw", race.path, *options).stdout))
    drawn = {
        (int(disk.get("cx")) // 100, -int(disk.get("cy")) // 100): int(label.text)
        for disk, label in zip(shapes, shapes[1:])
        if disk.get("class") == "braking"
    }
    covered["braking at a velocity" if options else "braking on par"] += bool(drawn)
    assert drawn == expected, (options, drawn, expected)


def check_drawn_run(race):
    shapes = xml.fromstring(run_par("draw", race.path).stdout)
    dots = [(int(dot.get("cx")) // 100, -int(dot.get("cy")) // 100) for dot in shapes if dot.get("r") == "15"]
    [line] = [path.get("d") for path in shapes if path.get("stroke") == "#1565c0" and path.get("d")]
    assert line.startswith("M" + " L".join(f"{x * 100},{-y * 100}" for x, y in dots) + " M"), (line, dots)
    assert dots[0] == race.start.at and len(dots) == (race.par or 0) + 1, dots
    assert race.par is None or race.finished(functools.reduce(race.step, dots[1:], race.start)), dots


def ends_on_paper(race, a, b):
    """The ends of the part of ab that's on the paper, in hundredths. It's empty if no part is."""
    width, height = quarters(race.size)
    corners = [(0, 0), (width, 0), (width, height), (0, height)]
    times = [0, 1] + [crossing_time(a, b, corners[i - 1], corners[i]) for i in range(4)]
    spots = [(a[0] + t * (b[0] - a[0]), a[1] + t * (b[1] - a[1])) for t in times if t is not None]
    spots = sorted((x * 25, y * 25) for x, y in spots if 0 <= x <= width and 0 <= y <= height)
    return spots[:1] + spots[-1:]


def corners(shape): return [(int(x), -int(y)) for x, y in re.findall(r"(-?\d+),(-?\d+)", shape.get("d"))]


def check_drawn_checkpoints(race):
    """A reader can see where each checkpoint is on the paper, which it is and how to cross it."""
    shapes = list(xml.fromstring(run_par("draw", race.path).stdout).iter())
    lines = [corners(shape) for shape in shapes if shape.get("stroke") == "#2e7d32"]
    filled = [shape for shape in shapes if shape.get("fill") == "#2e7d32"]
    arrows = [corners(shape)[i:i + 3] for shape in filled if shape.get("d") for i in (0, 3)]
    labels = [(shape.text, (int(shape.get("x")), 18 - int(shape.get("y")))) for shape in filled if shape.text]
    names = {name: spot for text, spot in labels for name in text.split(",")}

    # Nothing is lost under another name, among the axes' numbers or the captions, or off the picture.
    assert len({spot for _, spot in labels}) == len(labels), labels
    assert all(0 < spot[i] < 100 * race.size[i] for spot in names.values() for i in (0, 1)), f"off the paper: {names}"
    assert all(0 <= end[i] <= 100 * race.size[i] for line in lines for end in line for i in (0, 1)), f"off the paper: {lines}"

    for number, (a, b, way) in enumerate(race.checkpoints, 1):
        name = str(number) if number < len(race.checkpoints) else "F"
        ends = ends_on_paper(race, a, b)
        assert (name in names) == bool(ends), (name, names)
        if not ends:
            continue

        covered["a checkpoint that's partly off the paper"] += ends != sorted((x * 25, y * 25) for x, y in (a, b))
        assert any(all(min(math.dist(end, drawn) for drawn in line) < 1 for end in ends) for line in lines), (name, lines)
        for end in ends:
            tips = [tip for one, tip, other in arrows if math.dist(plus(one, other), plus(end, end)) < 2]
            assert any(cross(minus(b, a), minus(tip, end)) * cross(minus(b, a), DIRECTIONS[way]) > 0 for tip in tips), name

        # The name is beside the line, and between its ends if there's room.
        line, to_name = minus(ends[1], ends[0]), minus(names[name], ends[0])
        length = math.hypot(*line)
        if length >= 200:
            assert abs(cross(line, to_name)) / length < 125 and 0 < dot(line, to_name) / length < length, (name, names)
        else:
            assert math.hypot(*to_name) < 225, (name, names)


def check_draw(race, rng):
    check_drawn_run(race)
    check_drawn_checkpoints(race)
    check_disks(race, (
        after
        for state, turn in race.turns.items() if race.par and turn < race.par and not race.must_brake(state)
        for after in race.moves[state] if race.must_brake(after) and race.left.get(after) == race.par - turn - 1
    ))
    velocity = rng.choice(list(race.turns)).velocity
    check_disks(race, (s for s in race.turns if s.velocity == velocity and race.must_brake(s)), "--velocity", written(velocity))


def counted(count, noun): return f"{count} {noun}{'s' * (count != 1)}"


def coaching_for(race, points, states):
    """The best finish, if there is one, is the number of a move and the states from then on."""
    losses, spoiler, last = [], None, len(states) - 1
    if states[0] not in race.left:
        return Coaching([], None, None)

    for move, (before, to) in enumerate(zip(states, points[1:]), 1):
        distances = {s: sum(map(abs, minus(s.at, to))) for s in race.best_moves(before)}
        better = min(distances, key=distances.get)
        covered["a tie for the better move"] += list(distances.values()).count(distances[better]) > 1
        if move == len(states) or states[move] not in race.left:
            spoiler, last = Misstep(move, before, to, better, None), move - 1
            break
        if lost := (move + race.left[states[move]]) - (move - 1 + race.left[before]):
            losses.append(Misstep(move, before, to, better, lost))

    way = [states[last]] + ([spoiler.better] if spoiler else [])
    while not race.finished(way[-1]):
        way.append(race.best_moves(way[-1])[0])
    return Coaching(losses, spoiler, (last, way) if len(way) > 1 else None)


def check_coach(race, runs, marks):
    """Returns the coaching that `coach` was found to give each run. `marks` is what `mark` printed."""
    result = run_par("coach", race.path, "runs")
    if not race.left:
        assert (result.returncode, result.stdout) == (0, marks)
        return [Coaching([], None, None)] * len(runs)

    coached = [coaching_for(race, points, states) for points, states, _ in runs]
    _, *paragraphs = marks.split("\n\n")
    lines = [*heading(race, runs), ""]
    for (points, states, ending), (losses, spoiler, finish), marked in zip(runs, coached, paragraphs, strict=True):
        if states[0] not in race.left:
            covered["a run from a place that's cut off"] += 1
            lines += [*marked.splitlines(), f"  No legal run finishes from {written(points[0])}.", ""]
            continue

        harms = [(step, f"lost {counted(step.lost, 'turn')}") for step in losses]
        if spoiler and spoiler.move < len(states):
            covered["a legal move that spoils a run"] += 1
            harms.append((spoiler, "left no way to finish"))
        elif spoiler:
            harms.append((spoiler, re.search(r"The move from \S+ to \S+ (.*)\.", marked)[1]))

        lines.append(marked.splitlines()[0])
        lines += [f"  Move {s.move}, to {written(s.to)}, {harm}. Better was {written(s.better.at)}." for s, harm in harms]
        if finish:
            after, way = finish
            rest = " ".join(written(s.at) for s in way[1:])
            lines.append(f"  Best finish after move {after}, for {counted(after + len(way) - 1, 'turn')} in all: {rest}")
        else:
            assert ending == "finished" and sum(step.lost for step in losses) == len(states) - 1 - race.par_from(points[0])
        lines.append("")

    for index in range(len(race.checkpoints)):
        lost = sum(step.lost for coaching in coached for step in coaching.losses if step.before.passed == index)
        spoiled = sum(coaching.spoiler.before.passed == index for coaching in coached if coaching.spoiler)
        goal = f"checkpoint {index + 1}" if index + 1 < len(race.checkpoints) else "the finish"
        lines.append(f"Toward {goal}: {counted(lost, 'turn')} lost, {counted(spoiled, 'run')} spoiled.")

    assert (result.returncode, result.stdout) == (0, "\n".join(lines) + "\n"), (result.stdout, lines)
    return coached


def check_student_picture(race, name, run, coaching, marks):
    def spot(point): return (point[0] * 100, point[1] * 100)
    def of_class(kind): return [shape for shape in shapes if shape.get("class") == kind]

    def is_shown_end(drawn, p, q):
        return math.dist(drawn, min(ends_on_paper(race, quarters(p), quarters(q)), key=lambda e: math.dist(e, spot(q)))) < 1

    shapes = list(xml.fromstring(run_par("draw", race.path, "--runs", "runs", "--name", name).stdout).iter())
    first_line = next(line for line in marks.splitlines() if line.startswith(f"{name}: "))
    assert {marks.splitlines()[0], first_line} <= {shape.text for shape in shapes} and not of_class("braking")

    points = run[0]
    cut_off = [f"No legal run finishes from {written(points[0])}."] * bool(race.left and not race.par_from(points[0]))
    captions = [shape.text for shape in shapes if shape.get("text-anchor") == "start"]
    expected = [*heading(race, [run]), first_line, *cut_off]
    assert captions[:len(expected)] == expected and captions[len(expected)].startswith("Square: "), captions
    [square] = [corners(shape) for shape in shapes if (shape.get("stroke"), shape.get("stroke-width")) == ("#263238", "8")]
    assert plus(square[0], square[2]) == plus(spot(points[0]), spot(points[0])), square

    [line] = map(corners, of_class("student"))
    assert line[:-1] == list(map(spot, points[:-1])) and is_shown_end(line[-1], points[-2:][0], points[-1]), line

    lost = collections.Counter()
    for step in coaching.losses:
        lost[spot(step.to)] += step.lost
    covered["losses that share a point"] += len(lost) < len(coaching.losses)
    disks = [(disk, label) for disk, label in zip(shapes, shapes[1:]) if disk.get("class") == "loss"]
    assert [((int(disk.get("cx")), -int(disk.get("cy"))), int(label.text)) for disk, label in disks] == list(lost.items())

    spoilers = [coaching.spoiler] if coaching.spoiler else []
    for step, arms in zip(spoilers, map(corners, of_class("spoiled")), strict=True):
        middle = tuple(part / 2 for part in plus(arms[0], arms[1]))
        covered["a cross at the paper's edge"] += middle != spot(step.to)
        assert is_shown_end(middle, step.before.at, step.to), arms

    dashed = [corners(shape) for shape in shapes if shape.get("stroke-dasharray")]
    assert dashed == [[spot(step.before.at), spot(step.better.at)] for step in coaching.losses + spoilers], dashed
    blue = [corners(shape) for shape in shapes if shape.get("stroke") == "#1565c0"]
    assert blue == ([[spot(state.at) for state in coaching.finish[1]]] if coaching.finish else []), blue


def check_coaching(race, rng):
    # A small class often gets only part of the track searched, and so does one student's picture.
    runs = [random_run(race, rng) for _ in range(rng.choice([1, 3, 20]))]
    with open("runs", "w") as file:
        file.writelines(f"<{n}> & Co: {' '.join(map(written, points))}\n" for n, (points, _, _) in enumerate(runs))
    marks = run_par("mark", race.path, "runs").stdout
    for n, coaching in enumerate(check_coach(race, runs, marks)[:3]):
        check_student_picture(race, f"<{n}> & Co", runs[n], coaching, marks)


def check_braking_beside(alone, race, *options):
    """The picture shows just what it does with no other places, and says so if there are any."""
    def captions_and_drawing(track):
        shapes = list(xml.fromstring(run_par("draw", track, *options).stdout))
        captions = [shape.text for shape in shapes if shape.get("text-anchor") == "start"]
        drawing = [xml.tostring(s).strip() for s in shapes if not s.tag.endswith("rect") and s.get("text-anchor") != "start"]
        return captions, drawing

    (captions, drawing), (new_captions, new_drawing) = map(captions_and_drawing, [alone.path, race.path])
    first, *others = heading(race)
    caveat = ["Braking is shown only for runs from the start."] * any(place != race.start.at for place in race.beside)
    assert new_drawing == drawing
    assert new_captions == [f"{first} The speed limit is {race.limit}.", *others, *captions[1:], *caveat], new_captions


def check_beside(alone, race, rng):
    """Once a track has more places, `solve` and `draw` still show runs from the start."""
    solved, new_solved = run_par("solve", alone.path), run_par("solve", race.path)
    assert new_solved.returncode == solved.returncode
    assert new_solved.stdout.splitlines() == [*heading(race), *solved.stdout.splitlines()[1:]], new_solved.stdout
    check_mark(race, rng)
    check_coaching(race, rng)
    check_braking_beside(alone, race)
    check_braking_beside(alone, race, "--velocity", written(rng.choice(list(race.moves)).velocity))


@contextlib.contextmanager
def checking(race, seed):
    """Writes the race's file, and prints it if a check fails."""
    with open(race.path, "w") as file:
        file.write(race.file())
    try:
        yield
    except Exception:
        print(f"Seed {seed} made this track:\n{race.file()}")
        raise


for seed in range(int(os.environ.get("TRACKS", 200))):
    rng = random.Random(seed)
    alone = random_race(rng)
    with checking(alone, seed):
        check_solve(alone)
        check_mark(alone, rng)
        check_draw(alone, rng)
        check_coaching(alone, rng)

    side_by_side = with_places(alone, rng)
    with checking(side_by_side, seed):
        check_beside(alone, side_by_side, rng)

print(covered)
missed = {kind: count for kind, count in covered.items() if count < 3}
assert not missed, f"the random tracks had too few of these: {missed}"
