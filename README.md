# Par for Graph Paper Tracks

`par` is a command for a teacher who introduces acceleration with races on graph paper. It finds par
for a track, which is the fewest turns in which anyone can finish. It also marks students' runs,
shows them where their turns went, and draws where braking has to begin.

Build it with `stet build -o tmp/par`. Then give it a track, and it prints par and a fastest run:

    $ cat examples/bend.track
    paper 12,9  # squares across and up. 0,0 is the bottom left corner
    limit 3     # the highest speed
    start 1,2
    wall 0,4 8,4 8,9
    checkpoint 5,0 5,4 right
    checkpoint 8,7 12,7 up
    $ tmp/par solve examples/bend.track
    Par is 5 turns.

    turn  position  velocity  speed
       0       1,2       0,0      0  start
       1       2,2       1,0      1
       2       4,2       2,0      2
       3       7,3       3,1      3  checkpoint 1
       4      10,5       3,2      3
       5      12,7       2,2      2  finish

## The game
A counter starts at rest. On each turn it repeats its last move, and may change that by one square
across, one square up or down, or both. Its speed is the larger of the two parts of its move, and
can't go over the limit. It crashes if any part of a move touches a wall or leaves the paper.

A checkpoint counts when a move starts behind its line and reaches it between the posts or at one.
It has to come after the checkpoint before it, even within one move. The last one is the finish.

## Marking a class
Write each run as a name, a colon, where it began, and then where the counter was after each turn.
`mark` says how far over par each run was, or what went wrong:

    $ cat examples/bend.runs
    Ada: 1,2 2,2 4,2 7,3 10,5 12,7
    Bo: 1,2 2,2 4,2 7,2 10,2 13,2
    Cy: 1,2 2,2 3,2 5,2 7,2 9,3 10,5 11,7
    $ tmp/par mark examples/bend.track examples/bend.runs
    Par is 5 turns.

    Ada: finished in 5 turns, on par.

    Bo: crashed on move 5, with 1 of 2 checkpoints passed.
      The move from 10,2 to 13,2 leaves the paper.
      After move 4, to 10,2, a crash could no longer be avoided.
      On move 4, going to 9,2 would have been safe.

    Cy: finished in 7 turns, 2 over par.

A crash can be avoided as long as the counter can still stop, finish, or circle forever.

## Coaching
`coach` reads the same files, and shows each student which moves cost them turns:

    $ tmp/par coach examples/bend.track examples/bend.runs
    Par is 5 turns.

    Ada: finished in 5 turns, on par.

    Bo: crashed on move 5, with 1 of 2 checkpoints passed.
      Move 3, to 7,2, lost 1 turn. Better was 7,3.
      Move 4, to 10,2, left no way to finish. Better was 9,3.
      Best finish after move 3, for 6 turns in all: 9,3 11,5 12,7

    Cy: finished in 7 turns, 2 over par.
      Move 2, to 3,2, lost 1 turn. Better was 4,2.
      Move 4, to 7,2, lost 1 turn. Better was 7,3.

    Toward checkpoint 1: 2 turns lost, 0 runs spoiled.
    Toward the finish: 1 turn lost, 1 run spoiled.

A run's best finish is its moves so far, plus the fewest turns in which it could still finish.
Before its first move that's par from its place. A move loses as many turns as it adds to the best
finish, and spoils the run if it's illegal or leaves no way to finish. The better move is the nearest
legal one that loses nothing. A run that didn't finish also gets a fastest way home, from its last
move that didn't spoil it.

The last paragraph totals the class. A move counts toward the checkpoint that was next when it began.

`draw` with `--runs` and `--name` makes an SVG picture to hand back to one student. Exactly one run
has to have that name.

    $ tmp/par draw examples/bend.track --runs examples/bend.runs --name Bo > tmp/bo.svg

The student's moves are purple, with the turns lost on yellow disks and a red cross on the move that
spoiled the run. Better moves are dashed, and the best finish is blue.

On a track that can't be finished, `coach` prints what `mark` does, and the picture has no coaching.

## Writing your own files
A track has one `paper` line, one `limit` line and one `start` line, as the one above does. It has
any number of walls, and at least one checkpoint. examples/kidney.track is a whole lap around an
island, and examples/kidney.runs has three runs on it.

A wall joins its corners in order, and the last to the first. One with two corners is a straight
fence. A checkpoint has two posts and the way to cross it: `right`, `left`, `up` or `down`. Corners
and posts may have two decimals, and no coordinate may be beyond 1,000,000.

Put checkpoints on the far side of a lap, or the fastest run will back over the finish line and
cross it again. For several laps, list them again.

In both files, an indented line continues the one above it, and a `#` always begins a comment, so a
name can't have one. A line may end with LF, CR LF or CR alone, in any mix. A runs file with no runs
in it is a mistake.

To leave out a wall or a run, put a `#` at the start of each of its lines. It's a mistake if a line
whose first character is `#` comes anywhere between an indented line and the line that it would
continue. So indent any comment that's in the middle of a wall or a run. Blank lines and comments
after a line's words are allowed there too, and an indented line with only a comment is never a
mistake.

## Lining up side by side
A track may have a `beside` line, which lists other places to line up. A run may begin at the start
or at any of those, at rest and with no checkpoints passed. It's marked, coached and drawn from
there, and its first line says so:

    $ cat examples/lanes.track
    paper 20,1
    limit 3
    start 3,0
    beside 9,0 2,0 4,1
    checkpoint 12,0 12,1 right
    $ cat examples/lanes.runs
    Di: 9,0 10,0 11,0 12,0
    Ed: 2,0 3,0 5,0 7,0 9,0 12,0
    Flo: 4,1 5,1 7,1 10,1 13,1
    $ tmp/par mark examples/lanes.track examples/lanes.runs
    Par from the start is 4 turns.
    Par from 9,0 is 2 turns.
    Par from 2,0 is 5 turns.

    Di: finished in 3 turns, 1 over par. Began at 9,0.

    Ed: finished in 5 turns, on par. Began at 2,0.

    Flo: finished in 4 turns, on par. Began at 4,1.

A run is always measured against the par from its own place, so nobody gains or loses by where they
were put. These rules say which places get a line for their par:
- A place that beats the start always gets one, in every report and picture.
- A slower place gets one from `mark` if a run finished from there. It gets one from `coach`, and in
  a student's picture, if a run that they show began there, finished or not.
- A place whose par equals the start's gets no line of its own, even when another place beats them
  both. So Flo's par from 4,1 is the start's 4 turns.

If only some places are cut off from the finish, a run from one of them gets no coaching. `coach`
prints its marks instead, and both that and its picture have a line to say why.

`solve` and the braking pictures show only runs from the start. If a track has any other place, both
braking pictures end their captions with "Braking is shown only for runs from the start."

## Braking
`solve` notes where braking has to begin on the run that it prints: where it's needed, and wasn't a
turn before. `draw` prints an SVG picture of the track and that run, with an orange disk wherever it
begins on any run that ties for par. With `--velocity`, the disks show everywhere that a counter
with that velocity has to brake, on any run from the start.

    $ tmp/par draw examples/kidney.track > tmp/kidney.svg
    $ tmp/par draw examples/kidney.track --velocity 4,0 > tmp/kidney-4-0.svg

A counter has to brake if a move that's shorter than its last one avoids a crash, and nothing else
does. A move's length is measured along it, as by a ruler, and is compared exactly.

Speed is only the larger part of a move, so a counter can brake while its speed stays the same.
Going from velocity 4,4 to 3,4 is braking, since the move shrinks from about 5.7 squares to 5, but
the speed is 4 both times. Going from 3,2 to 2,3 isn't, since the length is the same. The limit, the
table, the marks and the number on a disk all use speed.

## Large tracks
The search keeps every position and velocity that it reaches in memory. The kidney takes a tenth of a
second. Three laps of an A3 sheet (84 by 60, limit 10, 400 corners), with four checkpoints to a lap,
take about 4 s and 300 MB to solve. More checkpoints cost more: with 16 to a lap, `solve` took about
four times the time and memory. Each `beside` place adds a search. `coach`, a student's picture and
`--velocity` take two or three times as long as `solve`, and a class takes little longer than one run.

Large open paper can take minutes and gigabytes, above all with `--velocity`, a track that can't be
finished, or a student who speeds away from the finish. An outer wall or a lower limit helps.

`par` stops with a message, and prints no answer, once it's using 80% of the computer's memory. To
stop sooner, set a lower limit, as in `STET_MEMORY=2G tmp/par solve big.track`.

## Exit codes
The exit code is 1 if `solve` finds that no run finishes from the start, 2 for a mistake in a file or
the command line, 3 if the output couldn't be written, 4 if the track is too large to search, and
otherwise 0. If its reader goes away, as with `| head`, it ends quietly with 141.

## What's proved, and what's tested
Stet's compiler proves the statements below for every track, whenever the program gives an answer.
`stet prove --thorough` checks the proofs, and `stet test --thorough --scripts` runs the tests.

The track and the game:
- The paper, the speed limit, the start, the `beside` places, the walls and the checkpoints are what
  the file's lines say, with the checkpoints in the file's order. Nobody lines up on a wall or off
  the paper.
- A wall or a run never takes points from beyond a line that begins with `#`. Finding which line
  each point is on is only tested.
- A move counts as touching a wall exactly when the two have a point in common.
- A move counts just those checkpoints that it crosses in order and from behind, and no run finishes
  without crossing them all in order. "Behind" is the side from which going in the checkpoint's
  direction leads to its line.

Par:
- The fastest run that's found from the start is legal, finishes, and takes exactly the start's par.
- No legal run beats the par for the place where it began. If a `beside` place is given no par of
  its own, no run from there beats the start's par, though it may be that none can match it.
- A track is only called impossible if no run finishes it from any place.

Marking:
- `mark` and `coach` only make a report if they've read at least one run, and it names every run
  that they've read.
- A run is judged if it begins at the start or at a `beside` place, and not otherwise. Its counter
  begins at rest there, with no checkpoints passed.
- Marking follows a student's own moves to the finish or the first illegal one, and gives the true
  reason why that one is illegal.
- The move that's blamed for a crash is the first after which it couldn't be avoided. There's always
  a move to suggest in its place, and it's the nearest safe one.
- The words "on par" or "2 over par" compare the student's turns with the fewest that are possible
  from their own place. Nobody is ever under par.

Coaching:
- A run is coached from where it began, and the par that's given for that place is exactly its own,
  unless no run can finish from there. A place with no line of its own is given the start's.
- The move that's said to spoil a run is the first that's illegal or leaves no way to finish. Each
  move before it is blamed for exactly the turns that it lost. A finished run's losses add up to its
  turns over par.
- A better move is legal and loses nothing, and is the nearest such move.
- Every coached run that didn't finish gets a best finish. Put after the student's moves up to
  there, it finishes in the turns stated, and nothing from there is faster. If a move spoiled the
  run, the best finish begins with the better move.
- "Nearest" is measured, and ties between moves are settled, as NOTES.md says. That goes for marking
  too.

Braking, which is worked out only for runs from the start, and not from a `beside` place:
- The braking places that are found are exactly those where a fastest run has to begin braking. With
  `--velocity`, they're exactly those where a run can arrive at that velocity and has to brake.
- A counter that's safe without shrinking either part of its move is never said to have to brake.

It's also proved that making sense of a file's text, and working out what `solve` and `mark` print,
never stop with an internal error (a panic). They can still run out of memory.

Apart from the rule about `#`, the proofs start from a file's words and numbers. They stop at the
answers. These are only tested:
- Splitting a file into lines and words, whichever way its lines end, reading its numbers and
  students' runs, and that a file with no mistake in it is accepted.
- Passing each run to the proved code, and putting each answer under the right student's name.
- Which par lines are printed, the rest of the reports' wording, and the exit codes.
- `coach`'s totals for the class.
- That a student's picture is of the run that was named, and agrees with `coach`. Both get their
  coaching from the same proved code, but drawing it isn't proved.
- That a braking picture has a disk at each place that was found, with the lowest speed, and shows
  the fastest run and the checkpoints.
- That every number is wholly inside its picture, by the widths of DejaVu Sans.
- That `coach` and `draw` don't panic.
- That the searches end, and that `par` keeps within its memory limit or stops with exit code 4.

The proofs rest on the game's rules as the `spec fn`s in src/ state them. As a check on those,
test/model.py compares every command with an independent model, on 200 random tracks, each with and
without a `beside` line. test/readme.py runs the examples on this page.
