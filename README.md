# Par for Graph Paper Tracks

`par` finds the fewest turns around a race track that's drawn on graph paper, marks students' runs,
shows them where their turns went, and draws where braking has to begin. `stet build -o tmp/par`
builds it.

    tmp/par solve examples/kidney.track
    tmp/par mark examples/kidney.track examples/kidney.runs
    tmp/par coach examples/kidney.track examples/kidney.runs
    tmp/par draw examples/kidney.track --runs examples/kidney.runs --name Bo > tmp/bo.svg
    tmp/par draw examples/kidney.track > tmp/kidney.svg
    tmp/par draw examples/kidney.track --velocity 4,0 > tmp/kidney-4-0.svg

## The game
A counter starts at rest. On each turn it repeats its last move, and may change that by one square
across, one square up or down, or both. Its speed is the larger of the two parts of its move, and
can't go over the limit. It crashes if any part of a move touches a wall or leaves the paper.

A checkpoint counts when a move starts behind its line and reaches it between the posts or at one.
It has to come after the checkpoint before it, even within one move. The last one is the finish.

## A track

    paper 44,30       # squares across and up. 0,0 is the bottom left corner
    limit 6           # the highest speed
    start 12,4
    beside 12,3 12,5  # other places to line up. This line is optional
    wall 2,2 42,2 42,28 2,28
    wall 8,8.5 36,8.5
      36,22 8,22      # an indented line continues the one above
    checkpoint 36,15 42,15 up
    checkpoint 2,15 8,15 down
    checkpoint 12,2 12,8.5 right

A wall joins its corners in order, and the last to the first. One with two corners is a straight
fence. A checkpoint has two posts and the way to cross it: `right`, `left`, `up` or `down`. Corners
and posts may have two decimals, and no coordinate may be beyond 1,000,000.

Put checkpoints on the far side of a lap, or the fastest run will back over the finish line and
cross it again. For several laps, list them again.

To leave out a wall, put a `#` at the start of each of its lines. It's a mistake if a line whose
first character is `#` comes anywhere between an indented line and the line that it would continue.
So indent any comment that's in the middle of a wall. Blank lines and comments after a line's words
are allowed there too, and an indented line with only a comment is never a mistake. All of that also
goes for runs. In both files, a line may end with LF, CR LF or CR alone, in any mix.

## Marking
Each run is a name, a colon, where it began, and then where the counter was after each turn:

    Bo: 12,4 13,4 15,4 18,4 22,4 27,4 33,4 38,4 42,4

A name can't have a `#`, since that always begins a comment. Put one at the start of each of a run's
lines to leave it out. A file with no runs in it is a mistake.

`mark` says how far over par each run was, or what went wrong:

    Bo: crashed on move 8, with 0 of 4 checkpoints passed.
      The move from 38,4 to 42,4 touches a wall.
      After move 6, to 33,4, a crash could no longer be avoided.
      On move 6, going to 32,4 would have been safe.

A crash can be avoided as long as the counter can still stop, finish, or circle forever.

## Lining up side by side
A run may begin at the start or at any place on the `beside` line, at rest and with no checkpoints
passed. It's marked, coached and drawn from there, and its first line says so:

    Bo: finished in 35 turns, 2 over par. Began at 12,5.

A place that's nearer the finish, or farther from it, may have a different par. A run is always
measured against the par from its own place, so nobody gains or loses by where they were put. That
par is always stated if it beats the start's. `mark` states a slower one if a run finished from
there. `coach` and a student's picture state it if a run that they show began there, finished or not:

    Par from the start is 4 turns.
    Par from 9,0 is 2 turns.
    Par from 2,0 is 5 turns.

A place whose par equals the start's gets no line of its own, even when another place beats them both.

`solve` and the braking pictures show runs from the start, but they too name a place that beats it.
If a track has any place other than the start, both braking pictures end their captions with "Braking
is shown only for runs from the start."

## Coaching
A run's best finish is its moves so far, plus the fewest turns in which it could still finish.
Before its first move that's par from its place. A move loses as many turns as it adds to the best
finish, and spoils the run if it's illegal or leaves no way to finish.

`coach` reads the same files as `mark`, and lists those moves. The better move is the nearest legal
one that loses nothing. A run that didn't finish also gets a fastest way home, from its last move
that didn't spoil it:

    Ada: finished in 35 turns, 2 over par.
      Move 32, to 7,7, lost 2 turns. Better was 9,6.

    Bo: crashed on move 8, with 0 of 4 checkpoints passed.
      Move 6, to 33,4, left no way to finish. Better was 32,5.
      Best finish after move 5, for 33 turns in all: 32,5 36,7 39,10 …

The last paragraph totals the class. A move counts toward the checkpoint that was next when it began:

    Toward checkpoint 1: 0 turns lost, 2 runs spoiled.

`draw` with `--runs` and `--name` makes a picture to hand back to one student. Their moves are
purple, with the turns lost on yellow disks and a red cross on the move that spoiled the run. Better
moves are dashed, and the best finish is blue. Exactly one run has to have that name.

On a track that can't be finished, `coach` prints what `mark` does, and the picture has no coaching. If
only some places are cut off from the finish, that goes for the runs from them, with a line to say so.

## Braking
A counter has to brake if a move that's shorter than its last one avoids a crash, and nothing else
does. A move's length is measured along it, as by a ruler, and is compared exactly.

Speed is only the larger part of a move, so a counter can brake while its speed stays the same.
Going from velocity 4,4 to 3,4 is braking, since the move shrinks from about 5.7 squares to 5, but
the speed is 4 both times. Going from 3,2 to 2,3 isn't, since the length is the same. The limit, the
table, the marks and the number on a disk all use speed.

`solve` notes where braking has to begin on the run that it prints: where it's needed, and wasn't a
turn before. `draw` prints an SVG picture of the track and that run, with an orange disk wherever it
begins on any run that ties for par. With `--velocity`, the disks show everywhere that a counter
with that velocity has to brake, on any run from the start.

## Exit codes and sizes
The exit code is 1 if `solve` finds that no run finishes from the start, 2 for a mistake in a file or
the command line, 3 if the output couldn't be written, 4 if the track is too large to search, and
otherwise 0. If its reader goes away, as with `| head`, it ends quietly with 141.

The search keeps every position and velocity that it reaches in memory. The example takes a tenth of
a second. Three laps of an A3 sheet (84 by 60, limit 10, 400 corners) take about 4 s and 300 MB, and
one lap of 200 by 150 with limit 20 takes 12 s and 1 GB. A long race needs more, and so does a track
that can't be finished, since every possibility has to be tried, unless a checkpoint is wholly
beyond one edge of the paper. `--velocity` always tries them all, so it takes two or three times as
long on those laps, and on large open paper it can need too much memory even for a race of three
turns. An outer wall or a lower limit makes a search smaller.

`coach` makes one search for all the runs from a place, so 30 take little longer than one. That
search takes two or three times as long as `solve`'s on an A3 sheet, and a student's picture does
too. On large open paper it goes only as far as the runs need, but a student who speeds away from
the finish can make it try every possibility. On 224 by 150, that takes a minute and 4 GB.

Each place on the `beside` line adds one more search, however many students began there. With three
places in all, those three laps take about 10 s to solve or mark, 20 s to coach, and up to 420 MB.
Coaching a run from a place that's far from the finish, or cut off from it, takes as long as it would
if the start were there.

`par` stops with a message and exit code 4, and prints no answer, once it's using 80% of the
computer's memory. That can take several minutes. To stop sooner, or to leave more for other
programs, set a lower limit, as in `STET_MEMORY=2G tmp/par solve big.track`. Under `ulimit -v`, the
limit is only about a third of what that allows. If memory runs out anyway, as when other programs
are using it, `par` ends with "stopped: Memory" and exit code 102, or the system kills it.

## What's proved, and what's tested
These are proved for every track, whenever the program gives an answer.

The track and the game:
- The paper, the speed limit, the start, the `beside` places, the walls and the checkpoints are what
  the file's lines say, with the checkpoints in the file's order. Nobody lines up on a wall or off
  the paper.
- A wall or a run never takes points from beyond a line that begins with `#`. Finding which line
  each point is on is only tested.
- A move counts as touching a wall exactly when the two have a point in common.
- A move counts just those checkpoints that it crosses in order and from behind, and no run finishes
  without crossing them all in order. "Behind" is the side from which going in the checkpoint's
  direction leads to its line.

Par:
- The fastest run that's found from the start is legal, finishes, and takes exactly the start's par.
- No legal run beats the par for the place where it began. If a `beside` place is given no par of
  its own, no run from there beats the start's par, though it may be that none can match it.
- A track is only called impossible if no run finishes it from any place.

Marking:
- `mark` and `coach` only make a report if they've read at least one run, and it names every run
  that they've read.
- A run is judged if it begins at the start or at a `beside` place, and not otherwise. Its counter
  begins at rest there, with no checkpoints passed.
- Marking follows a student's own moves to the finish or the first illegal one, and gives the true
  reason why that one is illegal.
- The move that's blamed for a crash is the first after which it couldn't be avoided. There's always
  a move to suggest in its place, and it's the nearest safe one.
- The words "on par" or "2 over par" compare the student's turns with the fewest that are possible
  from their own place. Nobody is ever under par.

Coaching:
- A run is coached from where it began, and the par that's given for that place is exactly its own,
  unless no run can finish from there. A place with no line of its own is given the start's.
- The move that's said to spoil a run is the first that's illegal or leaves no way to finish. Each
  move before it is blamed for exactly the turns that it lost. A finished run's losses add up to its
  turns over par.
- A better move is legal and loses nothing, and is the nearest such move.
- Every coached run that didn't finish gets a best finish. Put after the student's moves up to
  there, it finishes in the turns stated, and nothing from there is faster. If a move spoiled the
  run, the best finish begins with the better move.
- "Nearest" is measured, and ties between moves are settled, as NOTES.md says. That goes for marking
  too.

Braking, which is worked out only for runs from the start, and not from a `beside` place:
- The braking places that are found are exactly those where a fastest run has to begin braking. With
  `--velocity`, they're exactly those where a run can arrive at that velocity and has to brake.
- A counter that's safe without shrinking either part of its move is never said to have to brake.

It's also proved that making sense of a file's text, and working out what `solve` and `mark` print,
never stop with an internal error (a panic). They can still run out of memory.

Apart from the rule about `#`, the proofs start from a file's words and numbers. They stop at the
answers. These are only tested:
- Splitting a file into lines and words, whichever way its lines end, reading its numbers and
  students' runs, and that a file with no mistake in it is accepted.
- Passing each run to the proved code, and putting each answer under the right student's name.
- Which par lines are printed, the rest of the reports' wording, and the exit codes.
- `coach`'s totals for the class.
- That a student's picture is of the run that was named, and agrees with `coach`. Both get their
  coaching from the same proved code, but drawing it isn't proved.
- That a braking picture has a disk at each place that was found, with the lowest speed, and shows
  the fastest run and the checkpoints.
- That every number is wholly inside its picture, by the widths of DejaVu Sans.
- That `coach` and `draw` don't panic.
- That the searches end, and that `par` keeps within its memory limit or stops with exit code 4.

The proofs rest on the game's rules as the `spec fn`s in src/ state them. As a check on those,
test/model.py compares every command with an independent model, on 200 random tracks, each with and
without a `beside` line.
