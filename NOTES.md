# Notes

## Rules that must always hold
1. No legal run beats the par that's stated for the place where it began, and a track is only called
   impossible if no run finishes it from any place.
2. The run that's printed is legal, finishes, and takes exactly the start's par.
3. A move is legal only if all of it stays clear of the walls. Touching one, even at a corner, is a
   crash, and a move that touches none is never called a crash into a wall.
4. Checkpoints count only in order and in the right direction, even when one move crosses several.
5. A student is told that a crash could no longer be avoided only if that's so, and the move that's
   named is the first such move.
6. A place is noted or drawn for braking only if a shorter move avoids a crash there and nothing
   else does. None is left out, on any of the fastest runs or at the chosen velocity.
7. A suggested move is legal and safe.
8. A job that needs too much memory is stopped, and gives no answer. It never calls the track
   impossible.
9. `mark` and `coach` never exit with 0 without reporting on at least one run.
10. A move is blamed for exactly the turns that it lost, so a finished run's losses add up to its
    turns over par.
11. A better move is legal and loses nothing. A best finish, put after the student's moves up to
    there, finishes in the turns stated, and nothing from there is faster.
12. A student's picture and `coach` agree.
13. A run is marked and coached from the place where it really began. "Over par" is the student's
    turns less the par from there.
14. A `#` at the very start of a wall or run never gives its points to another.
15. A file means the same whichever way its lines end.
16. A coached student is told the par from their own place, if it has one. A place whose par equals
    the start's gets no line of its own, so the start's line gives its par.

## Other rules
These are the rules that neither SPEC.md nor README.md gives.

The game:
- A counter needn't be able to stop after the finish. The finishing move has to be clear of the
  walls to its end, and then the race is over.
- Crossing a checkpoint backward or out of turn is legal, and changes nothing. Setting off from its
  line doesn't count, so a start line can also be the finish line. If one move reaches two
  checkpoints at the same instant, only the first counts.
- A slanted checkpoint counts any move from behind it. So one that's marked `right` can be crossed
  by a move that heads down and to the left.
- A wall is only its outline. Walls may overlap, cross themselves or run off the paper.

Files and the command line:
- A start or a `beside` place that's on a wall or off the paper is a mistake in the track. So is a
  checkpoint whose direction runs along its line, a `beside` line with no points, or a second one.
  A checkpoint that's off the paper isn't a mistake, but it makes the track impossible.
- A mistake in either file stops the whole command, with nothing on standard output. One in the
  track is reported ahead of one in the runs.
- A run that's named `#1` is put aside without a word, if it's on one line and the file has other
  runs.
- `--runs` and `--name` need each other, and can't go with `--velocity`. The name has to have the
  same capitals as in the file. Extra spaces in it don't count in either place.

Memory:
- A file that's larger than 40% of the memory limit isn't read, and gets exit code 2.
- A track with a checkpoint that's wholly beyond one edge of the paper is called impossible at once.
- Under `ulimit -v`, the limit is only about a third of what that allows. If memory runs out anyway,
  as when other programs are using it, `par` ends with "stopped: Memory" and exit code 102, or the
  system kills it.

Par:
- If several runs tie for par, the one that's printed is the same each time.
- The lines for places with a par of their own are in the track's order. The line above them says
  "from the start" if any of them beats it.
- If only a `beside` place can finish, `solve` says so and gives its par, but has no run to show.
- `mark` and `draw` work on a track that can't be finished, and say that it can't.

Marking and coaching:
- A run that doesn't begin at the start or at a `beside` place isn't marked, but the others are.
- Any points after the finish or the first illegal move are ignored.
- A move that changes the velocity too much or goes over the limit has broken a rule, and isn't a
  crash, even if it also touches a wall.
- `mark` also tells a run that stops short or breaks a rule if a crash had become certain before that.
- The safe move or the better move that's suggested is the one that ends nearest to the student's
  own, counting squares across plus squares up or down. A tie is settled by the change that the move
  makes to the velocity, in this order: none, right, up, left, down, up and right, up and left, down
  and left, down and right. Apart from a better move that it begins with, each move of a best finish
  is the first in that order that loses nothing.
- A counter that can only circle forever is safe for `mark`, but spoiled for `coach`.
- `coach` judges no move after the one that spoils a run. But the run's first line is `mark`'s, so it
  may tell of a later crash, and the picture goes on to that crash.
- In the class's totals, a spoiling move loses no turns, and a run that only stops short isn't
  spoiled. A run from a place that's cut off from the finish adds nothing.

Pictures:
- `--velocity` shows the braking even of a run that has missed a checkpoint. So there may be disks
  just before the finish, where a counter that's about to finish needn't brake.
- If fastest runs begin braking at one place from several speeds, its disk shows the lowest.
- A picture shows only the part of a checkpoint that's on the paper. Its number is in the square just
  behind the middle of that part, and numbers that share a square are listed together.
- A picture grows to the left or the right as far as it must to hold its numbers, in a wide font. A
  student's also grows to fit a long name.
- A student's picture always has the track, shaded as seen from the start. Its square is where the
  run began, or at the start if the run isn't marked. Its key lists only what's drawn.
- A yellow disk adds up the turns lost by all the moves that end there. The cross is at the end of
  the spoiling move, even beyond a wall. Any move that leaves the paper is drawn only to the edge,
  and its cross is there. A run that had no way to finish from its place gets no cross.
