# Notes

## Open questions
- Should a place whose par equals the start's get a line, when a third place beats them both? The
  heading then says "Par from the start is 4 turns.", and a student in that lane has to take it as
  theirs too (rule 16). The owner asked for lines only for faster and slower places, so it gets none.

## Rules that must always hold
1. No legal run beats the par that's stated for the place where it began, and a track is only called
   impossible if no run finishes it from any place.
2. The run that's printed is legal, finishes, and takes exactly the start's par.
3. A move is legal only if all of it stays clear of the walls. Touching one, even at a corner, is a
   crash, and a move that touches none is never called a crash into a wall.
4. Checkpoints count only in order and in the right direction, even when one move crosses several.
5. A student is told that a crash could no longer be avoided only if that's so, and the move that's
   named is the first such move.
6. A place is noted or drawn for braking only if a shorter move avoids a crash there and nothing
   else does. None is left out, on any of the fastest runs or at the chosen velocity.
7. A suggested move is legal and safe. "Over par" is the student's turns less par from the place
   where they began.
8. A job that needs too much memory is stopped, and gives no answer. It never calls the track
   impossible.
9. `mark` and `coach` never exit with 0 without reporting on at least one run.
10. A move is blamed for exactly the turns that it lost, so a finished run's losses add up to its
    turns over par.
11. A better move is legal and loses nothing. A best finish, put after the student's moves up to
    there, finishes in the turns stated, and nothing from there is faster.
12. A student's picture and `coach` agree.
13. A run is marked and coached from the place where it really began.
14. A `#` at the very start of a wall or run never gives its points to another.
15. A file means the same whichever way its lines end.
16. A coached student is told the par from their own place, if it has one.

## Other rules
- A diagonal change is "one square". The two parts of the velocity may each change by one, so there
  are nine choices on a turn.
- Speed is the larger of the squares moved across and the squares moved up or down, in the limit,
  the table, the marks and the number on a disk. A move of 4 across and 3 up has speed 4, and not 5.
- Braking is any move that's shorter than the last one. Length is measured along the move, and is
  compared exactly. So 4,4 to 3,4 is braking, but 3,2 to 2,3 and 4,4 to 3,5 aren't.
- A counter has to brake where a crash can still be avoided, but only by braking on the very next
  move. That begins where it's needed and wasn't a turn before. It depends on the velocity as well
  as the place, so the picture shows it for the fastest runs, or for a velocity that's chosen.
- `--velocity` shows any run's braking, even one that has missed a checkpoint. So there may be disks
  just before the finish, where a counter that's about to finish needn't brake.
- A counter needn't be able to stop after the finish. The finishing move has to be clear of the
  walls to its end, and then the race is over.
- Landing on a checkpoint from behind it counts. Setting off from it doesn't, so a start line can
  also be the finish line.
- A slanted checkpoint counts any move from behind it, which is the side from which going straight
  in its direction leads to the line. So one that's marked `right` can be crossed by a move that
  heads down and to the left.
- If one move reaches two checkpoints at the same instant, only the first counts.
- A track gives the size of its paper, and leaving the paper is a crash, so it needs no outer wall.
- Very large open paper needn't work. A job on it may be stopped for memory.
- If several runs tie for par, the one that's printed is the same each time.
- Crossing a checkpoint backward or out of turn is legal, and changes nothing.
- A wall is only its outline. Walls may overlap, cross themselves or run off the paper.
- A start or a `beside` place that's on a wall or off the paper is a mistake in the track. So is a
  checkpoint whose direction runs along its line, a `beside` line with no points, or a second one.
- A place that can beat the start's par gets a line of its own, such as "Par from 1,3 is 4 turns.",
  in every report and picture. The line above it then says "from the start". A slower place gets such
  a line from `mark` if a run finished from there, and from `coach` or in a student's picture if a run
  that's reported on began there. They're in the track's order.
- If only a `beside` place can finish, `solve` says so and gives its par, but has no run to show, and
  exits with 1.
- In both files, `#` always begins a comment. So a name can't have a `#`, and a run that's named
  `#1` is put aside without a word, if it's on one line and the file has other runs.
- A runs file with no run in it, even an empty one, is a mistake: `mark`, `coach` and `draw --runs`
  print nothing on standard output, and exit with 2. A mistake in the track is reported ahead of it.
- Marking ignores any points after the finish or the first illegal move.
- A move that changes the velocity too much or goes over the limit has broken a rule, and isn't a
  crash, even if it also touches a wall.
- A run that doesn't begin at the start or at a `beside` place isn't marked, but the others are. A
  line that can't be read stops the whole command.
- A run that stops short or breaks a rule is also told if a crash had become certain before that.
- The safe move that's suggested is the one that ends nearest to the student's own, counting squares
  across plus squares up or down. A tie is settled by the change that the move makes to the
  velocity, in this order: none, right, up, left, down, up and right, up and left, down and left,
  down and right.
- If fastest runs begin braking at one place from several speeds, its disk shows the lowest.
- A checkpoint that's off the paper isn't a mistake in the file. It makes the track impossible.
- `mark` and `draw` work on a track that can't be finished, and say that it can't.
- A file that's larger than 40% of the memory limit isn't read, and gets exit code 2.
- The picture shows only the part of a checkpoint that's on the paper. Its number is in the square
  just behind the middle of that part, and numbers that share a square are listed together. Every
  picture grows to the left or the right as far as it must to hold its numbers, in a wide font.
- A run's best finish is its moves so far, plus the fewest turns in which it could still finish. A
  move loses the turns that it adds to that, and spoils the run if it's illegal or leaves no way to
  finish. So a counter that can only circle forever is safe for `mark`, but spoiled for `coach`.
- The better move is the legal one that loses nothing and ends nearest to the student's own, with
  nearness and ties as for a safe move. A best finish begins with it after a spoiling move, and each
  of its other moves is the first, in the order for ties, that loses nothing.
- `coach` judges no move after the one that spoils a run. But the run's first line is `mark`'s, so it
  may tell of a later crash, and the picture goes on to that crash.
- In the class's totals, a move counts toward the checkpoint that was next when it began. A spoiling
  move loses no turns, and a run that only stops short isn't spoiled.
- On a track that can't be finished, `coach` prints just what `mark` does, and a student's picture
  has their moves but no cross. If just some places can't finish, a run from one of them gets
  `mark`'s paragraph and a line that says so, which is in its picture too. It adds nothing to the totals.
- `--runs` and `--name` need each other, and can't go with `--velocity`. The name has to be that of
  exactly one run, with the same capitals. As in the file, extra spaces in it don't count.
- A student's picture adds up the turns lost by moves that end at one point. The cross is at the end
  of the spoiling move, even beyond a wall. Any move that leaves the paper is drawn only to the edge,
  and its cross is there.
- A student's picture always has the track, shaded as seen from the start. Its square is where the
  run began, or at the start if the run isn't marked. Its key lists only what's drawn, and it grows
  wider to fit a long name.
