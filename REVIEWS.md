# Reviews

## 2027-01-09, of 6fac72a
No bug was found.

### What was tried
- test/model.py, on 600 new tracks with larger paper and up to four checkpoints. All matched.
- Every command on 1,200 odd tracks: corners at the edge of the number range, places on the paper's
  edge, moves far off it, repeated laps, shuffled lines, CR LF and a byte-order mark. Nothing
  panicked, and each picture was valid XML. On the 578 with no `beside` line, every output and exit
  code was the same as before that line was added (27bd589).
- Odd numbers and `beside` lines, and names with colons, markup, control characters or other scripts.
- Files that were cut short, doubled, swapped, linked, fed in slowly, or were `par`'s own output. A
  slow reader, a full disk and a closed standard output.
- Three lanes on narrow and open A3 tracks, and a sprint on 200 by 150, for time and memory.

No picture was looked at, since there was no SVG renderer. They were only read back as XML.

### For the owner to decide
README.md or NOTES.md allows each of these, but they could hurt a user. The worst is first.

1. **A `#` on only the first line of a run or a wall gives its other lines to the one above,** with
   no warning and exit code 0. README.md warns of this for runs, but not for walls.
   - In examples/kidney.track, put a `#` before `wall 8,8.5` to take the island away. Its second line
     joins the outer wall, and par is 25. With the island really gone, it's 24.
   - On the ticket's bend.track, this file gets "Ada: finished in 5 turns, on par.", though Ada made
     two moves:

         Ada: 1,2 2,2 4,2
         #Bo: 1,2 2,2 4,2
           7,3 10,5 12,7

2. **A student in a slower lane who doesn't finish is shown a par that they couldn't have made.**

       paper 12,2
       limit 3
       start 4,1
       beside 0,1
       checkpoint 10,0 10,2 right

   For `Bo: 0,1 1,1 3,1`, `coach` and Bo's picture say "Par is 3 turns." and give a best finish of
   5 turns in all, with no move to blame. Par from 0,1 is 5, but nothing says so.

3. **A `beside` place on the wrong side of a wall is accepted, and only coaching a run from it says
   so.** Add `beside 12,3 12,9` to examples/kidney.track, where 12,9 is inside the island. `solve`
   and `mark` say just "Par is 33 turns.", and a run from there "didn't finish".

   Such a place can also add far more than the ticket's "about as much time as the start takes":

       paper 200,150
       limit 20
       start 100,3
       wall 6,6 194,6 194,144 6,144
       checkpoint 194,75 200,75 up
       checkpoint 0,75 6,75 down
       checkpoint 100,0 100,6 right

   `solve` takes 0.5 s and 82 MB, or 0.7 s with `beside 100,5`. With `beside 100,7` it takes 13 s and
   1.3 GB, and under `STET_MEMORY=1G` it stops with exit code 4 and suggests smaller paper.

4. **`--velocity` leaves out runs from `beside` places, and its caption doesn't say so.** The ticket
   asks for runs from the start, but a student in another lane could be misled.

       paper 9,1
       limit 3
       start 3,0
       beside 0,0
       wall 0,1 9,1
       checkpoint 1,0 1,1 left

   `draw --velocity 3,0` says "There's nowhere that a counter with velocity 3,0 has to brake, and
   still can." The run `0,0 1,0 3,0 6,0` has to brake at 6,0.

5. **A student can be left out without a word.** A run that's named `#1` is skipped if the file has
   other runs. In a file whose lines end with CR alone, so is every run after the first comment.
