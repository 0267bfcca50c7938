# Reviews

## 2027-01-09, of 6fac72a
No bug was found.

### What was tried
- test/model.py, on 600 new tracks with larger paper and up to four checkpoints. All matched.
- Every command on 1,200 odd tracks: corners at the edge of the number range, places on the paper's
  edge, moves far off it, repeated laps, shuffled lines, CR LF and a byte-order mark. Nothing
  panicked, and each picture was valid XML. On the 578 with no `beside` line, every output and exit
  code was the same as before that line was added (27bd589).
- Odd numbers and `beside` lines, and names with colons, markup, control characters or other scripts.
- Files that were cut short, doubled, swapped, linked, fed in slowly, or were `par`'s own output. A
  slow reader, a full disk and a closed standard output.
- Three lanes on narrow and open A3 tracks, and a sprint on 200 by 150, for time and memory.

No picture was looked at, since there was no SVG renderer. They were only read back as XML.

### For the owner to decide
README.md or NOTES.md allows each of these, but they could hurt a user. The worst is first.

1. **A `#` on only the first line of a run or a wall gives its other lines to the one above,** with
   no warning and exit code 0. README.md warns of this for runs, but not for walls.
   - In examples/kidney.track, put a `#` before `wall 8,8.5` to take the island away. Its second line
     joins the outer wall, and par is 25. With the island really gone, it's 24.
   - On the ticket's bend.track, this file gets "Ada: finished in 5 turns, on par.", though Ada made
     two moves:

         Ada: 1,2 2,2 4,2
         #Bo: 1,2 2,2 4,2
           7,3 10,5 12,7

2. **A student in a slower lane who doesn't finish is shown a par that they couldn't have made.**

       paper 12,2
       limit 3
       start 4,1
       beside 0,1
       checkpoint 10,0 10,2 right

   For `Bo: 0,1 1,1 3,1`, `coach` and Bo's picture say "Par is 3 turns." and give a best finish of
   5 turns in all, with no move to blame. Par from 0,1 is 5, but nothing says so.

3. **A `beside` place on the wrong side of a wall is accepted, and only coaching a run from it says
   so.** Add `beside 12,3 12,9` to examples/kidney.track, where 12,9 is inside the island. `solve`
   and `mark` say just "Par is 33 turns.", and a run from there "didn't finish".

   Such a place can also add far more than the ticket's "about as much time as the start takes":

       paper 200,150
       limit 20
       start 100,3
       wall 6,6 194,6 194,144 6,144
       checkpoint 194,75 200,75 up
       checkpoint 0,75 6,75 down
       checkpoint 100,0 100,6 right

   `solve` takes 0.5 s and 82 MB, or 0.7 s with `beside 100,5`. With `beside 100,7` it takes 13 s and
   1.3 GB, and under `STET_MEMORY=1G` it stops with exit code 4 and suggests smaller paper.

4. **`--velocity` leaves out runs from `beside` places, and its caption doesn't say so.** The ticket
   asks for runs from the start, but a student in another lane could be misled.

       paper 9,1
       limit 3
       start 3,0
       beside 0,0
       wall 0,1 9,1
       checkpoint 1,0 1,1 left

   `draw --velocity 3,0` says "There's nowhere that a counter with velocity 3,0 has to brake, and
   still can." The run `0,0 1,0 3,0 6,0` has to brake at 6,0.

5. **A student can be left out without a word.** A run that's named `#1` is skipped if the file has
   other runs. In a file whose lines end with CR alone, so is every run after the first comment.

## 2027-01-09, of 951b57b
This one looked where the review above didn't. It found no wrong answer, and one cosmetic bug. The
five questions above are still open.

### What was tried
- 17 pictures, rendered with librsvg in DejaVu Sans and looked at: the kidney, a figure of eight, a
  slalom, up to ten laps, walls that overlap, cross themselves or run off the paper, wide and Arabic
  names, and runs that stand still, leave the paper or aren't marked.
- 90 runs in three lanes on five of those tracks. Each got the same coaching in a class as it did
  alone with the start moved to its place. The totals added up, and each picture's disks summed to
  `coach`'s losses. Swapping x and y swapped the braking disks, with and without `--velocity`.
- Every hundredth from -11 to 10.99 as a wall's corner. Each was drawn where it was written.
- Negative, repeated and misplaced options, and files in Latin-1 or UTF-16, which are refused.
- Ctrl-C, SIGTERM, SIGHUP, and stopping and resuming, in the middle of a search.
- Nine memory limits from 64M to 1700M. Each gave exit code 4, and used at most 85% of its limit.
- An A3 sheet with ten laps, 48 checkpoints or 4,000 corners. The slowest command took 28 s.

### Bugs
1. **Cosmetic: on a race of many laps, a checkpoint's numbers can run off the picture.** `draw` this,
   with the three checkpoint lines listed ten times:

       paper 20,14
       limit 4
       start 10,1
       wall 2,3 18,3 18,11 2,11
       checkpoint 18,7 20,7 up
       checkpoint 0,7 2,7 down
       checkpoint 10,0 10,3 right

   NOTES.md says that numbers that share a square are listed together, so the left checkpoint should
   read "2,5,8,11,14,17,20,23,26,29". That's in the SVG's text, but the picture's edge cuts it to
   "5,8,11,…", and no checkpoint 2 can be seen. How much is lost depends on the font.

### For the owner to decide
1. **`--name` can refuse a name that looks just like the one that `mark` prints.** It says "no run is
   named" and exits with 2, so nobody gets a wrong picture.
   - Join two runs files with `cat`, where the second begins with a byte-order mark and then
     `Cy: 12,4 13,4`. The mark becomes an unseen part of the name, and `--name Cy` is refused.
   - `--name José`, with é as one character, is refused if the file has an e and a separate accent.

2. **More checkpoints on the same course cost as much as more laps.** README.md gives 4 s and 300 MB
   for three laps of an A3 sheet, but doesn't say that this is with four checkpoints to a lap. With 16
   to a lap on test/large.py's walls, par is still 87, but `solve` takes 12 s and 1 GB, and `coach`
   takes 28 s and 1.5 GB. The message for too little memory doesn't suggest fewer checkpoints.

3. **A wall along the paper's edge is hard to see.** With `wall 3,0 9,0`, it's only a little darker
   than the rest of the edge, where a counter may drive. A student's picture then shows a crash with
   no plain cause.
