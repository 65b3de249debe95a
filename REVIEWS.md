# Reviews

## 2027-01-08, after PR marks

I read the code and its claims, and ran about 160 small notebooks through the built program: PR marks,
misses and help across line breaks, lead-ins, plus sets, routines, units, dates, and the limits that
README.md names. 400,000 random lines caused no panic in reading. The notebook was never overwritten,
by its own name, a link or standard input. 6,000 sessions that all differ took about 6 seconds.

Each input below follows a line `3/4/19`, and " / " separates lines. Each converts with exit code 0,
unless it's said to be refused.

### Bugs, worst first

1. **An earlier lift that he mentions becomes a set of that day.** `squat 385x1 (PR was 405x1)`
   - Right: one set, or a refusal, as for `(PR is 405x1)` and `(old PR 395x1)`. Rule 1 in NOTES.md
     says that every set in the file is one that he did.
   - Got: a 405x1 too, with `"is_record": true`, and the template "squat 2x1". The line is only
     listed under "Comments". `squat 405x1 PR (was 395x1)` likewise adds a 395x1, and
     `squat 315x5 (was 305x5)` adds a 305x5 without listing the line at all.

2. **An effort rating becomes a set.** `squat 405x1, 9 RPE`
   - Right: one single that's a record, as with `RPE 9`, or a refusal, as for `315 3x5, 8 RPE`
     (rule 1).
   - Got: 405x1 and a completed 405x9, and the template "squat 1/9". Neither counts for records. The
     line is under "Words that weren't understood", which doesn't say that a set was added.

3. **The line that README.md tells him to write makes a raw lift assisted.**
   `bench 225x5` / `slingshot 315x3, raw 335x1`
   - Right: the 335 is completed and a record, and the 225 is a warmup, as when this is on one line
     or on three. README.md's table of refusals gives these very words, for this very place, as the
     way to say that the 335 was raw.
   - Got: the 335 has `"outcome": "assisted"` and is no record, even with `PR` after it. The 225
     becomes work and a record. `spotted 315x1, no spot 335x1` there does the same, and
     `chains 315x1, no chains 335x1` loses the record too.

4. **Announcing a slingshot set takes the record from the raw set before it.**
   `bench 315x1, then slingshot` / `slingshot 365x1`
   - Right: the 315 is completed and a record, as in `bench 315x1, then slingshot 365x1`, or else a
     refusal (rule 8). A plain `365x1` on the second line is refused with "Write that here too", so
     the program's own advice leads to this input.
   - Got: the 315 is assisted and no record. `bench 315x1, slingshot:` as the first line does the same.

5. **One set at a weight of 20 becomes twenty sets.** `units kg` / `squat empty bar 20x10, 60x5`
   - Right: two sets, or a refusal, as for `squat bar 45x10` in pounds (rule 1).
   - Got: 21 sets, and the line isn't listed. `incline db press 20x10 at 45 degrees` gives twenty
     sets with 45 lb, and `curl set 1 20x10` gives twenty with 1 lb.

6. **A single that he made is lost to the miss after it.** `squat 405x1 and a miss`
   - Right: one completed rep, or a refusal (rules 1 and 5).
   - Got: one missed set with 0 reps, and the line isn't listed. `squat 405x1 + miss` does the same.
     So does `squat 405x1 missed, then got it`, though that's under "Comments".

### For the owner to decide

These follow README.md or NOTES.md, and some were settled before, but each could hurt.

A lift that was missed or helped can be a record, despite rule 3's "wherever I break the line":
- `squat 405x1` / `missed, 315x5` makes the 405 a record and gives the 315 no reps. On one line, the
  405 is the miss.
- `squat 385x1, then missed` / `405x1` makes the 385 a miss and the 405 a record.
  `squat 405x1` / `415x1` / `425x1 all missed` makes the 405 and the 415 records. Neither is
  reported, and both are refused with commas in place of the line breaks.
- `bench 225x5, slingshot` / `315x1` and `bench 315x1 - slingshot - 365x1` give the slingshot to the
  lighter set, and the record to the heavier.
- `pullups 3x8 w/ band PR` and `rev band bench 405x1 PR` make records, though those bands help.

A record is lost or misplaced:
- `405x1 PR :)`, `405x1 *PR*`, `315x8 for a PR`, `405x1 all time PR` and `315 3x5, last set PR` are
  no records, even where the set alone would be one. They're under "Words that weren't understood".
- `deadlift new PR 455x1` is an exercise called "deadlift new". `new PR 455x1` on a line of its own
  makes one called "new", which takes the lines below it, as `got 405x1` and `did 405x1` do.
- `bench slingshot 315x3` / `raw 335x1 PR` makes the 335 assisted, since gear beside a name covers
  the lines below it even after `raw`.
- `315x1 slingshot PR` is no record, though the ticket says "whatever gear I used". This is the open
  question in NOTES.md.

Sets get the wrong date:
- `8/10 felt good` or `10/10/10` moves the sets below it to August 10 or to 2010. `Mar 5 1930` is in
  1930.
- `# 3/6/19` is a note, so that day's sets join the session above.

Sets get the wrong weight or reps:
- `curl 20x10, 25, 30` gives records of 20x25 and 20x30, and `900x10,1,100x10` is three sets.
  `pullups 15x3` has 15 lb added. In `squat 60x5` / `100kg x5`, the 60 is pounds. None is reported.
- `squat 315x8 then failed` has no completed reps, and `405x1 no lift` has one. Both are reported.
- `340x5+ 225x10` and `340x5+ - 225x10` lose their plus in silence. `340x5+ PR` is a record of five
  reps, with no assumption listed.
