# Reviews

## 2027-01-08, after PR marks

I read the code and its claims, and ran about 160 small notebooks through the built program: PR marks,
misses and help across line breaks, lead-ins, plus sets, routines, units, dates, and the limits that
README.md names. 400,000 random lines caused no panic in reading. The notebook was never overwritten,
by its own name, a link or standard input. 6,000 sessions that all differ took about 6 seconds.

Each input below follows a line `3/4/19`, and " / " separates lines. Each converts with exit code 0,
unless it's said to be refused.

### Bugs, worst first

Bugs 1 to 3 have since been fixed.

1. **An earlier lift that he mentions becomes a set of that day.** `squat 385x1 (PR was 405x1)`
   - Right: one set, or a refusal, as for `(PR is 405x1)` and `(old PR 395x1)`. Rule 1 in NOTES.md
     says that every set in the file is one that he did.
   - Got: a 405x1 too, with `"is_record": true`, and the template "squat 2x1". The line is only
     listed under "Comments". `squat 405x1 PR (was 395x1)` likewise adds a 395x1, and
     `squat 315x5 (was 305x5)` adds a 305x5 without listing the line at all.

2. **An effort rating becomes a set.** `squat 405x1, 9 RPE`
   - Right: one single that's a record, as with `RPE 9`, or a refusal, as for `315 3x5, 8 RPE`
     (rule 1).
   - Got: 405x1 and a completed 405x9, and the template "squat 1/9". Neither counts for records. The
     line is under "Words that weren't understood", which doesn't say that a set was added.

3. **The line that README.md tells him to write makes a raw lift assisted.**
   `bench 225x5` / `slingshot 315x3, raw 335x1`
   - Right: the 335 is completed and a record, and the 225 is a warmup, as when this is on one line
     or on three. README.md's table of refusals gives these very words, for this very place, as the
     way to say that the 335 was raw.
   - Got: the 335 has `"outcome": "assisted"` and is no record, even with `PR` after it. The 225
     becomes work and a record. `spotted 315x1, no spot 335x1` there does the same, and
     `chains 315x1, no chains 335x1` loses the record too.

4. **Announcing a slingshot set takes the record from the raw set before it.**
   `bench 315x1, then slingshot` / `slingshot 365x1`
   - Right: the 315 is completed and a record, as in `bench 315x1, then slingshot 365x1`, or else a
     refusal (rule 8). A plain `365x1` on the second line is refused with "Write that here too", so
     the program's own advice leads to this input.
   - Got: the 315 is assisted and no record. `bench 315x1, slingshot:` as the first line does the same.

5. **One set at a weight of 20 becomes twenty sets.** `units kg` / `squat empty bar 20x10, 60x5`
   - Right: two sets, or a refusal, as for `squat bar 45x10` in pounds (rule 1).
   - Got: 21 sets, and the line isn't listed. `incline db press 20x10 at 45 degrees` gives twenty
     sets with 45 lb, and `curl set 1 20x10` gives twenty with 1 lb.

6. **A single that he made is lost to the miss after it.** `squat 405x1 and a miss`
   - Right: one completed rep, or a refusal (rules 1 and 5).
   - Got: one missed set with 0 reps, and the line isn't listed. `squat 405x1 + miss` does the same.
     So does `squat 405x1 missed, then got it`, though that's under "Comments".

### For the owner to decide

These follow README.md or NOTES.md, and some were settled before, but each could hurt.

A lift that was missed or helped can be a record, despite rule 3's "wherever I break the line":
- `squat 405x1` / `missed, 315x5` makes the 405 a record and gives the 315 no reps. On one line, the
  405 is the miss.
- `squat 385x1, then missed` / `405x1` makes the 385 a miss and the 405 a record.
  `squat 405x1` / `415x1` / `425x1 all missed` makes the 405 and the 415 records. Neither is
  reported, and both are refused with commas in place of the line breaks.
- `bench 225x5, slingshot` / `315x1` and `bench 315x1 - slingshot - 365x1` give the slingshot to the
  lighter set, and the record to the heavier.
- `pullups 3x8 w/ band PR` and `rev band bench 405x1 PR` make records, though those bands help.

A record is lost or misplaced:
- `405x1 PR :)`, `405x1 *PR*`, `315x8 for a PR`, `405x1 all time PR` and `315 3x5, last set PR` are
  no records, even where the set alone would be one. They're under "Words that weren't understood".
- `deadlift new PR 455x1` is an exercise called "deadlift new". `new PR 455x1` on a line of its own
  makes one called "new", which takes the lines below it, as `got 405x1` and `did 405x1` do.
- `bench slingshot 315x3` / `raw 335x1 PR` makes the 335 assisted, since gear beside a name covers
  the lines below it even after `raw`.
- `315x1 slingshot PR` is no record, though the ticket says "whatever gear I used". The owner has since
  decided that it stays so.

Sets get the wrong date:
- `8/10 felt good` or `10/10/10` moves the sets below it to August 10 or to 2010. `Mar 5 1930` is in
  1930.
- `# 3/6/19` is a note, so that day's sets join the session above.

Sets get the wrong weight or reps:
- `curl 20x10, 25, 30` gives records of 20x25 and 20x30, and `900x10,1,100x10` is three sets.
  `pullups 15x3` has 15 lb added. In `squat 60x5` / `100kg x5`, the 60 is pounds. None is reported.
- `squat 315x8 then failed` has no completed reps, and `405x1 no lift` has one. Both are reported.
- `340x5+ 225x10` and `340x5+ - 225x10` lose their plus in silence. `340x5+ PR` is a record of five
  reps, with no assumption listed.

## 2027-01-08, a second look at the same program

I looked where the review above didn't, with about 350 small notebooks: roles, titles, headings,
aliases, bodyweight lifts, gear that he went without, `--triple`, and finding templates. On 3,000
random notebooks, the weights and records agreed with a model written apart from the program. Other
encodings, swapped arguments and an output that's a link or a folder did no harm. 20,000 groups on
one line, or 20,000 lines in one session, took under a second.

The inputs are written as above. None of these bugs is among the six there, which still stand.

### Bugs, worst first

Bugs 1 and 2 have since been fixed.

1. **Of two lifts that are each marked as helped or missed, the first is a record.**
   `bench 315x1 - spotted 335x1 - spotted`
   - Right: both are assisted, or a refusal (SPEC.md, and rule 3). Unlike in `385x1, missed 405x1`,
     the second lift has its own word after it.
   - Got: the 315 is completed and a record, and the line isn't listed. Commas do the same, and so
     does `squat 405x1 - missed 405x1 - missed`.

2. **Saying that he warmed up turns his work into warmups.** `squat warmups, then 315 3x5`
   - Right: three working sets and a record, since they came after the warmups, or a refusal.
   - Got: three warmups, no record and the template "warmups only". The line isn't listed, and the
     same sets on a later day are no record either. `squat warm up, then 405x1` and
     `squat 315 3x5 + warmups` do the same. So does `squat 315 3x5, no warmup`, though that's under
     "Words that weren't understood".

3. **`--triple sets-reps` overrules what he spelled out.** `squat 315x3 reps x5`, with that option
   - Right: five sets of three, or a refusal (rule 1). The option is for bare numbers, and
     `315 x 5 reps x 3 sets` is read as written in spite of it.
   - Got: three sets of five, with a record of 315x5. `squat 405 for a single x3` gives one set, a
     record of 405x3. Neither line is listed.

4. **A title becomes sets.** `3/6 week 2 5x5` / `squat 315 5x5`
   - Right: five sets, or a refusal, as for `3/6 Week 1: 5x5` (rule 1).
   - Got: ten sets. Five are of an exercise "week" at 2 lb, one of them a record, and the template is
     "week 5x5, squat 5x5". Only those names in the report show it. `3/6 day 1 5x5` does the same.

5. **A slingshot on the last set makes the raw sets before it assisted.**
   `bench 315 3x5, last set slingshot`
   - Right: two completed sets and an assisted one, as with `last set helped`, or a refusal (rule 8).
   - Got: all three have `"outcome": "assisted"`, and none is a record. The line is under "Slingshot"
     and "Words that weren't understood". `315 3x5, spotted (last set)` marks all three too.

6. **Gear that he went without is taken as used.** `bench 315x1 without the slingshot`
   - Right: completed, as with `without slingshot`. NOTES.md says that such gear is only a comment.
   - Got: assisted, no record, and listed under "Slingshot". `315x1 no belt/spot` is assisted too,
     and is only under "Comments". `315x1 no bands/chains` loses its record to the chains.

7. **Added weight is taken for the whole load.** `squat bar x10, +50x5`
   - Right: 95 lb, or a refusal, as for `bar+50x5` (rule 1).
   - Got: a record of 50x5. `squat 315x5, +10 lb x8` gives a squat record of 10x8. Neither is listed.

8. **Singles become one long set.** `squat 315 for 3 singles`
   - Right: three sets of one, or a refusal, as for `405 3 singles` (rule 1).
   - Got: one completed 315x3, and the template "squat 1x3". `405 for 5 doubles` gives 405x5. They're
     no records, and are under "Words that weren't understood".

9. **Forced reps become another set.** `bench 225x8, 2 with help`
   - Right: one set, or a refusal, as for `225x8, 2 forced` (rule 1).
   - Got: 225x8 and 225x2, both assisted, and the template "bench press 8/2". The line isn't listed.
     If he did mean a second set, the first wasn't assisted.

10. **Coming back to an exercise keeps a session out of its template.** `squat 315x5` / `dl 405 5x5` /
    `3/6` / `squat 315x5` / `dl 405 5x5` / `3/8` / `squat 335x1` / `bench 225x5` / `squat 315x5` /
    `dl 405 5x5`
    - Right: one template. By README.md, 3/8 joins it, since it has all of its sets in order, and
      they're six of that day's eight.
    - Got: 3/8 has a template of its own.

### For the owner to decide

These follow README.md or NOTES.md, or could fairly have been wanted, but each could hurt.

A lift that was helped, or never done, can be a record:
- `3/6 skipped` / `squat 405x5` gives a record, as do the titles `next week` and `didn't lift`. The
  title `planned` is refused, and so is `3/6 skipped squat 405x5`. Likewise the title `slingshot` is
  refused, but below `3/6 slingshots`, `bench 365x1` is a record. Each is listed as a title.
- In `bench 225x3, slingshot 315x3, + chains 335x1 PR`, the 335 is a record, though the slingshot may
  still be on. `335x1 + chains PR` there is refused.

A session gets the wrong routine:
- With `squat 5/5/5+` and then `squat 5/3/1+` as routines, the day
  `squat 300x5, 340x3, 380x1+ got 4, 300 5x5` joins the first, by its back-off sets. The 380 is an
  extra set, and the 300 and 340 before it stay warmups. A 3/3/3+ day with such sets does the same.

A best lift is a warmup, and so no record, with nothing in the report to say so:
- The 315 in `squat 315x10, 365x1`, `bench 315x1, shirt 405x1` and `bench 315x1, 365x2 spotted`.
- All three sets of twelve in `pullups 3x12, bw+5x5`, since only the added weight is compared.

Others:
- In `squat warmup: 135x5, 225x3, 295x1` / `work: 315 3x5`, the 295 is work and a record.
- `3/6 Wed squat 335x5` is an exercise called "wed squat", so a later `squat 325x5` is a record.
- For `bench w/ 80 lb chains:` / `315x3`, the report shows just `315x3` under "Chains". The 80 lb is
  in neither the file nor the report.
- In `pullups bw x10` / `8/6`, the second line is a date with no sets, and leaves no trace.
