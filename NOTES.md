# Notes

## Open questions
None.

## Rules that must always hold
1. Every set that I wrote down comes out once, with its date, its weight and the reps that I completed. Every set in the file is one that I did, in the unit that I meant.
2. Every session belongs to a template, and that template has no set that I didn't perform that day.
3. A lift that I missed, or was helped with, is never a personal record, whichever lead-in stands beside it, and wherever I break the line.
4. A weight is converted once, straight from what I wrote. If it's already in the app's unit, it doesn't change.
5. Nothing is dropped in silence. What the app can't record is reported, and a line that can't be read stops the conversion.
6. My notebook is never overwritten, and the app's file is never left half written.
7. A lead-in never changes a set's exercise, weight, reps, role or outcome, or whether it's a record.
8. Adding a slingshot set after my raw sets never takes a record from them.
9. Naming a routine changes nothing about a set, except to turn a warmup into work.
10. A named template never has a set that I didn't perform that day.
11. Routines and plus sets change nothing in the file or the report of a notebook that has neither.
12. A PR mark changes nothing in the file but whether its own set is a record.
13. A notebook with no PR in it gives the same file as it did before there were PR marks.
14. Ending one kind of help or gear never makes a record of an earlier set, or of one that still has other help.

## Other rules
- "Last one missed" is the last rep, and the report lists each such line. `--last-one set` makes it the last set.
- `315x5x3` is weight, reps, sets. `--triple sets-reps` reads it the other way. `3x5x315` ends with its weight: the last number has a unit, is over 30, or is over 10 after a first that's 12 or less.
- A session may not skip part of its template, so a day that's cut short gets a shorter one.
- A missed set was performed. It may stand for a set of the template, and shows as a deviation.
- An app that works out records for itself has to respect `counts_for_records`.
- A line that could be read two ways is refused. So is a line of bare words, a weight with no reps, a percentage, `bar+50x5`, `bw - 30x5` and `315 5 x 3 sets`.
- "Plan", "goal", "skipped", "next", "tomorrow" and "yesterday" are refused anywhere on a line of sets, even in a comment such as `315x5, go up next week`. That needs a note line.
- A title is refused if it may change the sets below it, as "slingshot day" and "planned" do, or if a number follows a familiar lift in it, as in `3/4 squat 405`.
- A line with no name is refused if words that aren't understood come before its sets, as in `w/ belt: squat 405x1`.
- A name alone is a heading if sets follow it. It needs a colon, unless it's a squat, press, deadlift, row, curl or bodyweight lift. A role in a heading, as in `bench warmup:`, marks the first group below it. A warmup there marks nothing if "then" comes before that group on its line, and it's that line that's listed under "Comments".
- Before "then", a warmup takes its `+`, "plus", "with", "after", "no" or "without" with it, so `bench no warmup, then slingshot 315x1` has the slingshot.
- `135x5 then 225x5 both warmups` marks both, since no "then" stands between the word and its own group.
- A lead-in between two groups needs a comma or another separator before it. After its sets, as in `365x3 top set`, a label other than `amrap` is a remark that isn't understood.
- A dash or brackets may set lead-ins off from their group, unless a remark comes before them.
- `365x3, (missed) 405x1`, `365x3, then slingshot, 405x1` and `385x1, missed and hit 405x1` are refused, since the remark may be about either weight.
- A miss or a spotter's help that leads straight into a group lighter than the one before it is refused, as in `405x1 - missed 315x5`. At the start of a line, it marks that line's group whatever its weight.
- A group has a miss, help or gear on both sides if any remark after it says so, even the "got" of `385x1, missed 405x3 got 2`. Words that lead straight into the next group aren't after it, so `385x1, missed 405x1, missed 405x1` is accepted. So is a line's first group, whatever is on both sides of it.
- A miss, help or chains in front of a later group may carry on, so `315x1, slingshot 365x1, 385x1` is refused. It's accepted if the 385 has such a word in front too, or if all that may carry on has been ended.
- `raw` ends everything that may carry on. Otherwise gear is only ended by "no" or "without" with the same gear, and a spotter's help by `unassisted`, `no spot` or `no help`. Any of these ends a miss. Boards, blocks and pins are different gear, and so are a suit, a shirt and briefs.
- Words only end help or gear if they lead into their group. So below the heading `bench:`, the 335 is assisted in `slingshot 315x3, 335x1 raw` and `slingshot 315x3, (raw) 335x1`. `slingshot 315x3, top set (raw) 335x1` is refused there, since the lead-in would change the 335 (rule 7).
- Gear that begins a line with no name can be ended even if he said "all" there, as in `w/ chains all 315x1, no chains 335x1`. An "all" anywhere later covers the whole line.
- If the help that begins a line is ended while other help may carry on, the set stays assisted (rule 14), as the 335 does in `spotted 315x1, slingshot 325x1, no spot w/ chains 335x1`.
- Help and gear carry on in the same way to a line with no name, past notes, blank lines and headings such as `back off:`. So does any that follows "then" or comes before a colon at the end of a line. A miss doesn't, and naming the exercise again starts afresh.
- On a line with no name, a weight with no unit is refused if the exercise's latest line of weights had a unit that isn't the notebook's. The bar is such a weight, and bodyweight isn't. A `units` line starts afresh, as naming the exercise does.
- A remark may stand on either side of a lead-in, as in `top set w/ belt 365x3`. The "set" of `missed last set 315 3x5` isn't a link, and `warm up to` marks a warmup.
- A missed set that doesn't say how far he got has 0 reps, and is reported. The reps before a miss don't count for a record.
- No reps, as in `405x0` or the last of `315x5,5,0`, is a missed single.
- An assisted set keeps its written reps. "Spotted", a slingshot and reverse bands all count as help. Gear that he went without, as in `no reverse bands`, is only a comment.
- Lead-ins alone, as in `back off:`, are a heading that continues the exercise above. They need the colon, and sets have to follow.
- Gear, a comment or help that's read as a remark beside an exercise's name covers all its sets, even on the lines that continue it. The report lists the lines of sets, and not their heading. A label doesn't cover them. "Both" spreads a detail over its line, as "all" does.
- `385x1, 405x1 missed (both)` and `405x1 both missed` are refused, since they don't say which other set is meant. So are `315 2x5, last rep missed (both)`, `315 2x1, last 2 reps forced` and `315x5 got 3, got 4`.
- In `12x3`, a first number up to 12 with no unit counts sets. After `@`, a number up to 10 with no unit rates the effort.
- `405x1, 9 (RPE)`, `405x1, 9 @ RPE` and `405x1x9 RPE` are refused as `405x1, 9 RPE` is. In `405x1 (RPE)` and `405x1 @ 9 RPE`, the RPE is a word that isn't understood.
- To catch slips, a weight is at most 10,000, a set at most 1,000 reps, a group at most 20 sets, and the later numbers of `5,5,4` at most 30. A weight has no comma, and a list of reps keeps to commas or to slashes, so `315x5, 8/10` is refused.
- The weight in a refused `60x5, 22,5kg x5` may also be the bar, bodyweight or an amount of gear with its unit, and the line may be an alias. `60x5, 5,3x5 @ 50` is accepted, since no weight follows the comma.
- Exactly two counts of reps joined by a slash are refused, since `315x4/5` may be four out of five. A number after the slash isn't an amount of gear, so `315x4/5 chains` is refused too.
- A weight of 30 or less with no unit is refused for more than 30 reps, however the group is written, as in `20x225` or `bw+25x50`. The bar and bodyweight alone aren't.
- The bar is 45 lb or 20 kg. A bodyweight set records only the added weight.
- Two-digit years run from 1969 to 2068, and others from 1900 to 2099. `Jan 5, 20 degrees` and `Jan 5, 10:30` are refused, since the number may not be a year. So is `3/5, 2020`, unless the date above gives that year too. A date with no year has to be within 180 days after the one above. A weekday isn't checked against its date.
- Sessions are sorted by date. A date that's written twice makes two sessions, and one with no sets makes none.
- Work also begins at a miss, an assist, or three straight sets at 60% of the top weight or more. Lighter sets after it are work too.
- A session of nothing but warmups gets an empty template.
- An exercise's first working set is a record. A warmup only is if it's marked PR, but a later set has to beat it.
- Common abbreviations and plurals give one name. Any other spelling is another exercise, which the report's list of exercises shows.
- A plus set's `+` may follow any group that doesn't end with its weight. After `340x5+ got 8`, the intended reps are 8 too, and a miss on that set is refused, since it may or may not be among the 8.
- After its sets, `amrap` is a comment unless a colon follows it, or its phrase has already had a word that's no detail or role, as in `no amrap` and `last set amrap`.
- A bare plus is still reported if only punctuation follows it, or if words lead into the group after its comma, semicolon or "then". A full stop or `!` is as good as a semicolon. It isn't if the set was missed.
- Any line that begins with the word `routine` is a routine, and its name ends at the first `=`. Neither it nor `end routines` ends the exercise above, or changes the routines of the session that it's in.
- A routine's exercise is a name alone, so a remark or a lead-in there is refused, as in `bench w/ chains 8x3`. `bar` and `bw` are weights. Aliases mean what they did on the routine's line.
- A routine that's written again keeps its first spelling, and its first place for ties and in the report. `3x5` and `5/5/5` are different schemes. Only another routine can take a name, so a template that's discovered may have the same one.
- A set that's marked `warmup` breaks a run, so the sets on either side of it aren't consecutive.
- A PR after "then", or one that only a dash or brackets part from the next group after a comma or a semicolon, as in `365x3, (PR) 405x1` and `365x3, PR - 405x1`, stands before that group and marks nothing.
- `340x8 (amrap) PR! 225x10` is refused, since the lead-in would take the mark from the 340 (rule 7).
- Words that aren't understood undo a PR wherever they come from: another remark on the group, an "all" on the line, or a remark beside the exercise's name.
