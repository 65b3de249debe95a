# Notes

## Open questions
None.

## Rules that must always hold
These are in the lifter's words. README.md's known limits list the lines that still break them.

1. Every set that I wrote down comes out once, with its date, its weight and the reps that I completed. Every set in the file is one that I did, in the unit that I meant.
2. Every session belongs to a template, named or discovered, and that template has no set that I didn't perform that day.
3. A lift that I missed, or was helped with, is never a personal record, whichever lead-in stands beside it, and wherever I break the line. Ending one kind of help or gear never makes a record of an earlier set, or of one that still has other help.
4. A weight is converted once, straight from what I wrote. If it's already in the app's unit, it doesn't change.
5. Nothing is dropped in silence. What the app can't record is reported, and a line that can't be read, or could be read two ways, stops the conversion.
6. My notebook is never overwritten, and the app's file is never left half written.
7. A lead-in never changes a set's exercise, weight, reps, role or outcome, or whether it's a record.
8. Adding a slingshot set after my raw sets never takes a record from them.
9. Naming a routine changes nothing about a set, except to turn a warmup into work.
10. A PR mark changes nothing in the file but whether its own set is a record.

## Other rules
Neither SPEC.md nor README.md gives these.

### Dates and titles
- Two-digit years run from 1969 to 2068, and others from 1900 to 2099. A date with no year has to be within 180 days after the one above. A weekday isn't checked against its date.
- `Jan 5, 20 degrees` and `Jan 5, 10:30` are refused, since the number may not be a year. So is `3/5, 2020`, unless the date above gives that year too.
- A date that's written twice makes two sessions, and one with no sets makes none.
- A title is refused if it may change the sets below it, as "slingshot day" and "planned" do, or if a number follows a familiar lift in it, as in `3/4 squat 405`.

### Names and headings
- A name alone needs a colon to be a heading, unless it's a squat, press, deadlift, row, curl or bodyweight lift. Lead-ins alone, as in `back off:`, need one too, and continue the exercise above. Sets have to follow a heading, and any other line of bare words is refused.
- A line with no name is refused if words that aren't understood come before its sets, as in `w/ belt: squat 405x1`.
- A comment beside a name covers the exercise's sets as gear does, but a label doesn't. For what covers them, the report lists the lines of sets, and not their heading.
- "Plan", "goal", "skipped", "next", "tomorrow" and "yesterday" are refused anywhere on a line of sets, even in a comment such as `315x5, go up next week`.

### Weights and reps
- To catch slips, a weight is at most 10,000, a set at most 1,000 reps, a group at most 20 sets, and the later numbers of `5,5,4` at most 30.
- A weight with no reps, a percentage, `bar+50x5`, `bw - 30x5` and `315 5 x 3 sets` are refused.
- In `12x3`, a first number up to 12 with no unit counts sets. `3x5x315` ends with its weight: the last number has a unit, is over 30, or is over 10 after a first that's 12 or less.
- A list of reps keeps to commas or to slashes, so `315x5, 8/10` is refused. A number after a slash isn't an amount of gear, so `315x4/5 chains` is refused as `315x4/5` is.
- A weight has no comma. The one in a refused `60x5, 22,5kg x5` may also be the bar, bodyweight or an amount of gear with its unit, and the line may be an alias. `60x5, 5,3x5 @ 50` is accepted, since no weight follows the comma.
- After `@`, a number up to 10 with no unit rates the effort. `405x1 RPE`, `405x1, 9 (RPE)`, `405x1, 9 @ RPE` and `405x1x9 RPE` are refused as `405x1, 9 RPE` is. In `405x1 (RPE)` and `405x1 @ 9 RPE`, the RPE is a word that isn't understood.
- A unit may carry on from the exercise's latest line of weights, if it isn't the notebook's. The bar is a weight with no unit, and bodyweight isn't. A `units` line starts afresh.

### Misses and help
- A missed set that doesn't say how far it got has 0 reps, and is reported. No reps, as in `405x0` or the last of `315x5,5,0`, is a missed single.
- An assisted set keeps its written reps.
- "Both" spreads a detail over its line, as "all" does. `385x1, 405x1 missed (both)` and `405x1 both missed` are refused, since they don't say which other set is meant. So are `315 2x5, last rep missed (both)`, `315 2x1, last 2 reps forced` and `315x5 got 3, got 4`.

### Words between two groups
- `365x3, (missed) 405x1`, `365x3, then slingshot, 405x1` and `385x1, missed and hit 405x1` are refused, since the remark may be about either weight.
- A miss or a spotter's help that leads straight into a group lighter than the one before it is refused, as in `405x1 - missed 315x5`. At the start of a line, it's about that line's group whatever its weight.
- A group has a miss, help or gear on both sides if any remark after it says so, even the "got" of the refused `385x1, missed 405x3 got 2`. Words that lead straight into the next group aren't after it, so `385x1, missed 405x1, missed 405x1` is accepted. So is a line's first group, whatever is on both sides of it.
- A lead-in between two groups needs a comma or another separator before it. After its sets, as in `365x3 top set`, a label other than `amrap` is a remark that isn't understood.
- A remark may stand on either side of a lead-in, as in `top set w/ belt 365x3`. The "set" of `missed last set 315 3x5` isn't a link, and `warm up to` makes its group warmups.
- A dash or brackets may set lead-ins off from their group, unless a remark comes before them. The line is refused where that would change a set (rule 7), by taking the PR from the 340 in `340x8 (amrap) PR! 225x10`, or by ending the slingshot in `slingshot 315x3, top set (raw) 335x1` below a heading.
- A PR after "then", or one that only a dash or brackets part from the next group after a comma or a semicolon, as in `365x3, PR - 405x1`, stands before that group.

### How far help and gear reach
- A miss, help or gear in front of a later group may carry on, so `315x1, slingshot 365x1, 385x1` is refused. It's accepted if the 385 has such a word in front too, or if all that may carry on has been ended.
- Help and gear carry on to a line with no name past notes, blank lines and headings such as `back off:`. So does any that follows "then" or comes before a colon at the end of a line. A miss doesn't.
- Only words that lead into a group end anything, so below `bench:`, the 335 is assisted in `slingshot 315x3, 335x1 raw` and `slingshot 315x3, (raw) 335x1`. "Without" is as good as "no" before gear, and `unassisted` and `no help` are as good as `no spot`. Any words that end something end a miss too. Boards, blocks and pins are ended one by one, and so are a suit, a shirt and briefs.
- What begins a line with no name can be ended even with an "all" there, as in `w/ chains all 315x1, no chains 335x1`. If its help is ended while other help may carry on, the set stays assisted (rule 3), as the 335 does in `spotted 315x1, slingshot 325x1, no spot w/ chains 335x1`.
- Gear that a set went without, as in `no reverse bands`, is reported as a comment.

### Plus sets
- A plus set's `+` may follow any group that doesn't end with its weight. After `340x5+ got 8`, the intended reps are 8 too, and a miss on that set is refused, since it may or may not be among the 8.
- After its sets, `amrap` is a comment unless a colon follows it, or its phrase has already had a word that's no detail or role, as in `no amrap` and `last set amrap`.
- A bare plus is still reported if only punctuation follows it, or if words lead into the group after its comma, semicolon or "then". A full stop or `!` is as good as a semicolon. It isn't reported if the set was missed.

### Warmups and records
- Work also begins at a miss, an assist, or three straight sets at 60% of the top weight or more. Lighter sets after it are work too.
- A role in a heading, as in `bench warmup:`, goes to the first group below it. A warmup there goes to none if "then" comes before that group on its line, and it's that line that's listed under "Comments".
- Before "then", a warmup takes its `+`, "plus", "with", "after", "no" or "without" with it, so `bench no warmup, then slingshot 315x1` has the slingshot.
- `135x5 then 225x5 both warmups` makes warmups of both, since no "then" stands between the word and its own group.
- An exercise's first working set is a record. A warmup only is if it's marked PR, but a later set has to beat it.
- Words that aren't understood undo a PR wherever they come from: another remark on the group, an "all" on the line, or a remark beside the exercise's name.

### Routines and templates
- A day that's cut short gets a shorter template, and one of nothing but warmups gets an empty one. A missed set that stands for one of the template's shows as a deviation.
- Any line that begins with the word `routine` is a routine, and its name ends at the first `=`. Neither it nor `end routines` ends the exercise above, or changes the routines of the session that it's in.
- A lead-in in a routine is refused as a remark is, and `bar` and `bw` as weights are. Aliases mean what they did on the routine's line.
- A routine that's written again keeps its first spelling, and its first place for ties and in the report. `3x5` and `5/5/5` are different schemes. Only another routine can take a name, so a template that's discovered may have the same one.
- A set that's written as a `warmup` breaks a run, so the sets on either side of it aren't consecutive.
