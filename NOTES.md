# Notes

## Open questions
- **Is "last one missed" the last rep or the last set?** We take it as the last rep, so three sets of five become 5, 5 and 4, and the report lists each such line. `--last-one set` reads it the other way.
- **Is `315x5x3` three sets of five, or five sets of three?** We take it as weight, reps, sets. `--triple sets-reps` reads it the other way.
- **Which app is it?** The spec names no file format and no unit, so we write the JSON that README.md describes, in kilograms unless `--to lb` is given. An app that works out records for itself has to respect `counts_for_records`.
- **May a session skip part of its template?** We say no, since an app may fill a session in from its template. A day that's cut short gets a shorter template.
- **Was a missed set "performed"?** We say yes: he got under the bar. So it may stand for a set of the template, and the session shows how many reps it fell short.

## Rules that must always hold
1. Every set that I wrote down comes out once, with its date, its weight and the reps that I completed.
2. Every session belongs to a template, and that template has no set that I didn't perform that day.
3. A lift that I missed, or was helped with, is never a personal record.
4. A weight is converted once, straight from what I wrote. If it's already in the app's unit, it doesn't change.
5. Nothing is dropped in silence. What the app can't record is reported, and a line that can't be read stops the conversion.
6. My notebook is never overwritten, and the app's file is never left half written.

## Other rules
