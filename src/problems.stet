// Why a line of the notebook can't be read. Each message says what to write.

pub table Problem    | message: Str {
  bad_weight         | "a weight is from 0 to 10000, with no comma and at most two decimals"
  comma_in_weight    | "is that comma inside a weight? Write 22.5kg x5, or put a space after the comma"
  bad_reps           | "reps are a whole number from 0 to 1000"
  bad_set_count      | "one weight takes from 1 to 20 sets at a time"
  no_weight          | "which number is the weight? Write 3x5 @ 10lb, or 10lb x 5"
  reps_or_weight     | "is that number reps or a weight? Write both, as in 95x5"
  reps_or_rating     | "is that number reps or a rating? Write '405x1 RPE 9', with the rating last"
  reps_first         | "which number is the weight? Write 225x20, or 20lb x50"
  reps_out_of        | "is that two sets, or reps out of a target? Write 315x4,5 or 315x5 got 4"
  sets_or_reps       | "which number counts the sets? Write 315 3x5, or 3 sets of 5 at 315"
  split_load         | "what was the whole load? Write 95x5, bw+25x5 or bw x5 assisted"
  unclear_outcome    | "which set was missed or helped? Write 'last rep missed' or 'last set got 3'"
  miss_or_back_off   | "which weight was missed or helped? Write '405x1 missed, 315x5' or '405x1, 315x5 missed'"
  last_of_which      | "the last of which weight? Write '315 3x5, last one missed, 335x1' or '315 3x5, 335x1 missed'"
  on_both_sides      | "is that about one weight or two? Write '315x1 spotted, 335x1 spotted', or say it just once"
  miss_in_list       | "is the miss already taken off those reps? Write 315 3x5, last set got 4"
  impossible_outcome | "the miss or the help doesn't fit the sets and reps that were written"
  stray_number       | "something here counts, but isn't a set. Write sets as 315x5, and a comma before a remark"
  no_exercise        | "which exercise is this about? Name it, or begin the line with 'note'"
  bad_name           | "expected an exercise and its sets, as in 'squat 315x5', or a line that begins with 'note'"
  words_between_sets | "which sets are those words about? Write sets, remark, comma, and one exercise on a line"
  may_carry_on       | "is this with the help or gear above? Write that here too, begin with 'raw', or name the exercise again"
  mixed_units        | "write the unit after every weight, as in 100kg x5, or put 'units kg' on a line above"
  bad_date           | "expected a real date, such as 2019-03-04, 3/4/19 or March 4, 2019"
  no_year            | "this date doesn't follow closely on another, so it needs its year"
  no_date            | "these sets have no date above them"
  bad_setting        | "expected 'units lb', 'units kg' or 'alias WORD = MEANING'"
  bad_routine        | "expected 'routine NAME = squat 5/3/1+, row 3x10', with no weights or remarks, and a plus only at a scheme's end"
  bad_scheme         | "a routine's scheme has from 1 to 20 sets of from 1 to 1000 reps, and no weight"
  name_taken         | "a different routine above has this name. Give this one another"
  title_changes_sets | "a title can't change the sets below it. Write this beside the sets that it's about"
  only_mentioned     | "is that a lift from another day? Put it on a line that begins with 'note', or write '455x1 was easy, 475x1'"
  maybe_not_lifted   | "was this lifted that day? Write 'squat 500x1 missed', or begin the line with 'note'"
}
