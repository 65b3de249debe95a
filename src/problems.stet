// Why a line of the notebook can't be read. Each message says what to write.

pub table Problem | message: Str {
  bad_weight      | "a weight is from 0 to 10000, with no comma and at most two decimals"
  bad_reps        | "reps are a whole number from 0 to 1000"
  bad_set_count   | "one weight takes from 1 to 20 sets at a time"
  no_weight       | "which number is the weight? Write 3x5 @ 10lb, or 10lb x 5"
  reps_or_weight  | "is that number reps or a weight? Write both, as in 95x5"
}
