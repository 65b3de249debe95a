import ./tokens { tokenize }

// Spells out each set of the group that the text begins with.
fn sets_of(text: Str, dialect: Dialect = Dialect {}, is_bodyweight_lift: Bool = false) -> Text {
  group = read_group(tokenize(text), dialect, is_bodyweight_lift) else return "no group"
  group.sets
    .map(
      set => "{set.weight.amount.text().without_trailing_zeros()}{set.weight.unit.name}x{set.reps}"
    )
    .join(" ")
}

test "every way to write three sets of five" {
  text = each(
    "315 3x5",
    "315 for 3x5",
    "315 for three sets of five",
    "315x5x3",
    "315x5 for 3 sets",
    "315 x 3 x 5 reps",
    "315x5,5,5",
    "315x5, 5, 5",
    "315# x 5/5/5",
    "3x5 @ 315",
    "3x5x315",
    "3 sets of 5 reps at 315 lbs",
  )
  expect sets_of(text) == "315lbx5 315lbx5 315lbx5"
}

test "the dialect settles the unit and the order of a triple" {
  expect sets_of("100x2x5", Dialect { unit: :kg, triple: :sets_reps }) == "100kgx5 100kgx5"
  expect sets_of("225lb for a double", Dialect { unit: :kg }) == "225lbx2"
  expect sets_of("102.5kg x 3") == "102.5kgx3"
}

test "a triple that begins with a weight doesn't end with one" {
  sets_reps = Dialect { triple: :sets_reps }
  expect sets_of("20x2x12", sets_reps) == "20lbx12 20lbx12"
  expect sets_of("135x2x30", sets_reps) == "135lbx30 135lbx30"
  expect sets_of("225x2x12") == sets_of("225 12x2")
  expect sets_of("15x2x225", each(Dialect {}, sets_reps)) == sets_of("225 15x2")
  expect sets_of("12x2x15") == sets_of("15lb 12x2")
}

test "reps by name" {
  expect sets_of("405 for a single") == "405lbx1"
  expect sets_of("405 for a triple") == "405lbx3"
}

test "the bar and bodyweight" {
  expect sets_of("bar x 10") == "45lbx10"
  expect sets_of("barx10", Dialect { unit: :kg }) == "20kgx10"
  expect sets_of("bw 2x8") == "0lbx8 0lbx8"
  expect sets_of("bw+25x8") == "25lbx8"
  expect sets_of("2x8", is_bodyweight_lift: true) == "0lbx8 0lbx8"
}

test "a group ends where the next thing begins" {
  expect sets_of(each("20x5,4,25x3", "20x5,4, 25 3x3", "20x5,4 @ 9", "20x5,4, 2 chains"))
    == "20lbx5 20lbx4"
  expect sets_of("15x12 @ 8") == "15lbx12"
}

test "no set, weight or rep is made up" {
  expect sets_of(each("315", "315 5", "80 lb chains", "easy", "")) == "no group"
  expect sets_of(each("3x5", "3x10 @ 10", "10x12x3", "three sets of five")) fails :no_weight
  expect sets_of(each("315x5, 2 forced", "315x5, 3 min rest")) == "315lbx5"
  expect sets_of("45x10, 95") fails :reps_or_weight
}

test "two counts of reps may be joined by a comma, but not by a slash" {
  expect sets_of("315x4,5") == "315lbx4 315lbx5"
  expect sets_of("315x5/5/4") == "315lbx5 315lbx5 315lbx4"
  expect sets_of("315x4/5") fails :reps_out_of
}

test "a long set needs a unit with a light weight, but not with the bar or bodyweight" {
  expect sets_of(each("20x225", "20x50"), is_bodyweight_lift: each(true, false)) fails :reps_first
  expect sets_of("20lb x50") == "20lbx50" and sets_of("bw x50") == "0lbx50"
  expect sets_of("bar x50", Dialect { unit: :kg }) == "20kgx50"
  expect sets_of("3x50", is_bodyweight_lift: true) == "0lbx50 0lbx50 0lbx50"
}

test "numbers that are out of range" {
  expect sets_of(
    each("10000.01x1", "1.125x5", "005lb x1", "99999999999999999999x1")
  ) fails :bad_weight
  expect sets_of(each("315x1001", "315x2.5", "315x99999999999999999999")) fails :bad_reps
  expect sets_of(each("315 0x5", "135 225x5", "315x5 for 21 sets")) fails :bad_set_count
}

test "a list of reps has at most twenty sets too" {
  expect sets_of("315x5" + ",5".repeat(19)) == sets_of("315 20x5")
  expect sets_of("315x5" + ",5".repeat(20)) fails :bad_set_count
}
