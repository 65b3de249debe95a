import server/scenarios
import ./commands { expect_conversion, expect_refusal, first_sets, with_notebook }
import ./helpers { exercises_in, expect_refused_or, problems_in, sets_in }
import ./tokens { tokenize }

// Spells out each set of the group that the text begins with.
fn sets_of(text: Str, dialect: Dialect = Dialect {}, is_bodyweight_lift: Bool = false) -> Text {
  group = read_group(tokenize(text), dialect, is_bodyweight_lift) else return "no group"
  group.sets
    .map(
      set => "{set.weight.amount.text().without_trailing_zeros()}{set.weight.unit.name}x{set.reps}"
    )
    .join(" ")
}

test "every way to write three sets of five" {
  text = each(
    "315 3x5",
    "315 for 3x5",
    "315 for three sets of five",
    "315x5x3",
    "315x5 for 3 sets",
    "315 x 3 x 5 reps",
    "315x5,5,5",
    "315x5, 5, 5",
    "315# x 5/5/5",
    "3x5 @ 315",
    "3x5x315",
    "3 sets of 5 reps at 315 lbs",
  )
  expect sets_of(text) == "315lbx5 315lbx5 315lbx5"
}

test "the dialect settles the unit and the order of a triple" {
  expect sets_of("100x2x5", Dialect { unit: :kg, triple: :sets_reps }) == "100kgx5 100kgx5"
  expect sets_of("225lb for a double", Dialect { unit: :kg }) == "225lbx2"
  expect sets_of("102.5kg x 3") == "102.5kgx3"
}

test "a triple that begins with a weight doesn't end with one" {
  sets_reps = Dialect { triple: :sets_reps }
  expect sets_of("20x2x12", sets_reps) == "20lbx12 20lbx12"
  expect sets_of("135x2x30", sets_reps) == "135lbx30 135lbx30"
  expect sets_of("225x2x12") == sets_of("225 12x2")
  expect sets_of("15x2x225", each(Dialect {}, sets_reps)) == sets_of("225 15x2")
  expect sets_of("12x2x15") == sets_of("15lb 12x2")
}

test "reps by name" {
  expect sets_of("405 for a single") == "405lbx1"
  expect sets_of("405 for a triple") == "405lbx3"
}

test "the bar and bodyweight" {
  expect sets_of("bar x 10") == "45lbx10"
  expect sets_of("barx10", Dialect { unit: :kg }) == "20kgx10"
  expect sets_of("bw 2x8") == "0lbx8 0lbx8"
  expect sets_of("bw+25x8") == "25lbx8"
  expect sets_of("2x8", is_bodyweight_lift: true) == "0lbx8 0lbx8"
}

test "a group ends where the next thing begins" {
  expect sets_of(each("20x5,4,25x3", "20x5,4, 25 3x3", "20x5,4 @ 9", "20x5,4, 2 chains"))
    == "20lbx5 20lbx4"
  expect sets_of("15x12 @ 8") == "15lbx12"
}

test "no set, weight or rep is made up" {
  expect sets_of(each("315", "315 5", "80 lb chains", "easy", "")) == "no group"
  expect sets_of(each("3x5", "3x10 @ 10", "10x12x3", "three sets of five")) fails :no_weight
  expect sets_of(each("315x5, 2 forced", "315x5, 3 min rest")) == "315lbx5"
  expect sets_of("45x10, 95") fails :reps_or_weight
}

test "two counts of reps may be joined by a comma, but not by a slash" {
  expect sets_of("315x4,5") == "315lbx4 315lbx5"
  expect sets_of("315x5/5/4") == "315lbx5 315lbx5 315lbx4"
  expect sets_of("315x4/5") fails :reps_out_of
}

test "a long set needs a unit with a light weight, but not with the bar or bodyweight" {
  expect sets_of(each("20x225", "20x50"), is_bodyweight_lift: each(true, false)) fails :reps_first
  expect sets_of("20lb x50") == "20lbx50" and sets_of("bw x50") == "0lbx50"
  expect sets_of("bar x50", Dialect { unit: :kg }) == "20kgx50"
  expect sets_of("3x50", is_bodyweight_lift: true) == "0lbx50 0lbx50 0lbx50"
}

test "numbers that are out of range" {
  expect sets_of(
    each("10000.01x1", "1.125x5", "005lb x1", "99999999999999999999x1")
  ) fails :bad_weight
  expect sets_of(each("315x1001", "315x2.5", "315x99999999999999999999")) fails :bad_reps
  expect sets_of(each("315 0x5", "135 225x5", "315x5 for 21 sets")) fails :bad_set_count
}

test "a list of reps has at most twenty sets too" {
  expect sets_of("315x5" + ",5".repeat(19)) == sets_of("315 20x5")
  expect sets_of("315x5" + ",5".repeat(20)) fails :bad_set_count
}

test "a rating, a thousands comma or a swapped count doesn't make up sets" {
  line = each(
    "squat 315x5, 8/10",
    "leg press 900x10, 1,100x10",
    "squat 315 for 5 x 3 sets",
    "pullups 8 x 3 sets",
  )
  expect problems_in("3/4/19\n{line}").size == 1
}

test "half of a load isn't taken for part of the name" {
  expect problems_in("3/4/19\n{each("squat bar+50x5", "pullups bw - 30x5")}").size == 1
}

test "shorthand that isn't in the README is refused, or read as he meant it" {
  (weight, count, reps) = (each(100, 225, 950), each(2, 3, 12), each(1, 5, 8, 15))
  straight = List.filled(count, (weight, reps))
  for link in [" ", "x", " for "] {
    expect_refused_or("squat {weight}{link}{reps} x {count} sets", straight)
    expect_refused_or("squat {weight}{link}{reps} reps x {count} sets", straight)
  }

  expect_refused_or("squat {reps} x {count} sets @ {weight}", straight)
  expect_refused_or("pullups {reps} x {count} sets", List.filled(count, (0, reps)))
  for joint in [", ", ",  ", "; ", " ", " then "] {
    first = "squat {weight}x{reps}{joint}"
    expect_refused_or("{first}8/10", [(weight, reps)])
    expect_refused_or("{first}1,{weight}x{reps}", [(weight, reps), (1000 + weight, reps)])
  }

  for start in ["squat ", "squat:\n", "swiss bar bench "] {
    expect_refused_or("{start}bar + {weight}x{reps}", [(45 + weight, reps)])
  }

  for minus in ["-", " -", " - ", " – "] {
    expect_refused_or("pullups bw{minus}{weight}x{reps}", [(-weight, reps)])
  }
}

test "a long set with a light weight is recorded just if the weight has its unit" {
  (weight, reps) = (each(15, 30, 31, 225), each(20, 30, 31, 225))
  for form in ["WxR", "W for R", "W 1xR", "WxRx1", "1xR @ W", "bw+WxR", "one set of R at W"] {
    for unit in ["", "lb", " kg"] {
      group = form.replace("W", "{weight}{unit}").replace("R", "{reps}")
      is_clear = unit != "" or weight > 30 or reps <= 30
      sets = sets_in("curl {group}")?.map(set => (set.written.amount.units / 100, Int(set.reps)))
      expect sets == if is_clear { [(weight, reps)] } else { none }
    }
  }
}

test "'empty bar' means just what 'bar' does, wherever it stands" {
  written = each("empty bar", "Empty  Bar", "empty-bar", "mt bar", "eb")
  for setting in ["", "units kg\n"] {
    for lines in [
      "squat Bx10, 135x5",
      "squat: B 2x10",
      "squat 2x10 @ B",
      "squat 135x5, back off B for 20",
      "squat 135x5\nB x10",
      "squat B + 50x5",
      "squat 135x5 w/ B",
      "B squat 45x10",
      "3/5 squat B x10",
    ] {
      // A times sign can't be stuck to an alias.
      if written == "eb" and lines.contains("Bx") { continue }
      start = "alias mt = empty\nalias eb = empty bar\n{setting}"
      expect exercises_in(start + lines.replace("B", written))
        == exercises_in(start + lines.replace("B", "bar"))
    }
  }

  expect sets_in("alias bar = 35lb\nsquat empty bar x10") == sets_in("squat 35lb x10")
}

test "reps that may come before their weight are refused" with scenarios {
  expect_refusal("squat 20x225", 2, "Write 225x20")
}

test "the empty bar is no part of a name" with scenarios {
  notebook = "3/4/19\nsquat empty bar x10, 135x5\nbench 95x5\nsquat 315x5\nbench 225x5\n"
  printed = """
    Converted 5 sets in 1 session, with weights in kg.

    Templates
      1. squat 1x5, bench press 1x5 (once, on 2019-03-04)

    Exercises
      bench press: 2 sets
      squat: 3 sets

    """
  expect_conversion(notebook, printed, [
    "squat: 45x10 warmup, 135x5 warmup",
    "bench press: 95x5 warmup",
    "squat: 315x5 record",
    "bench press: 225x5 record",
  ])
  with_notebook(notebook, () => { expect first_sets("")[0].weight == 20.41 })
}

test "reps with slashes are only sets if there are three or more, and then none is lost" {
  start = each("squat 315x", "squat 315lb for ", "squat 135x5, 315 x ")
  earlier = if start.contains("135") { [(135, 5)] } else { [] }
  for slash in ["/", " / "] {
    for end in ["", "/", " reps", " belt", " chains", " w/ bands", " @8", ", easy", " missed"] {
      expect sets_in("{start}4{slash}5{end}") is none
      expect sets_in("squat 315 3x4{slash}5{end}") is none
      for reps in [[5, 5, 4], [4, 5, 3, 2]] {
        line = "{start}{reps.map(count => "{count}").join(slash)}{end}"
        expect_refused_or(line, earlier + reps.map(count => (315, count)))
        if end is "" | " w/ bands" | ", easy" { expect sets_in(line) is not none }
      }
    }
  }
}

// What may follow a list of reps and a comma.
table Sequel | written: Str     | is_weight: Bool {
  with_unit  | "5kg x5"         | true
  aliased    | "5k x5"          | true
  unitless   | "25x12"          | true
  with_sets  | "75 3x5"         | true
  spelled    | "5 for a triple" | true
  added      | "+5x5"           | true
  bar        | "bar x10"        | true
  gear       | "5kg of chain"   | true
  more_reps  | "5"              | false
  rated_reps | "5,4 @ 9"        | false
  sets_first | "3x5 @ 50"       | false
  remark     | "belt"           | false
  label      | "back off 50x5"  | false
}

test "a later count is refused just if its spaces make it look like the start of the next weight" {
  sequel = each(Sequel.all)
  for start in ["squat 60x5,", "squat 60kg x5, 5 ,", "squat 60x5 / 5 /", "dips:\nbw+10x5,"] {
    for space in ["", " ", "  ", "\t", "\u{a0}"] {
      for comma in [",", ", ", " ,"] {
        above = "units kg\nalias k = kg\n{start}"
        sets = sets_in("{above}{space}22{comma}{sequel.written}")
        is_one_number = space != "" and comma == "," and sequel.is_weight
        expect sets == if is_one_number { none } else { sets_in("{above} 22 , {sequel.written}") }
        if not is_one_number and not start.ends_with("/") { expect sets is not none }
      }
    }
  }
}

test "an alias can't hide a comma in a weight" {
  expect sets_in("alias usual = 60kg x5, 22,5kg x5\nsquat usual") is none
}

test "a group's first count may have only a comma between it and the next weight" {
  group = each("60 x 5", "60 for 5", "60 3 x 5", "3x5 @ 60")
  expect sets_in("squat {group},50x5") is some(sets) and sets == sets_in("squat {group}, 50x5")
}

test "reps that may be out of a target are refused" with scenarios {
  expect_refusal("squat 315x4/5", 2, "Write 315x4,5")
}

test "a weight with a decimal comma after a set is refused" with scenarios {
  expect_refusal("squat 60kg x5, 22,5kg x5", 2, "Write 22.5kg")
}
