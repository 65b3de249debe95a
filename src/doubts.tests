// Writes lines that a lifter may mean more than one way. Each has to be refused, or else do no harm
// whichever way he meant it. These tests know nothing of how the reader decides.
import ./dialect { Dialect }
import ./helpers { days_of, exercises_in, expect_refused_or, sets_in }
import ./notebooks { read_notebook }
import ./weights { Unit }

test "a number is never taken for pounds if its line gives another measure" {
  word = each("kg", "kgs", "kilo", "kilos", "kilogram", "kilograms", "%", "percent")
  for line in [
    "squat 100W x5",
    "squat 3x5 @ 100W",
    "squat 3x5 @ 100 (W)",
    "squat 100x5 W",
    "squat (W) 100x5",
    "squat in W:\n100x5",
    "squat w/ belt, W 100x5",
    "W squat 100x5",
    "squat:\nW 100x5",
    "3/5 W: squat 100x5",
  ] {
    sets = sets_in(line.replace("W", word)) else continue
    expect sets.all(set => set.written.unit is :kg and word.starts_with("k"))
  }
}

// The date above is 2019-03-04. Returns none if the notebook is refused.
fn date_of(line: Str) -> Text? {
  notebook = read_notebook("3/4/19\n{line}\nsquat 315x5", Dialect {}) catch _ { return none }
  "{notebook.sessions[0].date}"
}

const written_days: List<Text> = ["3/5", "Mar 5", "Tue, March 5th"]

test "a title doesn't change a session's year" {
  title =
    each("10:30", "06:15 am", "0600", "1830", "20 degrees", "-10 outside", "(45)", "- 2000 kcal")
  for day in written_days {
    for joint in [" ", ", ", " - ", ": "] {
      expect date_of("{day}{joint}{title}") is none | some("2019-03-05")
    }
  }
}

test "a year that's written is the session's" {
  year =
    each("/20", "/2020", "-20", "-2020", " 2020", ", 2020", " of 2020", " (2020)", " '20", " ‘20")
  for day in written_days {
    for title in ["", ": cold", " - cold"] {
      expect date_of("{day}{year}{title}") is none | some("2020-03-05")
    }
  }
}

test "shorthand that isn't in the README is refused, or read as he meant it" {
  (weight, count, reps) = (each(100, 225, 950), each(2, 3, 12), each(1, 5, 8, 15))
  straight = List.filled(count, (weight, reps))
  for link in [" ", "x", " for "] {
    expect_refused_or("squat {weight}{link}{reps} x {count} sets", straight)
    expect_refused_or("squat {weight}{link}{reps} reps x {count} sets", straight)
  }

  expect_refused_or("squat {reps} x {count} sets @ {weight}", straight)
  expect_refused_or("pullups {reps} x {count} sets", List.filled(count, (0, reps)))
  for joint in [", ", ",  ", "; ", " ", " then "] {
    first = "squat {weight}x{reps}{joint}"
    expect_refused_or("{first}8/10", [(weight, reps)])
    expect_refused_or("{first}1,{weight}x{reps}", [(weight, reps), (1000 + weight, reps)])
  }

  for start in ["squat ", "squat:\n", "swiss bar bench "] {
    expect_refused_or("{start}bar + {weight}x{reps}", [(45 + weight, reps)])
  }

  for minus in ["-", " -", " - ", " – "] {
    expect_refused_or("pullups bw{minus}{weight}x{reps}", [(-weight, reps)])
  }
}

test "a lift and its numbers are read the same on a date's line as below it" {
  lift = each("squat", "Sq:", "front squats -", "dl", "incline bench", "pull-ups", "chins")
  for sets in ["315x5", "3x8", "405", "405, 415", "315 5 5 5", "315/5", "315 by 5", "8,8,6", "x8"] {
    expect sets_in("3/5 {lift} {sets}") == sets_in("3/5\n{lift} {sets}")
  }
}

test "a line that names a lift never continues another" {
  start = each("w/ belt", "with Joe", "w/o belt", "+ chains", "top set", "warmup", "missed", "easy")
  for joint in [" ", ", ", ": ", " - "] {
    for lift in ["squat", "zerchers", "dl"] {
      days = days_of("3/4/19\nbench 225x5\n{start}{joint}{lift} 405x1\n425x1") catch _ { continue }
      expect days[0][0].sets.size == 1
    }
  }
}

// A line, and the unit that it writes.
table Weighed | written: Str | unit: Unit? {
  in_kg       | "100kg x5"   | :kg
  in_lb       | "225lb x5"   | :lb
  bare        | "120x3"      | none
  bar         | "bar x10"    | none
  unloaded    | "bw x8"      | none
  named       | "squat 90x3" | none
  set_kg      | "units kg"   | :kg
  set_lb      | "units lb"   | :lb
}

// A weight with no unit may be in the notebook's, or in the last that he wrote for that exercise.
// Returns none if those differ.
fn units_meant(lines: [Weighed]) -> List<Unit>? {
  var usual = Unit.lb, latest = Unit.lb, meant = List<Unit>()
  for line in lines {
    latest = line.unit else if line is :named { usual } else { latest }
    match line {
      :set_kg | :set_lb => usual = latest
      :unloaded => meant.push(usual)
      _ if line.unit is none and latest != usual => return none
      else => meant.push(latest)
    }
  }

  meant
}

test "a weight is recorded just if it's clear which unit he meant" {
  (first, second) = (each(Weighed.all), each(Weighed.all))
  for third in Weighed.all {
    for fourth in Weighed.all {
      lines: List<Weighed> = [:named, first, second, third, fourth]
      sets = sets_in(lines.map(line => line.written).join("\n"))
      expect sets?.map(set => set.written.unit) == units_meant(lines)
    }
  }
}

test "reps with slashes are only sets if there are three or more, and then none is lost" {
  start = each("squat 315x", "squat 315lb for ", "squat 135x5, 315 x ")
  earlier = if start.contains("135") { [(135, 5)] } else { [] }
  for slash in ["/", " / "] {
    for end in ["", "/", " reps", " belt", " chains", " w/ bands", " @8", ", easy", " missed"] {
      expect sets_in("{start}4{slash}5{end}") is none
      expect sets_in("squat 315 3x4{slash}5{end}") is none
      for reps in [[5, 5, 4], [4, 5, 3, 2]] {
        line = "{start}{reps.map(count => "{count}").join(slash)}{end}"
        expect_refused_or(line, earlier + reps.map(count => (315, count)))
        if end is "" | " w/ bands" | ", easy" { expect sets_in(line) is not none }
      }
    }
  }
}

test "a long set with a light weight is recorded just if the weight has its unit" {
  (weight, reps) = (each(15, 30, 31, 225), each(20, 30, 31, 225))
  for form in ["WxR", "W for R", "W 1xR", "WxRx1", "1xR @ W", "bw+WxR", "one set of R at W"] {
    for unit in ["", "lb", " kg"] {
      group = form.replace("W", "{weight}{unit}").replace("R", "{reps}")
      is_clear = unit != "" or weight > 30 or reps <= 30
      sets = sets_in("curl {group}")?.map(set => (set.written.amount.units / 100, Int(set.reps)))
      expect sets == if is_clear { [(weight, reps)] } else { none }
    }
  }
}

test "'empty bar' means just what 'bar' does, wherever it stands" {
  written = each("empty bar", "Empty  Bar", "empty-bar", "mt bar", "eb")
  for setting in ["", "units kg\n"] {
    for lines in [
      "squat Bx10, 135x5",
      "squat: B 2x10",
      "squat 2x10 @ B",
      "squat 135x5, back off B for 20",
      "squat 135x5\nB x10",
      "squat B + 50x5",
      "squat 135x5 w/ B",
      "B squat 45x10",
      "3/5 squat B x10",
    ] {
      // A times sign can't be stuck to an alias.
      if written == "eb" and lines.contains("Bx") { continue }
      start = "alias mt = empty\nalias eb = empty bar\n{setting}"
      expect exercises_in(start + lines.replace("B", written))
        == exercises_in(start + lines.replace("B", "bar"))
    }
  }

  expect sets_in("alias bar = 35lb\nsquat empty bar x10") == sets_in("squat 35lb x10")
}

test "a number that may be the rating of the RPE after it is never taken for reps or sets" {
  rating = each("6", "9", "10")
  for group in [
    "405x1, N", "405x1,N", "405x5/5/N", "bw x5, 5, N", "405 x N", "405 for N reps", "405 3xN",
    "405x1xN", "405x1+ got N",
  ] {
    for end in ["", ", 315x5", " easy", " 80 lb chains", " - PR"] {
      for before in ["", "135x5, ", "135x5\n"] {
        expect sets_in("squat {before}{group.replace("N", rating)} RPE{end}") is none
      }
    }
  }

  for word in ["(RPE)", "- rpe", "@ RPE"] { expect sets_in("squat 405x1, {rating} {word}") is none }
}

test "an RPE with its rating after it changes no set" {
  group =
    each("185x5", "185x5,5,4", "185x5, 9", "185x5/5/4", "185 3x5", "3x5 @ 185", "185x5+ got 8")
  for effort in ["RPE 8", "rpe8.5", "@ RPE 10", "(RPE 6)", "@9"] {
    expect sets_in("row {group} {effort}") is some(sets) and sets == sets_in("row {group}")
  }
}

test "an RPE that takes no reps for its rating is just a word that isn't understood" {
  line = each(
    "185x5 @ 9 W",
    "185x5, W",
    "185x5 (W)",
    "185x5,4 W @ 8",
    "3x5 @ 185 W",
    "185x5 for 3 sets W",
  )
  expect sets_in("row {line.replace("W", "RPE")}") is some(sets)
    and sets == sets_in("row {line.replace("W", "w/ Joe")}")
}

// What may follow a list of reps and a comma.
table Sequel | written: Str     | is_weight: Bool {
  with_unit  | "5kg x5"         | true
  aliased    | "5k x5"          | true
  unitless   | "25x12"          | true
  with_sets  | "75 3x5"         | true
  spelled    | "5 for a triple" | true
  added      | "+5x5"           | true
  bar        | "bar x10"        | true
  gear       | "5kg of chain"   | true
  more_reps  | "5"              | false
  rated_reps | "5,4 @ 9"        | false
  sets_first | "3x5 @ 50"       | false
  remark     | "belt"           | false
  label      | "back off 50x5"  | false
}

test "a later count is refused just if its spaces make it look like the start of the next weight" {
  sequel = each(Sequel.all)
  for start in ["squat 60x5,", "squat 60kg x5, 5 ,", "squat 60x5 / 5 /", "dips:\nbw+10x5,"] {
    for space in ["", " ", "  ", "\t", "\u{a0}"] {
      for comma in [",", ", ", " ,"] {
        above = "units kg\nalias k = kg\n{start}"
        sets = sets_in("{above}{space}22{comma}{sequel.written}")
        is_one_number = space != "" and comma == "," and sequel.is_weight
        expect sets == if is_one_number { none } else { sets_in("{above} 22 , {sequel.written}") }
        if not is_one_number and not start.ends_with("/") { expect sets is not none }
      }
    }
  }
}

test "an alias can't hide a comma in a weight" {
  expect sets_in("alias usual = 60kg x5, 22,5kg x5\nsquat usual") is none
}

test "a group's first count may have only a comma between it and the next weight" {
  group = each("60 x 5", "60 for 5", "60 3 x 5", "3x5 @ 60")
  expect sets_in("squat {group},50x5") is some(sets) and sets == sets_in("squat {group}, 50x5")
}
