// Which unit a weight is in, and when that's too doubtful to accept.
import server/scenarios
import ./commands { expect_refusal }
import ./dialect { Dialect }
import ./helpers { sets_in, shown }
import ./notebooks { read_notebook }
import ./weights { Unit }

test "units and aliases apply to the lines below them" {
  text = "3/4/19\nsq 315x1\nunits kg\nalias ng = missed\nsq 150x1 NG"
  sets = read_notebook(text, Dialect {}).sessions[0].entries[0].sets
  expect sets.map(set => (set.weight.unit, set.outcome)) == [(:lb, :completed), (:kg, :missed)]
}

test "a unit beside the name isn't taken for part of it" {
  expect shown(each("squat (kg) 100x5", "squat in kilos 100x5", "squat kg:")) fails :mixed_units
}

test "a percentage or a 'k' isn't taken for pounds" {
  expect shown("squat 5x5 @ {each("80%", "80 percent", "100k")}") fails :stray_number
}

test "a number is never taken for pounds if its line gives another measure" {
  word = each("kg", "kgs", "kilo", "kilos", "kilogram", "kilograms", "%", "percent")
  for line in [
    "squat 100W x5",
    "squat 3x5 @ 100W",
    "squat 3x5 @ 100 (W)",
    "squat 100x5 W",
    "squat (W) 100x5",
    "squat in W:\n100x5",
    "squat w/ belt, W 100x5",
    "W squat 100x5",
    "squat:\nW 100x5",
    "3/5 W: squat 100x5",
  ] {
    sets = sets_in(line.replace("W", word)) else continue
    expect sets.all(set => set.written.unit is :kg and word.starts_with("k"))
  }
}

// A line, and the unit that it writes.
table Weighed | written: Str | unit: Unit? {
  in_kg       | "100kg x5"   | :kg
  in_lb       | "225lb x5"   | :lb
  bare        | "120x3"      | none
  bar         | "bar x10"    | none
  unloaded    | "bw x8"      | none
  named       | "squat 90x3" | none
  set_kg      | "units kg"   | :kg
  set_lb      | "units lb"   | :lb
}

// A weight with no unit may be in the notebook's, or in the last that he wrote for that exercise.
// Returns none if those differ.
fn units_meant(lines: [Weighed]) -> List<Unit>? {
  var usual = Unit.lb, latest = Unit.lb, meant = List<Unit>()
  for line in lines {
    latest = line.unit else if line is :named { usual } else { latest }
    match line {
      :set_kg | :set_lb => usual = latest
      :unloaded => meant.push(usual)
      _ if line.unit is none and latest != usual => return none
      else => meant.push(latest)
    }
  }

  meant
}

test "a weight is recorded just if it's clear which unit he meant" {
  (first, second) = (each(Weighed.all), each(Weighed.all))
  for third in Weighed.all {
    for fourth in Weighed.all {
      lines: List<Weighed> = [:named, first, second, third, fourth]
      sets = sets_in(lines.map(line => line.written).join("\n"))
      expect sets?.map(set => set.written.unit) == units_meant(lines)
    }
  }
}

test "a unit that may carry on to the next line is refused" with scenarios {
  expect_refusal("squat 100kg x5\n120x3", 3, "write the unit")
}
