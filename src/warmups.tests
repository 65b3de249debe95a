import server/scenarios
import ./commands { expect_conversion }
import ./helpers { read_line }

// Shows a dot for a warmup and a W for a working set.
fn roles(text: Str) -> Text {
  line = read_line("squat {text}")
  roles_of(line.sets).map(role => if role is :warmup { "." } else { "W" }).join("")
}

test "work begins at nine tenths of the top weight" {
  expect roles("135x5, 225x3, 275x1, 315 3x5") == "...WWW"
  expect roles("269x1, 270x1, 300x1") == ".WW"
  expect roles("135lb x5, 140kg x1, 315lb x1") == ".WW"
  expect roles("bw 2x10") == "WW"
}

test "back-off sets are work" { expect roles("135x5, 405x1, 225x10") == ".WW" }

test "straight sets before a single are work, but not with the empty bar" {
  expect roles("bar 3x5, 315 3x5, 405x1") == "...WWWW"
}

test "a missed attempt is work, and leaves the earlier work alone" {
  expect roles("135x5, 315x5, 405x1 missed") == ".WW"
}

test "a lost rep doesn't turn the last warmup into work" {
  expect roles("135x5, 315x3, 405x5, last rep missed") == "..W"
}

test "the lifter's own word wins" {
  expect roles("135x5, 225x5 work, 275x5, 315x5") == ".WWW"
  expect roles("305x1 warmup, 315x5") == ".W"
  expect roles("405x1 warmup, 315x5") == ".W"
}

test "a slingshot, reverse bands or an assisted single doesn't set the top weight" {
  last = each("405x3 slingshot", "405x3 slingshot, got 2", "405x3 reverse bands", "405x1 spotted")
  expect roles("135x5, 315x1, {last}") == ".WW"
}

test "any other set that he got a rep of does" {
  last = each("405x5, last rep helped", "405x2 assisted", "405x1 chains", "405x3 got 1")
  expect roles("135x5, 315x1, {last}") == "..W"
}

test "a slingshot single leaves the best raw one a record" with scenarios {
  printed = """
    Converted 4 sets in 1 session, with weights in kg.

    Templates
      1. bench press 2x1 (once, on 2019-03-04)

    Exercises
      bench press: 4 sets

    Not recorded: Slingshot (these sets don't count for records)
      line 2 (2019-03-04): bench 135x5, 275x3, 315x1, 405x1 slingshot

    """
  expect_conversion("3/4/19\nbench 135x5, 275x3, 315x1, 405x1 slingshot\n", printed, [
    "bench press: 135x5 warmup, 275x3 warmup, 315x1 record, 405x1 assisted",
  ])
}
