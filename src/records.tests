import ./dialect { Dialect }
import ./lines { read_set_line }
import ./tokens { tokenize }

// Shows an R for a record and a dot for any other set.
fn records_in(text: Str) -> Text {
  var bests = Bests(), marks = ""
  for set in read_set_line(tokenize("bench {text}"), none, Dialect {}).sets {
    marks.add(if bests.add(set) { "R" } else { "." })
  }

  marks
}

test "more weight or more reps is a record, and a tie isn't" {
  expect records_in("225x5, 225x5, 225x6, 230x1, 220x6, 185x12") == "R.RR.R"
}

test "units are compared exactly" {
  expect records_in("100kg x1, 220.46lb x1, 220.47lb x1") == "R.R"
}

test "a lift that doesn't count is no record, and blocks none" {
  remark = each(
    "missed",
    "got 2",
    "assisted",
    "last rep forced",
    "slingshot",
    "bands",
    "chains",
    "Joe took it",
  )
  expect records_in("405x3 {remark}, 315x1") == ".R"
}

test "a belt or a comment doesn't spoil a record" {
  expect records_in("405x1 belt, paused, felt easy @9") == "R"
}
