import ./helpers { read_line }

// Shows an R for a set that no earlier one matches, whatever its role, and a dot for any other.
fn bests_in(text: Str) -> Text {
  var bests = Bests(), marks = ""
  for set in read_line("bench {text}").sets {
    marks.add(if bests.add(set) { "R" } else { "." })
  }

  marks
}

test "more weight or more reps is a record, and a tie isn't" {
  expect bests_in("225x5, 225x5, 225x6, 230x1, 220x6, 185x12") == "R.RR.R"
}

test "units are compared exactly" {
  expect bests_in("100kg x1, 220.46lb x1, 220.47lb x1") == "R.R"
}

test "a lift that doesn't count is no record, and blocks none" {
  remark = each(
    "missed",
    "got 2",
    "assisted",
    "last rep forced",
    "slingshot",
    "bands",
    "chains",
    "Joe took it",
  )
  expect bests_in("405x3 {remark}, 315x1") == ".R"
}

test "a belt or a comment doesn't spoil a record" {
  expect bests_in("405x1 belt, paused, felt easy @9") == "R"
}
