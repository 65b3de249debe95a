fn spaced(line: Str) -> Text { tokenize(line).join(" ") }

test "numbers, words and signs come apart" {
  expect spaced("Squat 315X5,5 @8.5") == "squat 315 x 5 , 5 @ 8.5"
  expect spaced("102.5kgx3 BW+25×8 315*5") == "102.5 kg x 3 bw + 25 x 8 315 x 5"
  expect spaced("Pull-ups w/chains, w/o belt") == "pull ups with chains , without belt"
}

test "dashes and brackets are told from signs that end a phrase" {
  expect spaced("squat - 315x5 (easy). Wow!") == "squat -- 315 x 5 -- easy -- ; wow ;"
}

test "a sign that would change a number, or that we don't know, is kept" {
  expect spaced("-30x5 .5x5 405x1 ✗") == "- 30 x 5 . 5 x 5 405 x 1 ✗"
}

test "a comma is only kept in a number if his other commas have spaces" {
  expect spaced("9x5, 1,100x5") == "9 x 5 , 1,100 x 5"
  expect spaced("9x5,1,100x5, 1,10") == "9 x 5 , 1 , 100 x 5 , 1 , 10"
}

test "no digit is lost" (line: Text) {
  expect spaced(line).bytes.filter(b => b.is_digit()) == line.bytes.filter(b => b.is_digit())
}

expect whole_number("five") == 5 and whole_number("12") == 12 and whole_number("2.5") is none
