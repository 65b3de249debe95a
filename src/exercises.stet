// Gives each exercise one name, however it was abbreviated that day.

pub fn exercise_name(words: [Text]) -> Text {
  require words.size > 0

  var spelled: List<Text> = copy words
  spelled[words.size - 1] = singular(words[words.size - 1])
  name = spelled.map(word => unabbreviated(word) else word).join(" ")
  usual_name(name) else name
}

pub fn is_bodyweight_lift(exercise: Str) -> Bool {
  [
    "pull up", "chin up", "push up", "sit up", "dip", "glute ham raise", "leg raise", "ab wheel",
  ].any(lift => exercise.ends_with(lift)) and not exercise.starts_with("weighted")
}

// A familiar name needs no colon to be a heading.
pub fn is_familiar(exercise: Str) -> Bool {
  is_bodyweight_lift(exercise)
    or ["squat", "press", "bench", "deadlift", "row", "curl"].any(
      lift => exercise.words().last() == lift
    )
}

pub fn singular(word: Str) -> Text {
  if word == "abs" or word.ends_with("ss") or word.size < 3 { return word }
  if word.ends_with("sses") or word.ends_with("ches") { return word.trim_suffix("es") }
  if word.strip_suffix("ies") is some(stem) { return "{stem}y" }
  word.trim_suffix("s")
}

table unabbreviated(word: Str) -> Str? {
  "sq"     => "squat"
  "bp"     => "bench press"
  "cgbp"   => "close grip bench press"
  "dl"     => "deadlift"
  "rdl"    => "romanian deadlift"
  "ohp"    => "overhead press"
  "gm"     => "good morning"
  "ghr"    => "glute ham raise"
  "bb"     => "barbell"
  "db"     => "dumbbell"
  "pullup" => "pull up"
  "chinup" => "chin up"
  "pushup" => "push up"
  "situp"  => "sit up"
  else     => none
}

table usual_name(name: Str) -> Str? {
  "back squat"                => "squat"
  "bench" or "flat bench"     => "bench press"
  "close grip bench"          => "close grip bench press"
  "dead" or "dead lift"       => "deadlift"
  "press" or "military press" => "overhead press"
  "chin"                      => "chin up"
  else                        => none
}

test "spellings of one exercise get one name" {
  expect exercise_name([each("sq", "squat", "squats")]) == "squat"
  expect exercise_name(["bench", "presses"]) == exercise_name(["bench"])
  expect exercise_name(["pull", "ups"]) == exercise_name(["pullups"])
  expect exercise_name(["db", "flies"]) == "dumbbell fly"
}

test "a variation is an exercise of its own" {
  expect exercise_name(["front", "sq"]) == "front squat"
  expect exercise_name(["leg", "press"]) == "leg press"
  expect is_bodyweight_lift("ring dip") and not is_bodyweight_lift("weighted dip")
}
