import ./dialect { Dialect }
import ./history { replay }
import ./notebooks { read_notebook }

fn run_start(scheme: Str, sets: Str) -> Size? {
  notebook = read_notebook("routine A = sq {scheme}\n3/4/19 sq {sets}", Dialect {})
  visit = replay(notebook.sessions, :kg)[0][0]
  find_run(notebook.routines[0].exercises[0], notebook.sessions[0].entries[0].sets, visit.sets)
}

test "a run has the scheme's intended reps, in consecutive sets" {
  expect run_start("3x5", "335x1, 315 3x5, last set got 2") == 1
  expect run_start("3x5", each("315 2x5", "315x5,5,4", "315x5,5,6", "315x5,5,3,5")) is none
}

test "a plus set may have more reps, but not less weight" {
  expect run_start("2x5+", each("315x5,5", "315x5,9", "315x5, 320x5+ got 3")) == 0
  expect run_start("2x5+", each("315x5,4", "315x6,9", "315x5, 310x9")) is none
  expect run_start("2x5+", "315lb x5, 143kg x9") == 0
  expect run_start("1x5+", "365x1, 225x9") == 1
}

test "only a run with slashes may begin among the warmups, and none ends there" {
  expect run_start("5/5/5+", "240x3, 260x5, 300x5, 340x8") == 1
  expect run_start(each("3x5", "3x5+"), "260x5, 300x5, 340x5") is none
  expect run_start("5/5", "135x5, 225x5, 405x1") is none
}

test "a set that he marked as a warmup is in no run" {
  expect run_start("5/5/5+", "260x5 warmup, 300x5, 340x8") is none
  expect run_start(each("2x5", "5/5"), "315x5, 135x5 warmup, 315x5") is none
}

test "the run that ends heaviest is taken, and then the earliest" {
  expect run_start("5/5", "315x5, 300x5, 320x5, 310x5") == 1
  expect run_start("2x5", "315 4x5") == 0
}
