import ./dialect { Dialect }
import ./history { replay }
import ./notebooks { read_notebook }

// The routines are separated by semicolons.
fn fit_of(routines: Str, lines: Str) -> Fit? {
  var text = ""
  for at, exercises in routines.split(';').list() { text.add("routine {at} = {exercises}\n") }
  notebook = read_notebook("{text}3/4/19\n{lines}", Dialect {})
  best_fit(notebook.routines, notebook.sessions[0], replay(notebook.sessions, :kg)[0])
}

// Returns the slot and the first set of each of the routine's exercises, if it fits.
fn places(routine: Str, lines: Str) -> List<(Int, Int)> {
  found = fit_of(routine, lines) else return []
  found.placements.map(placement => (Int(placement.slot), Int(placement.first_set)))
}

test "a session needs the routine's exercises in order, however much else it has" {
  expect places("sq 1x5, bp 1x5", "curl 50 9x9\nsq 315x5\nrow 95 9x9\nbp 225x5") == [(1, 0), (3, 0)]
  expect fit_of("sq 1x5, bp 1x5", each("sq 315x5", "bp 225x5\nsq 315x5")) is none
}

test "after the first exercise, a plain scheme needs only enough working sets" {
  expect places("sq 1x5, row 2x10", "sq 315x5\nrow 45x10, 155x8,8,10") == [(0, 0), (1, 1)]
  expect fit_of("sq 1x5, row 2x10", "sq 315x5\nrow 45x10, 155x10") is none
  expect fit_of("sq 1x5, row {each("2x10+", "10/10")}", "sq 315x5\nrow 155 2x8") is none
  expect fit_of("row 2x10", "sq 315x5\nrow 155 2x8") is none
}

test "the first visit that fits is used, and no run spans two" {
  expect places("sq 2x5", "sq 315x5\nbp 95x5\nsq 315 2x5\nbp 95x5\nsq 325 2x5") == [(2, 0)]
  expect fit_of("sq 5/5", "sq 315x5\nbp 95x5\nsq 315x5") is none
}

test "an exercise that a routine has twice needs two visits" {
  expect places("sq 1x5, sq 1x9", "sq 315x5\nbp 95x5\nsq 225x9") == [(0, 0), (2, 0)]
  expect fit_of("sq 1x5, sq 1x9", "sq 315x5\nsq 225x9") is none
}

test "a run's warmups become work, but no records" {
  lines = "row 45x9 warmup\nsq 200x5, 260x5, 300x5, 340x8"
  found = fit_of("sq 5/5/5+", lines) else panic("it fits")
  expect found.placements == [Placement { slot: 0, first_set: 0 }]
  expect found.exercises[1].sets.map(set => (set.role, set.is_record))
    == [(:warmup, false), (:working, false), (:working, false), (:working, true)]
}

test "the routine with the most sets is joined, and then the first" {
  expect fit_of("sq 1x5, bp 1x5; sq 3x5; sq 5/5/5; sq 4x5", "sq 315 3x5\nbp 225x5")?.routine == 1
}

test "a routine that isn't joined makes no work" {
  loser = each("sq 5/5", "sq 5/5, row 9x9")
  found = fit_of("{loser}; bp 3x5", "sq 135x5, 315x5\nbp 225 3x5") else panic("one fits")
  expect found.routine == 1 and found.exercises[0].sets[0].role is :warmup
}
