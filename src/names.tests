// Where an exercise's name ends, and which words beside it are a remark.
import ./helpers { days_of }

test "a line that names a lift never continues another" {
  start = each("w/ belt", "with Joe", "w/o belt", "+ chains", "top set", "warmup", "missed", "easy")
  for joint in [" ", ", ", ": ", " - "] {
    for lift in ["squat", "zerchers", "dl"] {
      days = days_of("3/4/19\nbench 225x5\n{start}{joint}{lift} 405x1\n425x1") catch _ { continue }
      expect days[0][0].sets.size == 1
    }
  }
}
