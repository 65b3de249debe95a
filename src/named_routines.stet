// Reads a routine that he names himself: "routine Squat week 1 = squat 5/5/5+, leg curl 3x10".
import unicode
import ./groups { SetCount }
import ./names { bare_name }
import ./problems { Problem }
import ./shapes { Shape, Slot }
import ./sets { Reps }
import ./tokens { whole_number }

// One exercise of a routine. 5/5/5 may begin among the warmups, and 3x5 may not.
pub data Prescription { slot: Slot, has_slashes: Bool } where slot.reps.size > 0

pub data NamedRoutine { name: Text, exercises: List<Prescription> }

pub fn NamedRoutine.slots(self) -> Shape { @exercises.map(exercise => exercise.slot) }

// The line begins with "routine". The tokens are those after its "=", with aliases spelled out.
pub fn read_routine(line: Str, tokens: [Text]) -> NamedRoutine {
  (head, _) = line.cut('=')
  name = unicode.trim(unicode.trim(head)["routine".size..])
  if name.is_empty() { fail Problem.bad_routine }

  exercises = tokens.split_where(token => token == ",").map(words => read_prescription(words))
  NamedRoutine { name, exercises }
}

// This reads from the end, since a name may have a number in it too.
fn read_prescription(tokens: [Text]) -> Prescription {
  last_set_plus = tokens.last() == "+"
  end = if last_set_plus { tokens.size - 1 } else { tokens.size }
  var start = Size.of(end - 3) else fail Problem.bad_routine
  has_slashes = tokens[start + 1] == "/"
  while has_slashes and start >= 2 and tokens[start - 1] == "/" { start -= 2 }

  exercise = bare_name(tokens[..start]) else fail Problem.bad_routine
  reps = read_scheme(tokens[start..end])
  Prescription { slot: Slot { exercise, reps, last_set_plus }, has_slashes }
}

fn read_scheme(tokens: [Text]) -> List<Reps> {
  match tokens {
    [count, "x", reps] => {
      sets = SetCount.of(read_number(count)) else fail Problem.bad_scheme
      List.filled(sets, read_reps(reps))
    }
    [_, "/", ..] => {
      sets = SetCount.of((tokens.size + 1) / 2) else fail Problem.bad_scheme
      List.filled_by(sets, at => read_reps(tokens[2 * at]))
    }
    else => fail Problem.bad_routine
  }
}

fn read_reps(token: Str) -> Reps {
  reps = Reps.of(read_number(token)) else fail Problem.bad_scheme
  if reps == 0 { fail Problem.bad_scheme }
  reps
}

fn read_number(token: Str) -> Int { whole_number(token) else fail Problem.bad_routine }
