import ./dialect { Dialect }
import ./history { PerformedExercise, replay }
import ./notebooks { read_notebook }
import ./shapes { Shape, Slot }
import ./sets { Reps }

// "sq:555 bp:33" is three fives of sq, and then two triples of bp.
pub fn shape(text: Str) -> Shape {
  text.words().map(word => {
    (exercise, some(digits)) = word.cut(':') else panic("a slot has a colon")
    Slot { exercise, reps: digits.bytes.map(digit => Reps(Int(digit - '0'))) }
  })
}

pub fn days_of(notebook: Str) -> List<List<PerformedExercise>> {
  replay(read_notebook(notebook, Dialect {}).sessions, :kg)
}
