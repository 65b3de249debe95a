// Generated groups of sets: how a lifter would write each, and what he really did.
import ./dialect { Dialect }
import ./sets { Outcome }
import ./weights { Unit }

// The numbers are hundredths: of the weight as it's written, and of it in the other unit.
pub table Load | written: Str | amount: Int | as_kg: Int | as_lb: Int {
  dumbbell     | "20"         | 2000        | 907        | 4409
  light        | "102.5"      | 10_250      | 4649       | 22_597
  medium       | "140"        | 14_000      | 6350       | 30_865
  heavy        | "315"        | 31_500      | 14_288     | 69_446
}

pub table Scheme | reps: Int {
  singles        | 1
  doubles        | 2
  triples        | 3
  fours          | 4
  fives          | 5
  twelves        | 12
}

pub table Gear | written: Str      | counts: Bool {
  no_gear      | ""                | true
  belt         | " w/ belt"        | true
  chains       | " + chains"       | false
  slingshot    | " with slingshot" | false
  unheard_of   | " w/ Joe"         | false
}

pub table Ending  | written: Str {
  clean           | ""
  last_one_missed | "last one missed"
  last_rep_missed | "failed last rep"
  last_set_missed | "last set missed"
  got_none        | "last set got 0"
  helped          | "spotter helped"
  last_set_helped | "last set assisted"
}

pub table Mark | written: Str {
  unmarked     | ""
  pr           | " (PR)"
  new_pr       | ", new pr!"
  all_pr       | " - all PR"
}

pub table Joint | written: Str {
  comma         | ", "
  semicolon     | "; "
  then          | " then "
}

pub type Style = weight_first | sets_first | triple | listed | spelled
pub type Place = after_comma | in_brackets | in_front
pub type Few = Int where 1 <= it <= 5

pub data Work {
  load: Load,
  unit: Unit,
  sets: Few,
  scheme: Scheme,
  style: Style,
  gear: Gear,
  ending: Ending,
  ending_place: Place,
  mark: Mark,
}

pub type Works = List<Work> where 1 <= it.size <= 3
pub data Line { works: Works, joint: Joint, has_units: Bool }

// One set, as it was lifted.
pub data Lifted {
  load: Load,
  unit: Unit,
  intended_reps: Int,
  reps: Int,
  outcome: Outcome,
  gear: Gear,
  is_marked: Bool,
}

pub fn Line.written(self, dialect: Dialect) -> Text {
  var parts = List<Text>()
  for at, work in @works {
    group = work.group(@has_units, dialect) + work.gear.written
    ending = work.ending.written
    part: Text = match work.ending_place {
      _ if work.ending is :clean => group
      :in_front if at == @works.size - 1 and @has_ending_in_front(dialect) => "{ending} {group}"
      :in_brackets => "{group} ({ending})"
      :after_comma | :in_front => "{group}, {ending}"
    }

    parts.push(part + work.mark.written)
  }

  parts.join(@joint.written)
}

// Words in front of any group but the last might be about the rest of the line too, and words in
// front of a lighter group might be about the one before. So might "last", unless that's a single.
fn Line.has_ending_in_front(self, dialect: Dialect) -> Bool {
  @works is [.., before, last]
    and last.ending_place is :in_front
    and last.ending is not :got_none
    and (last.ending is :helped or (before.sets == 1 and before.scheme is :singles))
    and @in_pounds(last, dialect) >= @in_pounds(before, dialect)
}

fn Line.in_pounds(self, work: Work, dialect: Dialect) -> Int {
  unit = if @has_units { work.unit } else { dialect.unit }
  if unit is :lb { work.load.amount } else { work.load.as_lb }
}

pub fn Line.has_help_in_front(self, dialect: Dialect) -> Bool {
  @has_ending_in_front(dialect) and @works.last()?.ending is some(:helped | :last_set_helped)
}

pub fn Line.has_unit_other_than(self, unit: Unit) -> Bool {
  @has_units and @works.any(work => work.unit != unit)
}

fn Work.group(self, has_unit: Bool, dialect: Dialect) -> Text {
  weight = "{@load.written}{if has_unit { @unit.name } else { "" }}"
  reps = @scheme.reps
  match @style {
    :weight_first => "{weight} {@sets}x{reps}"
    :sets_first => "{@sets} x {reps} @ {weight}"
    :triple if dialect.triple is :sets_reps => "{weight}x{@sets}x{reps}"
    :triple => "{weight}x{reps}x{@sets}"
    :listed => "{weight}x{reps}" + ",{reps}".repeat(@sets - 1)
    :spelled => "{weight} for {@sets} sets of {reps}"
  }
}

pub fn Line.lifted(self, dialect: Dialect) -> List<Lifted> {
  @works.flat_map(work => List.filled_by(work.sets, at => {
    (reps, outcome) = work.how_it_went(is_last: at == work.sets - 1, dialect: dialect)
    Lifted {
      load: work.load,
      unit: if @has_units { work.unit } else { dialect.unit },
      intended_reps: work.scheme.reps,
      reps,
      outcome,
      gear: work.gear,
      is_marked: work.mark is not :unmarked and at == work.sets - 1,
    }
  }))
}

fn Work.how_it_went(self, is_last: Bool, dialect: Dialect) -> (Int, Outcome) {
  reps = @scheme.reps
  match @ending {
    :helped => (reps, :assisted)
    _ if not is_last => (reps, :completed)
    :clean => (reps, :completed)
    :last_one_missed if dialect.last_one is :set => (0, :missed)
    :last_one_missed | :last_rep_missed => (reps - 1, :missed)
    :last_set_missed | :got_none => (0, :missed)
    :last_set_helped => (reps, :assisted)
  }
}

// Returns the weight in hundredths of the unit.
pub fn Lifted.weight_in(self, unit: Unit) -> Int {
  if unit == @unit { @load.amount } else if unit is :kg { @load.as_kg } else { @load.as_lb }
}
