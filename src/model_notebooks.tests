// Generated notebooks: their text, the sets that were really done, and what has to be reported.
import ./dialect { Dialect }
import ./model_lines { Gear, Lifted, Line }
import ./weights { Unit }

pub table Lift | written: Str | exercise: Str {
  short_squat  | "Sq"         | "squat"
  squat        | "squats"     | "squat"
  bench        | "bench -"    | "bench press"
}

// The last three are close enough for one to follow another without its year.
pub table When | iso: Str     | written: Str          | without_year: Str {
  long_ago     | "1999-03-05" | "3/5/99"              | "3/5"
  december     | "2018-12-30" | "December 30th, 2018" | "12/30"
  monday       | "2019-03-04" | "Mon 3/4/19"          | "Mar 4"
  wednesday    | "2019-03-06" | "2019-03-06"          | "3/6"
}

pub type Opening = named | with_colon | heading | aliased
pub type Interlude = nothing | blank | note | label | units(Unit)
pub type DateLine = alone | titled | with_sets
pub type Continued = List<(Interlude, Line)> where it.size <= 2
pub type Blocks = List<Block> where it.size <= 4

// One exercise's lines. The gear stands beside its name.
pub data Block { lift: Lift, gear: Gear, opening: Opening, first: Line, continued: Continued }
pub data Day { when: When, omits_year: Bool, date_line: DateLine, blocks: Blocks }

pub data Done { exercise: Text, set: Lifted, name_gear: Gear }
pub data Workout { date: Text, sets: List<Done> = [] }

pub data Diary {
  dialect: Dialect,
  lines: List<Text> = [],
  workouts: List<Workout> = [],
  reported: List<(Text, Text)> = [],  // Each is a heading of the report, and a line under it.
}

pub fn Done.is_marked_record(self) -> Bool {
  @set.is_marked
    and @set.outcome is :completed
    and [@set.gear, @name_gear].all(gear => gear is not :slingshot | :unheard_of)
}

table gear_heading(gear: Gear) -> Str? {
  :no_gear    => none
  :belt       => "Belts, wraps, sleeves and straps"
  :chains     => "Chains (these sets don't count for records)"
  :slingshot  => "Slingshot (these sets don't count for records)"
  :unheard_of => "Words that weren't understood (these sets don't count for records)"
}

pub fn diary_of(days: [Day], dialect: Dialect) -> Diary {
  var diary = Diary { dialect }
  for at, day in days {
    is_near = at > 0 and 0 < Int(days[at - 1].when) <= Int(day.when)
    diary.add_day(
      day,
      if day.omits_year and is_near { day.when.without_year } else { day.when.written },
    )
  }

  diary
}

fn Diary.add_day(edit self, day: Day, date: Str) {
  @workouts.push(Workout { date: day.when.iso })
  if day.date_line is :with_sets and day.blocks.first()?.opening == :named {
    for at, block in day.blocks {
      @add_block(block, if at == 0 { "{date} " } else { "" })
    }

    return
  }

  @lines.push(if day.date_line is :titled { "{date} cold garage" } else { "{date}" })
  if day.date_line is :titled { @report("Not recorded: Notes and titles") }
  for block in day.blocks { @add_block(block, "") }
}

fn Diary.add_block(edit self, block: Block, prefix: Str) {
  name = "{block.lift.written}{block.gear.written}"
  match block.opening {
    :named => @add_line("{prefix}{name} ", block.first, block)
    :with_colon => @add_line("{name}: ", block.first, block)
    :heading => {
      @lines.push("{name}:")
      @add_line("", block.first, block)
    }
    :aliased => {
      @lines.push("alias main = {block.lift.written}")
      @lines.push_unique("alias ng = missed")  // This one has to last through later sessions.
      @add_line("main{block.gear.written} ", block.first, block)
    }
  }

  var above = block.first
  for (interlude, line) in block.continued {
    // He has to name the exercise again where help or a unit may carry on.
    may_unit_carry_on =
      above.has_unit_other_than(@dialect.unit) and not line.has_units and interlude is not :units(_)
    if above.has_help_in_front(@dialect) or may_unit_carry_on { @lines.push("{name}:") }
    @add_interlude(interlude)
    @add_line("", line, block)
    above = line
  }
}

fn Diary.add_interlude(edit self, interlude: Interlude) {
  match interlude {
    :nothing => {}
    :blank => @lines.push("")
    :note => {
      @lines.push("note: Joe missed 405x1")
      @report("Not recorded: Notes and titles")
    }
    :label => {
      @lines.push("back off:")
      @report("Not recorded: Comments")
    }
    :units(unit) => {
      @lines.push("units {unit.name}")
      @dialect.unit = unit
    }
  }
}

fn Diary.add_line(edit self, start: Str, line: Line, block: Block) {
  text = "{start}{line.written(@dialect)}"
  @lines.push(if block.opening is :aliased { text.replace("missed", "NG") } else { text })
  for set in line.lifted(@dialect) {
    edit workout = @workouts.last() else panic("a day has begun")
    done = Done { exercise: block.lift.exercise, set, name_gear: block.gear }
    workout.sets.push(done)
    if set.is_marked {
      @report(if done.is_marked_record() { "Records marked PR" } else { "Not recorded: Comments" })
    }

    for gear in [set.gear, block.gear] {
      if gear_heading(gear) is some(heading) { @report("Not recorded: {heading}") }
    }
  }

  for work in line.works.filter(each => each.scheme is not :singles) {
    match work.ending {
      :last_one_missed if @dialect.last_one is :rep =>
        @report("Assumed: only the last rep was missed")
      :last_one_missed | :last_set_missed =>
        @report("Assumed: no rep of a missed set was completed")
      else => {}
    }
  }
}

// The latest line has to be reported under this heading.
fn Diary.report(edit self, heading: Str) {
  date = @workouts[@workouts.size - 1].date
  @reported.push_unique((heading, "line {@lines.size} ({date}): {@lines[@lines.size - 1]}"))
}
