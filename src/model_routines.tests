// Converts generated training with its routine lines and without, and checks what they changed
// against a slow model of fitting. The model shares no code with the converter.
import ./exports { Export, PerformedSession }
import ./helpers { export_of }
import ./history { PerformedExercise }

// There are few of each, so that routines often fit.
type Lift = squat | row
type Count = Int where 1 <= it <= 2
type Style = times | slashes

table Load | pounds: Int {
  light    | 135
  medium   | 300
  heavy    | 315
}

table Remark | written: Str {
  plain      | ""
  amrap      | " amrap"
  warmup     | " warmup"
  missed     | " missed"
  pr         | " PR"
}

type Scheme = List<Count> where 1 <= it.size <= 3
data Planned { lift: Lift, scheme: Scheme, style: Style, is_plus: Bool }
type Plan = List<Planned> where 1 <= it.size <= 2
type Plans = List<Plan> where 1 <= it.size <= 5

data Lifted { load: Load, reps: Count, remark: Remark }
type Visit = List<Lifted> where 1 <= it.size <= 6
type Day = List<Visit> where 1 <= it.size <= 4  // Squats and rows take turns.
type Days = List<Day> where 1 <= it.size <= 6

fn Planned.has_slashes(self) -> Bool { @style is :slashes and @scheme.size > 1 }

fn Planned.target(self, at: Int) -> Int {
  @scheme[if @has_slashes() { at } else { 0 }]
}

fn Planned.is_plus_at(self, at: Int) -> Bool { @is_plus and at == @scheme.size - 1 }

fn Planned.written(self) -> Text {
  listed = @scheme.map(reps => "{reps}").join("/")
  scheme = if @has_slashes() { listed } else { "{@scheme.size}x{@scheme[0]}" }
  "{@lift.name} {scheme}{if @is_plus { "+" } else { "" }}"
}

fn notebook_text(plans: [Plan], days: [Day]) -> Text {
  var text = ""
  for at, plan in plans {
    text.add("routine R{at} = {plan.map(planned => planned.written()).join(", ")}\n")
  }

  for day in days {
    text.add("3/4/19\n")
    for at, visit in day {
      sets = visit.map(set => "{set.load.pounds}x{set.reps}{set.remark.written}")
      text.add("{Lift.all[at % 2].name} {sets.join(", ")}\n")
    }
  }

  text
}

// Returns the positions of the sets that the scheme takes.
fn run_in(planned: Planned, is_first: Bool, visit: Visit, done: PerformedExercise) -> List<Int>? {
  size = planned.scheme.size
  is_loose = not is_first and not planned.is_plus and not planned.has_slashes()
  usable = List
    .filled_by(visit.size, at => Int(at))
    .filter(at => not is_loose or done.sets[at].role is :working)
  var scored = List<(Int, List<Int>)>()
  for start in 0..usable.size - size + 1 {
    run = copy usable[start..start + size]
    var equal_sets = 0, is_allowed = true
    for index, at in run {
      (set, target) = (visit[at], planned.target(index))
      is_plus = planned.is_plus_at(index)
      may_be_warmup = planned.has_slashes() and index < size - 1 and set.remark is not :warmup
      if set.reps == target or (is_plus and set.reps > target) { equal_sets += 1 }
      if is_plus and index > 0 and set.load.pounds < visit[at - 1].load.pounds {
        is_allowed = false
      }

      if done.sets[at].role is :warmup and not may_be_warmup { is_allowed = false }
    }

    if is_loose {
      scored.push((equal_sets, run))
    } else if is_allowed and equal_sets == size {
      scored.push((visit[run[size - 1]].load.pounds, run))
    }
  }

  scored.sort_by(each => -each.0)
  (try scored.first()).1
}

// A set of the session that stands for one of the template's.
data Taken { visit: Int, set: Int, target: Int, is_plus: Bool }

// This is empty if the session doesn't fit.
fn sets_taken(plan: Plan, day: Day, plain: [PerformedExercise]) -> List<Taken> {
  var taken = List<Taken>(), next = 0
  for visit, done in plain {
    planned = plan[next]
    if done.exercise != planned.lift.name { continue }
    run = run_in(planned, next == 0, day[visit], done) else continue
    for at, set in run {
      taken.push(Taken { visit, set, target: planned.target(at), is_plus: planned.is_plus_at(at) })
    }

    next += 1
    if next == plan.size { return taken }
  }

  []
}

fn expect_deviations(session: PerformedSession, taken: [Taken]) {
  var expected = List<Text>()
  for visit, done in session.exercises {
    var number = 0
    for at, set in done.sets {
      if set.role is :warmup { continue }
      number += 1
      if taken.first_where(each => each.visit == visit and each.set == at) is some(own) {
        if set.reps < own.target or (set.reps > own.target and not own.is_plus) {
          expected.push("different_reps {visit + 1} {number}")
        }
      } else if taken.any(each => each.visit == visit) {
        expected.push("extra_set {visit + 1} {number}")
      } else {
        expected.push_unique("extra_exercise {visit + 1} 0")
      }
    }
  }

  expect expected == session.deviations.map(found => {
    "{found.kind.name} {found.exercise_number} {found.working_set else 0}"
  })
}

fn template_names(export: Export) -> List<Text> {
  export.sessions.map(session => export.templates[session.template - 1].name)
}

test "naming routines changes just what the model says" (plans: Plans, days: Days) {
  (plain, named) = (export_of(notebook_text([], days)), export_of(notebook_text(plans, days)))
  names = template_names(named)
  var other_days = List<Day>(), other_names = List<Text>()
  for at, day in days {
    var expected = copy plain.sessions[at].exercises
    var most = List<Taken>(), winner = ""
    for number, plan in plans {
      taken = sets_taken(plan, day, expected)
      if taken.size <= most.size { continue }
      most = taken
      winner = "R{number}"
    }

    for taken in most { expected[taken.visit].sets[taken.set].role = :working }
    expect named.sessions[at].exercises == expected
    if most.is_empty() {
      other_days.push(day)
      other_names.push(names[at])
    } else {
      expect names[at] == winner
      expect_deviations(named.sessions[at], most)
    }
  }

  expect other_names == template_names(export_of(notebook_text([], other_days)))
  expect named.templates.map(template => template.name) == Set.of(names).keys()
  expect named.unused_routines
    == List.filled_by(plans.size, at => "R{at}").filter(name => not names.has(name))
}
