// Reads a line of sets, such as "squat 135x5, 315 3x5, last one missed".
import ./dialect { Dialect }
import ./exercises { is_bodyweight_lift }
import ./heads { Head, first_group_start, read_head }
import ./layout { Layout }
import ./line_sets { LineSets, is_covered, read_sets, stays_heeded }
import ./meanings { Meaning, has_qualifier, heeds, meaning_of, says_spotted }
import ./names { is_never_in_name }
import ./outcomes { mentions_outcome }
import ./problems { Problem }
import ./reach { Cover, Doubts }
import ./sets { LoggedSet, Role }
import ./weights { Unit }

// The exercise that a line is about, and all that a line which continues it has to know.
pub data Subject {
  exercise: Text,
  cover: Cover,             // This stood beside the name.
  next_role: Role? = none,  // The role in a heading waits for the first group below it.
  has_sets: Bool = false,
  doubts: Doubts = Doubts {},
  has_other_unit: Bool = false,  // The latest line of weights had a unit that isn't the notebook's.
}

// A line with no sets may be a heading for the lines below it.
pub data SetLine {
  subject: Subject,
  names_exercise: Bool,
  head_has_comment: Bool,
  sets: List<LoggedSet>,
}

fn Subject.layout(self, tokens: [Text], dialect: Dialect) -> Layout {
  from tokens

  Layout { tokens, dialect, is_bodyweight: is_bodyweight_lift(@exercise) }
}

// Only on a line with no name can later words end what's said before the first group.
spec fn SetLine.heeds_head(self, meaning: Meaning, line: Layout) -> Bool {
  is_on_every_set = every at, set in @sets {
    heeds(set, meaning) or (not @names_exercise and line.may_have_ended(meaning, at))
  }

  match meaning {
    :outcome(:missed) => @sets.last() is some(set) and set.outcome is :missed
    :outcome(_) | :detail(_) =>
      is_on_every_set and (@subject.cover.carries(meaning) or not @names_exercise)
    :some_detail | :comment_or_pr_mark | :detail_or_pr_mark | :nothing => true
  }
}

// A line that names no exercise continues `previous`.
pub fn read_set_line(tokens: [Text], previous: Subject?, dialect: Dialect) -> SetLine {
  spec head_size = first_group_start(tokens, dialect)

  // Every group's sets come out once and in order, and no word after the first group is lost.
  claim if succeeds {
    result.subject.layout(tokens[head_size..], dialect).is_read_as(result.sets)
  }

  // No rep is taken away unless the line says so.
  claim if succeeds and not mentions_outcome(tokens) {
    result.subject.layout(tokens[head_size..], dialect).has_reps_of(result.sets)
  }

  // No set is marked PR unless the line says so of its group.
  claim if succeeds {
    result.subject.layout(tokens[head_size..], dialect).has_pr_marks_of(result.sets)
  }

  // A miss, help or such gear as chains can't get lost in the exercise's name.
  claim if succeeds {
    every word in tokens[..head_size] {
      if is_never_in_name(word) {
        result.heeds_head(
          meaning_of(word, has_qualifier(tokens)),
          result.subject.layout(tokens[head_size..], dialect),
        )
      }
    }
  }

  // What's said beside a name covers the lines that continue it.
  claim if succeeds and not result.names_exercise {
    previous is some(above)
      and result.subject.exercise == above.exercise
      and result.subject.cover == above.cover
  }

  claim if succeeds {
    every set in result.sets { result.subject.cover.is_heeded_by(set) }
  }

  start = first_group_start(tokens, dialect)
  head = read_head(tokens, start, previous?.next_role)
  var subject = if head.exercise is some(exercise) {
    Subject { exercise, cover: Cover.of(head) }
  } else {
    previous else fail Problem.no_exercise
  }

  is_heading = start == tokens.size
  if is_heading and head.remark.mentions(:missed) { fail Problem.unclear_outcome }
  sets: List<LoggedSet> = if is_heading {
    []
  } else {
    subject.read_groups(head, tokens[start..], dialect)
  }

  subject.next_role = if is_heading { head.remark.role } else { none }
  line = SetLine {
    subject,
    names_exercise: head.exercise is not none,
    head_has_comment: head.remark.has_line_comment(),
    sets,
  }

  // Whatever the head says is in a cover or on the last set.
  spec layout = line.subject.layout(tokens[start..], dialect)
  prove if head.remark.carries(:outcome(:missed)) { line.heeds_head(:outcome(:missed), layout) }
  prove if says_spotted(head.words) { line.heeds_head(:outcome(:assisted), layout) }
  prove every detail in head.remark.details { line.heeds_head(:detail(detail), layout) }

  line
}

// Returns the sets of a line of this exercise, whose tokens are those after its head.
fn Subject.read_groups(edit self, head: Head, tokens: [Text], dialect: Dialect) -> List<LoggedSet> {
  proved require not head.remark.has_pr_mark
  spec line = (old self).layout(tokens, dialect)
  claim if succeeds { line.is_read_as(result) and line.has_pr_marks_of(result) }
  claim if succeeds and head.remark.outcome_words.is_empty() and not mentions_outcome(tokens) {
    line.has_reps_of(result)
  }

  claim if succeeds {
    every set in result { @cover.is_heeded_by(set) }
  }

  claim if succeeds and head.exercise is none { is_covered(line, Cover.of(head), result) }
  claim if succeeds and head.remark.mentions(:missed) { result.last()?.outcome == :missed }

  // Below a line of sets, this one's first group is a later group of that line.
  if @has_sets {
    if not @doubts.are_settled_by(head.words) { fail Problem.may_carry_on }
    @doubts.take_in(head.words)
  }

  line_cover = if head.exercise is none { Cover.of(head) } else { Cover {} }
  var found = read_sets(@layout(tokens, dialect), head.remark, line_cover, edit @doubts)
  @take_in_units(found, dialect.unit)
  @has_sets = true
  spec uncovered = found.sets
  @cover.apply(edit found.sets)
  proof stays_heeded(line, uncovered, found.sets)
  take found.sets
}

// A weight with no unit is refused if its line, or the line of weights above, has another unit.
fn Subject.take_in_units(edit self, line: LineSets, usual: Unit) {
  has_other_unit = line.sets.any(set => set.weight.unit != usual)
  if line.is_any_unit_assumed and (has_other_unit or @has_other_unit) { fail Problem.mixed_units }
  if has_other_unit or line.sets.any(set => set.weight.amount > 0) {
    @has_other_unit = has_other_unit
  }
}
