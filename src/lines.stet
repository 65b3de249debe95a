// Reads a line of sets, such as "squat 135x5, 315 3x5, last one missed".
import ./details { Detail, leading_detail }
import ./dialect { Dialect }
import ./exercises { exercise_name, is_bodyweight_lift }
import ./groups { read_group }
import ./lead_ins { is_only_lead_ins, leading_lead_in }
import ./outcomes { mentions_outcome, outcome_named }
import ./problems { Problem }
import ./remarks { Remark, read_remark, role_named }
import ./sets { LoggedSet, Role }
import ./tokens { is_number, is_separator, is_word }

// What the start of a line says about all of its sets, and those of the lines that continue it.
pub data Subject {
  exercise: Text,
  details: List<Detail> = [],
  is_assisted: Bool = false,
  next_role: Role? = none,  // The role in a heading waits for the first group below it.
}

// A line with no sets may be a heading for the lines below it.
pub data SetLine {
  subject: Subject,
  names_exercise: Bool,
  head_has_label: Bool,
  sets: List<LoggedSet>,
}

// A line that names no exercise continues `previous`.
pub fn read_set_line(tokens: [Text], previous: Subject?, dialect: Dialect) -> SetLine {
  start = first_group_start(tokens, dialect)
  (name, remark_words) = split_head(tokens[..start])
  var head = read_remark(remark_words, is_lead: true)

  is_assisted = head.mentions(:assisted)
  var subject = if name.is_empty() {
    previous else fail Problem.no_exercise
  } else {
    Subject { exercise: exercise_name(name), details: head.details, is_assisted }
  }

  head.role = head.role else subject.next_role
  var sets = read_sets(tokens[start..], head, is_bodyweight_lift(subject.exercise), dialect)
  subject.next_role = if sets.is_empty() { head.role } else { none }

  line_details = head.details + subject.details
  for edit set in sets {
    set.add_details(line_details)
    if is_assisted or subject.is_assisted { set.mark_assisted() }
  }

  SetLine { subject, names_exercise: not name.is_empty(), head_has_label: head.has_label, sets }
}

// Returns the number of tokens if there's no group.
pub fn first_group_start(tokens: [Text], dialect: Dialect) -> Size {
  for at in 0..tokens.size {
    if at > 0 and tokens[at] == "bar" and is_kind_of_bar(tokens[at - 1]) { continue }

    // A faulty group is still a group, and its fault is reported when it's read in earnest.
    group = read_group(tokens[at..], dialect, true) catch _ { return at }
    if group is not none { return at }
  }

  tokens.size
}

fn is_kind_of_bar(word: Str) -> Bool {
  word is "high" | "low" | "trap" | "hex" | "safety" | "ez" | "t" | "straight" | "cambered"
}

// Splits what precedes the first set into the exercise's name and a remark.
fn split_head(head: [Text]) -> (List<Text>, List<Text>) {
  words = without_marks(head)
  end = name_end(words)
  var name = List<Text>(), remark = List<Text>(), rest = words[..end]
  while rest is [word, ..] {
    size = remark_term_size(rest)
    if size > 0 {
      remark.extend(rest[..size])
    } else if casts_doubt(word) {
      fail Problem.maybe_not_lifted
    } else if is_word(word) or (head.has(":") and is_numbered_term(rest)) {
      name.push(word)
    } else {
      fail Problem.bad_name
    }

    rest = rest[max(size, 1)..]
  }

  (name, remark + words[end..])
}

fn without_marks(head: [Text]) -> List<Text> {
  var words = List<Text>()
  for at, token in head {
    if is_separator(token) or token == ":" {
      // "work: up to" marks a role, so it mustn't turn into the link "work up to".
      if at > 0 and head[at - 1] == "work" { words[words.size - 1] = "working" }
    } else {
      words.push(token)
    }
  }

  words
}

// Returns where the name ends, so that just remarks and lead-ins are left. Details alone aren't a
// name: "belt squat" is an exercise, but "belt 405x1" continues the one above.
fn name_end(words: [Text]) -> Size {
  var at: Size = 0
  var end: Size = 0
  var has_name = false
  while words[at..] is [word, ..] and word is not "with" | "without" | "+" {
    rest = words[at..]
    size = leading_lead_in(rest)?.1 else remark_term_size(rest)
    if size > 0 {
      at += size
    } else if leading_detail(rest) is some((detail, detail_size)) {
      at += detail_size

      // "squat belt" is a squat, but "squat paused" is an exercise of its own.
      if detail is not :gear | :comment { end = at }
    } else {
      at += 1
      end = at
      has_name = true
    }
  }

  if has_name { end } else { 0 }
}

// Returns how many of the leading words are a remark even inside a name, as in "banded bench".
fn remark_term_size(words: [Text]) -> Size {
  if outcome_named(words[0]) is not none or role_named(words[0]) is not none { return 1 }
  match leading_detail(words) {
    some((:bands | :chains | :reverse_bands | :slingshot | :suit, size)) => size
    some((_, size)) if words[0] == "no" => size
    else => 0
  }
}

// A plan or an attempt, as in "next week 325x5", mustn't pass for a new exercise.
fn casts_doubt(word: Str) -> Bool {
  word is "tried" | "try" | "attempt" | "attempted" | "almost" | "no" | "not" | "skip" | "skipped"
    or word is "plan" | "planned" | "goal" | "next" | "tomorrow" | "yesterday" | "last"
    or word.ends_with("n't")
    or word.ends_with("n’t")
}

// Accepts the "2 board" of "2 board press:", but not a weight or a misspelled date.
fn is_numbered_term(words: [Text]) -> Bool {
  words is [number, "board" | "inch" | "in" | "count" | "ct" | "sec" | "arm" | "leg", ..]
    and is_number(number)
}

// A remark is about the group before it, unless it leads straight into one: ", missed 405x1".
fn read_sets(
  tokens: [Text],
  head: Remark,
  is_bodyweight: Bool,
  dialect: Dialect,
) -> List<LoggedSet> {
  var sets = List<LoggedSet>(), words = List<Text>(), rest = tokens
  var line_details = List<Detail>()  // "All" and "both" cover the groups that are to come, too.
  var group_start: Size = 0
  var is_after_separator = false, is_any_unit_assumed = false, may_lead_carry_on = false
  while rest is [token, ..] {
    if read_group(rest, dialect, is_bodyweight) is some(group) {
      if not words.is_empty() and not is_after_separator { fail Problem.words_between_sets }
      lead = if sets.is_empty() { head } else { read_lead(words) }

      // In ", slingshot 365x1, 405x1", the 405 may or may not be in the slingshot too.
      if may_lead_carry_on and is_only_lead_ins(words) { fail Problem.words_between_sets }
      may_lead_carry_on = not sets.is_empty() and lead.rules_out_record()

      group_start = sets.size
      sets.extend(group.sets)
      lead.apply(edit sets, group_start, dialect)
      line_details.extend(lead.line_details())

      words.clear()
      is_after_separator = false
      if group.is_unit_assumed { is_any_unit_assumed = true }
      rest = rest[group.token_count..]
      continue
    }

    rest = rest[1..]

    // A dash or a bracket doesn't part a lead-in from its group: ", back off - 275x8".
    is_mark_in_lead =
      token == ";" and is_after_separator and not words.is_empty() and is_only_lead_ins(words)
    if is_mark_in_lead and rest_of_lead(rest, dialect) is some(more) {
      words.extend(without_marks(more))
      rest = rest[more.size..]
      continue
    }

    if not is_separator(token) { words.push(token) }
    if is_separator(token) or rest.is_empty() {
      remark = read_remark(words)
      remark.apply(edit sets, group_start, dialect)
      line_details.extend(remark.line_details())
      words.clear()
      is_after_separator = true
    }
  }

  // A miss beside the name is only clear if there's just one group for it to be about.
  if head.mentions(:missed) and (sets.is_empty() or group_start > 0) {
    fail Problem.unclear_outcome
  }

  if is_any_unit_assumed and sets.any(set => set.weight.unit != dialect.unit) {
    fail Problem.mixed_units
  }

  for edit set in sets { set.add_details(line_details) }
  sets
}

// Returns the tokens before the next group, or none if a comma or the line's end comes first.
fn rest_of_lead(tokens: [Text], dialect: Dialect) -> [Text]? {
  more = tokens[..first_group_start(tokens, dialect)]
  if more.size == tokens.size or more.any(token => token is "," | "then") { return none }

  // In "365x3, top set (missed) 405x1", the miss may be about either weight.
  if more.find_last_where(token => token == ";") is some(mark) {
    aside = read_lead(without_marks(more[..mark]))
    if aside.rules_out_record() or aside.role is not none { fail Problem.words_between_sets }
  }

  more
}

// Unknown words before a group may name another exercise, or a plan: ", next week 325x5".
fn read_lead(words: [Text]) -> Remark {
  lead = read_remark(words, is_lead: true)
  if lead.details.has(:unknown) { fail Problem.words_between_sets }

  // In "405x1, missed and back off 315x5", the miss is more likely the 405.
  for at, word in words {
    begins_clause = word == "and" and leading_lead_in(words[at + 1..]) is not none
    if begins_clause and mentions_outcome(words[..at]) { fail Problem.words_between_sets }
  }

  lead
}
