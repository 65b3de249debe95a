// Reads a line of sets, such as "squat 135x5, 315 3x5, last one missed".
part proofs/lines

import ./details { Detail }
import ./dialect { Dialect }
import ./exercises { is_bodyweight_lift }
import ./groups { Group, read_group }
import ./heads { first_group_start, read_head }
import ./layout { Layout }
import ./lead_ins { as_one_phrase, has_words_of, is_only_lead_ins, leading_lead_in }
import ./meanings {
  Meaning, has_qualifier, heeds, is_harmless_word, may_end, meaning_of, rules_out_record,
}
import ./names { is_never_in_name }
import ./outcomes { mentions_outcome }
import ./places { Place }
import ./plans { tells_of_past }
import ./problems { Problem }
import ./reach { Cause, Cover, Doubts, causes_in, repeats_any }
import ./remarks { Remark, may_end_with_rating, read_remark }
import ./sets { LoggedSet, Role, all_follow_from }
import ./tokens { is_separator }

// The exercise that a line is about, and all that a line which continues it has to know.
pub data Subject {
  exercise: Text,
  cover: Cover,             // This stood beside the name.
  next_role: Role? = none,  // The role in a heading waits for the first group below it.
  has_sets: Bool = false,
  doubts: Doubts = Doubts {},
  has_other_unit: Bool = false,  // The latest line of weights had a unit that isn't the notebook's.
}

// A line with no sets may be a heading for the lines below it.
pub data SetLine {
  subject: Subject,
  names_exercise: Bool,
  head_has_comment: Bool,
  sets: List<LoggedSet>,
}

fn Subject.layout(self, tokens: [Text], dialect: Dialect) -> Layout {
  Layout { tokens, dialect, is_bodyweight: is_bodyweight_lift(@exercise) }
}

// Only on a line with no name can later words end what's said before the first group.
spec fn SetLine.heeds_head(self, meaning: Meaning, line: Layout) -> Bool {
  is_on_every_set = every at, set in @sets {
    heeds(set, meaning) or (not @names_exercise and line.may_have_ended(meaning, at))
  }

  match meaning {
    :outcome(:missed) => @sets.last() is some(set) and set.outcome is :missed
    :outcome(_) | :detail(_) =>
      is_on_every_set and (@subject.cover.carries(meaning) or not @names_exercise)
    :some_detail | :comment_or_pr_mark | :detail_or_pr_mark | :nothing => true
  }
}

// A line that names no exercise continues `previous`.
pub fn read_set_line(tokens: [Text], previous: Subject?, dialect: Dialect) -> SetLine {
  spec head_size = first_group_start(tokens, dialect)

  // Every group's sets come out once and in order, and no word after the first group is lost.
  claim if succeeds {
    result.subject.layout(tokens[head_size..], dialect).is_read_as(result.sets)
  }

  // No rep is taken away unless the line says so.
  claim if succeeds and not mentions_outcome(tokens) {
    result.subject.layout(tokens[head_size..], dialect).has_reps_of(result.sets)
  }

  // No set is marked PR unless the line says so of its group.
  claim if succeeds {
    result.subject.layout(tokens[head_size..], dialect).has_pr_marks_of(result.sets)
  }

  // A miss, help or such gear as chains can't get lost in the exercise's name.
  claim if succeeds {
    every word in tokens[..head_size] {
      if is_never_in_name(word) {
        result.heeds_head(
          meaning_of(word, has_qualifier(tokens)),
          result.subject.layout(tokens[head_size..], dialect),
        )
      }
    }
  }

  // What's said beside a name covers the lines that continue it.
  claim if succeeds and not result.names_exercise {
    previous is some(above)
      and result.subject.exercise == above.exercise
      and result.subject.cover == above.cover
  }

  claim if succeeds {
    every set in result.sets { result.subject.cover.is_heeded_by(set) }
  }

  start = first_group_start(tokens, dialect)
  head = read_head(tokens, start, previous?.next_role)
  var cover = Cover {}
  var subject = if head.exercise is some(exercise) {
    Subject { exercise, cover: Cover.of(head) }
  } else {
    cover = Cover.of(head)
    previous else fail Problem.no_exercise
  }

  // Below a line of sets, this one's first group is a later group of that line.
  if subject.has_sets and start < tokens.size {
    if not subject.doubts.are_settled_by(head.words) { fail Problem.may_carry_on }
    subject.doubts.take_in(head.words)
  }

  is_bodyweight = is_bodyweight_lift(subject.exercise)
  var sets = read_sets(tokens[start..], head.remark, cover, edit subject, is_bodyweight, dialect)
  subject.next_role = if sets.is_empty() { head.remark.role } else { none }
  if not sets.is_empty() { subject.has_sets = true }

  spec uncovered = sets
  subject.cover.apply(edit sets)
  proof stays_heeded(subject.layout(tokens[start..], dialect), uncovered, sets)
  line = SetLine {
    subject,
    names_exercise: head.exercise is not none,
    head_has_comment: head.remark.has_line_comment(),
    sets,
  }

  line
}

// A remark is about the group before it, unless it leads straight into one: ", missed 405x1".
// `first_cover` is empty if the line has a name, since its subject then covers every set.
fn read_sets(
  tokens: [Text],
  head: Remark,
  first_cover: Cover,
  edit subject: Subject,
  is_bodyweight: Bool,
  dialect: Dialect,
) -> List<LoggedSet> {
  proved require not head.has_pr_mark
  spec line = Layout { tokens, dialect, is_bodyweight }
  spec is_without_outcome = head.outcome_words.is_empty() and not mentions_outcome(tokens)
  claim if succeeds { line.is_read_as(result) }
  claim if succeeds { line.has_pr_marks_of(result) }
  claim if succeeds and is_without_outcome { line.has_reps_of(result) }
  claim if succeeds {
    every at, set in result {
      every meaning: Meaning {
        if first_cover.carries(meaning) { heeds(set, meaning) or line.may_have_ended(meaning, at) }
      }
    }
  }

  claim if succeeds and head.mentions(:missed) {
    result.last() is some(set) and set.outcome is :missed
  }

  var sets = List<LoggedSet>(), words = List<Text>()
  var line_details = List<Detail>()  // "All" and "both" cover the groups that are to come, too.
  var latest_target: Size? = none    // This set is a plus set if a plus follows its group.
  var bare_plus_sets = List<Size>()
  var lead_causes = List<Cause>()  // These led straight into the latest group, after another.
  var cover = copy first_cover, covers = List<Cover>()  // There's one for each set.
  var place = Place.after_group
  var at: Size = 0
  var group_start: Size = 0
  var gap_start: Size = 0  // This is the first token after the latest group.
  var is_after_separator = false, is_any_unit_assumed = false, is_group_said_alike = false
  while at < tokens.size {
    invariant at <= tokens.size and (at < tokens.size or words.is_empty())
    invariant sets.size > 0 or not is_after_separator
    invariant is_read_up_to(line, at, sets, words)
    invariant line.has_pr_marks_of(sets)
    invariant if words.has("pr") and line.group_at(at) is none { has_pr_for(line, at) }
    invariant if is_without_outcome { not mentions_outcome(words) and line.has_reps_of(sets) }
    invariant covers.size == sets.size and are_left_of(line, first_cover, covers, cover)

    // A waiting word can only end something for the sets that are still to come.
    invariant words.is_empty() or has_endings_of(line, words, sets.size)
    invariant if head.mentions(:missed) and group_start == 0 and sets.last() is some(set) {
      set.outcome is :missed
    }

    spec before = sets
    spec waiting = words
    if read_group(tokens[at..], dialect, is_bodyweight) is some(group) {
      if not words.is_empty() and not is_after_separator { fail Problem.words_between_sets }
      group_end = at + group.token_count
      if not group.ends_with_load
          and may_end_with_rating(tokens[at..group_end], tokens[group_end..]) {
        fail Problem.reps_or_rating
      }

      lead = if sets.is_empty() { head } else { read_lead(words) }

      // In "slingshot 315x3, top set (raw) 335x1", the lead-in mustn't be what ends the slingshot.
      spec cover_before = cover
      spec covers_before = covers
      straight_words = last_phrase(tokens[gap_start..at])
      straight_cover = cover.after(straight_words, subject.doubts)
      cover = cover.after(words, subject.doubts)
      if cover != straight_cover and subject.doubts.are_settled_by(straight_words) {
        fail Problem.words_between_sets
      }

      // In ", slingshot 365x1, 405x1", the 405 may or may not be in the slingshot too.
      if not sets.is_empty() {
        if not subject.doubts.are_settled_by(words) { fail Problem.words_between_sets }
        subject.doubts.take_in(words)
      }

      refuse_doubtful_lead(lead, tokens[gap_start..at], sets[group_start..], group)

      if latest_target is some(target) and is_plus_before_group(tokens[gap_start..at]) {
        bare_plus_sets.push(target)
      }

      group_start = sets.size
      sets.extend(group.sets)
      covers.grow_to(sets.size, cover)
      proof stays_left(line, first_cover, covers_before, cover_before, words, covers, cover)
      latest_target = if group.may_take_plus { sets.size - 1 } else { none }
      proof keeps_reps(line, at, before, words, group)
      prove if lead.mentions(:missed) { lead.carries(:outcome(:missed)) }
      lead.apply(edit sets, group_start, dialect)

      // The cover has the head's details, so that they can end.
      if group_start > 0 { line_details.extend(lead.line_details()) }
      proof past_group(line, at, before, words, group, lead, sets)

      lead_causes = causes_in(words)
      words.clear()
      place = :after_group
      is_after_separator = false
      is_group_said_alike = false
      if group.is_unit_assumed { is_any_unit_assumed = true }
      at = group_end
      gap_start = at
      continue
    }

    token = tokens[at]
    at += 1

    // A dash or a bracket doesn't part a lead-in from its group: ", back off - 275x8".
    is_separator_in_lead = token is ";" | "--"
      and is_after_separator
      and not words.is_empty()
      and is_only_lead_ins(words)
    if is_separator_in_lead and lead_end(tokens, at, is_bodyweight, dialect) is some(end) {
      // In "340x8 (amrap) PR! 225x10", the lead-in would take the mark from the 340.
      for index in at..end {
        (earlier, later) = (tokens[gap_start..index], tokens[index..])
        if later[0] == "pr" and not is_before_group(earlier, later, is_bodyweight, dialect) {
          fail Problem.words_between_sets
        }
      }

      words.extend(as_one_phrase(tokens[at..end]))
      prove every word in words {
        waiting.has(word) or tokens[at..end].has(word) or word == "working"
      }

      proof past_lead(line, at - 1, sets, waiting, end, words)
      at = end
      continue
    }

    if not is_separator(token) {
      words.push(token)
      proof past_word(line, at - 1, sets, waiting)
    }

    if is_separator(token) or at == tokens.size {
      is_set_off = place is :after_group
        and words.has("pr")
        and is_before_group(tokens[gap_start..at - 1], tokens[at - 1..], is_bodyweight, dialect)
      remark = read_remark(words, if is_set_off { :set_off } else { place })
      remark.apply(edit sets, group_start, dialect)
      line_details.extend(remark.line_details())

      // In "315x1 - spotted 335x1 - spotted", the first "spotted" is more likely the 315's.
      if repeats_any(words, lead_causes) { fail Problem.on_both_sides }

      spec remark_end = if is_separator(token) { at - 1 } else { at }
      proof past_remark(line, remark_end, before, words, remark, sets)
      words.clear()
      is_after_separator = true
      if token == "then" { place = :across_then }

      // In "315 2x5, last rep missed (both)", the "both" would have to stretch the miss.
      if remark.says_only_all() { is_group_said_alike = true }
      if is_group_said_alike and not went_alike(sets[group_start..]) {
        fail Problem.unclear_outcome
      }
    }
  }

  // A miss beside the name is only clear if there's just one group for it to be about.
  if head.mentions(:missed) and (sets.is_empty() or group_start > 0) {
    fail Problem.unclear_outcome
  }

  has_other_unit = sets.any(set => set.weight.unit != dialect.unit)
  if is_any_unit_assumed and (has_other_unit or subject.has_other_unit) { fail Problem.mixed_units }
  if has_other_unit or sets.any(set => set.weight.amount > 0) {
    subject.has_other_unit = has_other_unit
  }

  if not sets.is_empty() {
    subject.doubts.end_line(cover, lead_into_next_line(tokens[gap_start..]))
  }

  if latest_target is some(target) and is_plus_at_end(tokens[gap_start..]) {
    bare_plus_sets.push(target)
  }

  spec remarked = sets
  for edit set in sets { set.add_details(line_details) }
  assume_only_targets(edit sets, bare_plus_sets)
  for index, own in covers { own.apply(edit sets[index..index + 1]) }
  proof stays_heeded(line, remarked, sets)
  sets
}

// The gap is all that stands between `group` and the one before, which is empty at a line's start.
fn refuse_doubtful_lead(lead: Remark, gap: [Text], before: [LoggedSet], group: Group) {
  if may_be_about_next_group(gap) { fail Problem.words_between_sets }
  if tells_of_past(last_phrase(gap)) { fail Problem.only_mentioned }
  if before.is_empty() or lead.outcome_words.is_empty() { return }

  // In "405x1 - missed 315x5", the miss is more likely the 405.
  if is_step_down(before, group) { fail Problem.miss_or_back_off }

  // In "315 3x5, last one missed 335x1", the last one is more likely a 315.
  if lead.outcome_words.has("last") and not is_one_single(before) { fail Problem.last_of_which }
}

// Returns the words that lead straight into the group after this gap.
fn last_phrase(gap: [Text]) -> [Text] {
  separator = gap.find_last_where(token => is_separator(token)) else return gap
  gap[separator + 1..]
}

fn is_plus_at_end(gap: [Text]) -> Bool {
  gap is ["+", ..] and gap[1..].all(token => is_separator(token))
}

// The last phrase leads into the next group, but any other may be a remark on the plus set.
fn is_plus_before_group(gap: [Text]) -> Bool {
  if gap is not ["+", "," | ";" | "then", ..] { return false }
  phrases = gap[1..].split_where(token => is_separator(token))
  phrases[..phrases.size - 1].all(words => is_only_lead_ins(words))
}

// A plus set that was missed didn't even get its target.
fn assume_only_targets(edit sets: [LoggedSet], plus_sets: [Size]) {
  claim every at, set in sets { set == LoggedSet { ..(old sets)[at], guess: set.guess } }

  for at in plus_sets {
    if sets[at].outcome is not :missed { sets[at].guess = :only_target }
  }
}

fn is_step_down(sets: [LoggedSet], next: Group) -> Bool {
  sets.last() is some(before) and next.sets.any(set => set.weight.mass() < before.weight.mass())
}

fn is_one_single(group: [LoggedSet]) -> Bool { group is [only] and only.intended_reps == 1 }

fn went_alike(group: [LoggedSet]) -> Bool { group.all(set => set.outcome == group[0].outcome) }

// Whether a remark between two groups, which was given to the first, may rule out a record in the
// second. It may after "then", or if it's closer to the second, as in "385x1, (slingshot) 405x1".
fn may_be_about_next_group(gap: [Text]) -> Bool {
  start = gap.find("then") else gap.find_last_where(token => token is "," | ";") else return false
  phrases = gap[start..].split_where(token => is_separator(token))

  // The last phrase leads straight into the second group, so it was given to that one.
  phrases[..phrases.size - 1].any(words => read_remark(words, :doubtful_lead).rules_out_record())
}

// Whether a PR belongs with the next group, as in "365x3, (PR) 405x1" or "365x3, then PR". `before`
// runs from the latest group up to it, and `after` is the rest of the line.
fn is_before_group(before: [Text], after: [Text], is_bodyweight: Bool, dialect: Dialect) -> Bool {
  if before.has("then") { return true }

  is_after_comma = before.any(token => token is "," | ";")
  for at, token in after {
    if token is "," | ";" | "then" or (token == "--" and not is_after_comma) { return false }
    if read_group(after[at..], dialect, is_bodyweight) is not none { return true }
  }

  false
}

// Returns the words after a line's last group that may be about the line below, as in
// "225x3, then slingshot" or "225x3, slingshot:".
fn lead_into_next_line(gap: [Text]) -> [Text] {
  if gap.find("then") is some(at) { return gap[at..] }
  end = gap.find_last_where(token => not is_separator(token)) else return []
  start = gap[..end].find_last_where(token => is_separator(token)) else return []
  if gap[end] == ":" { gap[start..] } else { [] }
}

// Returns where the next group begins, or none if a comma or the line's end comes first.
fn lead_end(tokens: [Text], start: Size, is_bodyweight: Bool, dialect: Dialect) -> Size? {
  spec line = Layout { tokens, dialect, is_bodyweight }
  claim if succeeds and result is some(end) {
    is_one_lead(line, start, end) and line.group_at(end) is not none
  }

  var last_separator = start
  for at in start..tokens.size {
    invariant every index in start..at { line.group_at(index) is none }
    invariant every index in last_separator + 1..at {
      tokens[index] is not "," | ";" | "--" | "then"
    }

    if read_group(tokens[at..], dialect, is_bodyweight) is not none {
      // In "365x3, top set (missed) 405x1", the miss may be about either weight.
      aside = read_lead(as_one_phrase(tokens[start..last_separator]))
      if aside.rules_out_record() or aside.role is not none { fail Problem.words_between_sets }
      proof is_harmless(
        line,
        start,
        last_separator,
        as_one_phrase(tokens[start..last_separator]),
        aside,
      )
      return at
    }

    if tokens[at] is "," | "then" { return none }
    if tokens[at] is ";" | "--" { last_separator = at }
  }

  none
}

// Unknown words before a group may name another exercise, or a plan: ", next week 325x5".
fn read_lead(words: [Text]) -> Remark {
  claim if succeeds { result.conveys(words) and not result.has_pr_mark }
  claim if succeeds and not mentions_outcome(words) { result.outcome_words.is_empty() }

  lead = read_remark(words, :lead)
  if lead.details.has(:unknown) { fail Problem.words_between_sets }

  // In "405x1, missed and back off 315x5", the miss is more likely the 405.
  for at, word in words {
    begins_clause = word == "and" and leading_lead_in(words[at + 1..]) is not none
    if begins_clause and mentions_outcome(words[..at]) { fail Problem.words_between_sets }
  }

  lead
}
