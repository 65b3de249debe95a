// The steps that show that reading a line loses no set and no word.
part of line_sets

spec fn has_sets_up_to(line: Layout, at: Int, sets: [LoggedSet]) -> Bool {
  written = line.sets_from(0)
  sets.size <= written.size
    and written[sets.size..] == line.sets_from(at)
    and all_follow_from(sets, written[..sets.size])
}

// The sets are those of the groups before this token, and each word before it has had its effect.
spec fn is_read_up_to(line: Layout, at: Int, sets: [LoggedSet]) -> Bool {
  opaque

  has_sets_up_to(line, at, sets)
    and line.has_pr_marks_of(sets)
    and every index in 0..at { line.is_heeded(index, sets) }
}

spec fn keeps_reps(line: Layout, before: [LoggedSet], sets: [LoggedSet]) -> Bool {
  mentions_outcome(line.tokens) or line.has_reps_of(sets) or not line.has_reps_of(before)
}

// The sets are what the remark made of those before.
spec fn is_applied(remark: Remark, before: [LoggedSet], sets: [LoggedSet]) -> Bool {
  remark.is_heeded_by_last(sets) and all_follow_from(sets, before) and every at, set in sets {
    if set.is_marked_pr {
      before[at].is_marked_pr or (at == sets.size - 1 and remark.has_pr_mark)
    }
  }
}

// The cover of the set at this position has all that the first one had, unless it may have ended.
spec fn is_left_of(line: Layout, first: Cover, cover: Cover, set_at: Int) -> Bool {
  every meaning: Meaning {
    if first.carries(meaning) {
      cover.carries(meaning) or line.may_have_ended(meaning, set_at)
    }
  }
}

proof fn punctuation_means_nothing(line: Layout) {
  claim every index, token in line.tokens {
    if token is "," | ";" | "--" | "then" | ":" | "work" { line.meaning_at(index) is :nothing }
  }
}

proof fn group_means_nothing(line: Layout, at: Int, group: Group) {
  require line.group_at(at) == group
  claim every index in at..at + group.token_count { line.meaning_at(index) is :nothing }

  prove every index in at + 1..at + group.token_count { line.is_inside_group(index) }
}

pub proof fn stays_heeded(line: Layout, before: [LoggedSet], sets: [LoggedSet]) {
  require before.size <= sets.size and all_follow_from(sets[..before.size], before)
  claim every index in 0..line.tokens.size {
    if line.is_heeded(index, before) { line.is_heeded(index, sets) }
  }
}

proof fn across_words(line: Layout, start: Int, end: Int) {
  require 0 <= start <= end <= line.tokens.size
  require every index in start..end { line.group_at(index) is none }
  claim line.sets_from(start) == line.sets_from(end)
  claim if every index in start..end { line.tokens[index] is not "," | ";" | "--" | "then" } {
    line.sets_beyond(start) == line.sets_beyond(end)
  }

  decreases end - start

  if start < end { across_words(line, start + 1, end) }
}

proof fn past_remark(
  line: Layout,
  start: Int,
  end: Int,
  remark: Remark,
  before: [LoggedSet],
  sets: [LoggedSet],
) {
  require line.has_no_group(start, min(end + 1, line.tokens.size))
  require has_no_separator(line.tokens, start, end)
  require line.tokens[start..end].has("pr") or not remark.has_pr_mark
  require end == line.tokens.size or line.tokens[end] is "," | ";" | "--" | "then"
  require is_read_up_to(line, start, before)
    and remark.conveys(line.tokens[start..end])
    and is_applied(remark, before, sets)
  claim is_read_up_to(line, min(end + 1, line.tokens.size), sets)

  across_words(line, start, end)
  prove has_sets_up_to(line, min(end + 1, line.tokens.size), sets)
  prove every index in start..end { line.target_of(index) == sets.size - 1 } by {
    across_words(line, index, end)
  }

  prove line.has_pr_marks_of(sets)
  prove has_qualifier(line.tokens) or not has_qualifier(line.tokens[start..end])
  prove every index in start..end { line.is_heeded(index, sets) }
  punctuation_means_nothing(line)
  stays_heeded(line, before, sets)
}

// The remark says all that these tokens do, and those before `straight` rule out no record.
spec fn is_lead(line: Layout, start: Int, straight: Int, end: Int, lead: Remark) -> Bool {
  opaque

  start <= straight
    and line.has_no_group(start, end)
    and has_no_separator(line.tokens, straight, end)
    and every index in start..straight { not rules_out_record(line.meaning_at(index)) }
    and every index in start..end { lead.carries(line.meaning_at(index)) }
}

proof fn past_group(
  line: Layout,
  start: Int,
  straight: Int,
  at: Int,
  lead: Remark,
  group: Group,
  before: [LoggedSet],
  sets: [LoggedSet],
) {
  require is_lead(line, start, straight, at, lead) and line.group_at(at) == group
  require is_read_up_to(line, start, before)
  require is_applied(lead, before + group.sets, sets) and not lead.has_pr_mark
  claim is_read_up_to(line, at + group.token_count, sets)
  claim if line.has_reps_of(before) { line.has_reps_of(before + group.sets) }

  across_words(line, start, at)
  prove has_sets_up_to(line, at, before)
  prove has_sets_up_to(line, at + group.token_count, sets)
  prove every index in straight..at { line.target_of(index) == sets.size - 1 } by {
    across_words(line, index, at)
  }

  prove line.has_pr_marks_of(sets)
  prove every index in start..at { line.is_heeded(index, sets) }
  group_means_nothing(line, at, group)
  stays_heeded(line, before, sets)
}

// A word of a lead can only end something for the sets that are still to come.
proof fn endings_come_first(line: Layout, start: Int, end: Int, words: [Text], sets: [LoggedSet]) {
  require line.has_no_group(start, end) and is_read_up_to(line, start, sets)
  require every word in words { line.tokens[start..end].has(word) or word == "working" }
  claim every word in words {
    every meaning: Meaning {
      if may_end(word, meaning) { line.may_have_ended(meaning, sets.size) }
    }
  }

  prove every index in start..end { line.sets_from(index) == line.sets_from(start) }
}
