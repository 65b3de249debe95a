// The steps that show that reading a line loses no set and no word.
part of lines

spec fn has_sets_up_to(line: Layout, at: Int, sets: [LoggedSet]) -> Bool {
  written = line.sets_from(0)
  sets.size <= written.size
    and written[sets.size..] == line.sets_from(at)
    and all_follow_from(sets, written[..sets.size])
}

spec fn is_waiting(line: Layout, index: Int, at: Int, words: [Text]) -> Bool {
  line.tokens.get(index) is some(word)
    and words.has(word)
    and if rules_out_record(line.meaning_at(index)) {
      line.sets_beyond(index) == line.sets_beyond(at)
    }
}

// Each word so far has had its effect, or is one of `words`, which are yet to be applied.
spec fn is_read_up_to(line: Layout, at: Int, sets: [LoggedSet], words: [Text]) -> Bool {
  opaque

  has_sets_up_to(line, at, sets)
    and (has_qualifier(line.tokens) or not has_qualifier(words))
    and every index in 0..at {
      line.is_heeded(index, sets) or is_waiting(line, index, at, words)
    }
}

// There's a "pr" that's about the same group as this token.
spec fn has_pr_for(line: Layout, at: Int) -> Bool {
  any index, token in line.tokens {
    token == "pr" and line.target_of(index) == line.target_of(at)
  }
}

// The cover of the set at this position has all that the first one had, unless it may have ended.
spec fn is_left_of(line: Layout, first: Cover, cover: Cover, set_at: Int) -> Bool {
  every meaning: Meaning {
    if first.carries(meaning) {
      cover.carries(meaning) or line.may_have_ended(meaning, set_at)
    }
  }
}

spec fn are_left_of(line: Layout, first: Cover, covers: [Cover], next: Cover) -> Bool {
  opaque

  is_left_of(line, first, next, covers.size)
    and every at, cover in covers { is_left_of(line, first, cover, at) }
}

// Each of these words that may end something stands before the set at this position.
spec fn has_endings_of(line: Layout, words: [Text], set_at: Int) -> Bool {
  opaque

  every word in words {
    every meaning: Meaning {
      if may_end(word, meaning) { line.may_have_ended(meaning, set_at) }
    }
  }
}

// No group begins here, and no separator follows a word that rules out a record.
spec fn is_one_lead(line: Layout, start: Int, end: Int) -> Bool {
  0 <= start <= end < line.tokens.size and every index in start..end {
    line.group_at(index) is none
      and if rules_out_record(line.meaning_at(index)) {
        every later in index..end { line.tokens[later] is not "," | ";" | "--" | "then" }
      }
  }
}

proof fn punctuation_means_nothing(line: Layout) {
  claim every index, token in line.tokens {
    if token is "," | ";" | "--" | "then" | ":" | "work" { line.meaning_at(index) is :nothing }
  }
}

proof fn group_means_nothing(line: Layout, at: Int, group: Group) {
  require line.group_at(at) == group
  claim every index in at..at + group.token_count { line.meaning_at(index) is :nothing }

  prove every index in at + 1..at + group.token_count { line.is_inside_group(index) }
}

proof fn stays_heeded(line: Layout, before: [LoggedSet], sets: [LoggedSet]) {
  require before.size <= sets.size and all_follow_from(sets[..before.size], before)
  claim every index in 0..line.tokens.size {
    if line.is_heeded(index, before) { line.is_heeded(index, sets) }
  }
}

proof fn takes_effect(line: Layout, at: Int, words: [Text], remark: Remark, sets: [LoggedSet]) {
  require remark.conveys(words) and remark.is_heeded_by_last(sets)
  require has_qualifier(line.tokens) or not has_qualifier(words)
  require line.target_of(at) == sets.size - 1
  claim every index in 0..line.tokens.size {
    if is_waiting(line, index, at, words) { line.is_heeded(index, sets) }
  }
}

proof fn past_group(
  line: Layout,
  at: Int,
  before: [LoggedSet],
  words: [Text],
  group: Group,
  lead: Remark,
  sets: [LoggedSet],
) {
  require is_read_up_to(line, at, before, words) and line.group_at(at) == group
  require lead.conveys(words) and lead.is_heeded_by_last(sets)
  require all_follow_from(sets, before + group.sets)
  claim is_read_up_to(line, at + group.token_count, sets, [])

  prove has_sets_up_to(line, at + group.token_count, sets)

  group_means_nothing(line, at, group)
  stays_heeded(line, before, sets)
  takes_effect(line, at, words, lead, sets)
}

proof fn past_remark(
  line: Layout,
  at: Int,
  before: [LoggedSet],
  words: [Text],
  remark: Remark,
  sets: [LoggedSet],
) {
  require 0 <= at <= line.tokens.size and line.group_at(at) is none
  require at == line.tokens.size or line.tokens[at] is "," | ";" | "--" | "then"
  require is_read_up_to(line, at, before, words) and all_follow_from(sets, before)
  require remark.conveys(words) and remark.is_heeded_by_last(sets)
  claim is_read_up_to(line, min(at + 1, line.tokens.size), sets, [])

  prove has_sets_up_to(line, min(at + 1, line.tokens.size), sets)

  punctuation_means_nothing(line)
  stays_heeded(line, before, sets)
  takes_effect(line, at, words, remark, sets)
}

proof fn past_word(line: Layout, at: Int, sets: [LoggedSet], words: [Text]) {
  require 0 <= at < line.tokens.size and line.tokens[at] is not "," | ";" | "--" | "then"
  require is_read_up_to(line, at, sets, words) and line.group_at(at) is none
  claim is_read_up_to(line, at + 1, sets, words + [line.tokens[at]])
  claim if line.tokens[at] == "pr" or has_pr_for(line, at) { has_pr_for(line, at + 1) }
  claim if words.is_empty() or has_endings_of(line, words, sets.size) {
    has_endings_of(line, words + [line.tokens[at]], sets.size)
  }
}

proof fn across_words(line: Layout, start: Int, end: Int) {
  require 0 <= start <= end <= line.tokens.size
  require every index in start..end { line.group_at(index) is none }
  claim line.sets_from(start) == line.sets_from(end)
  claim if every index in start..end { line.tokens[index] is not "," | ";" | "--" | "then" } {
    line.sets_beyond(start) == line.sets_beyond(end)
  }

  decreases end - start

  if start < end { across_words(line, start + 1, end) }
}

proof fn past_lead(
  line: Layout,
  separator: Int,
  sets: [LoggedSet],
  before: [Text],
  end: Int,
  words: [Text],
) {
  require separator >= 0 and is_one_lead(line, separator + 1, end)
  require line.tokens[separator] is ";" | "--" and line.group_at(separator) is none
  require is_read_up_to(line, separator, sets, before) and every word in before { words.has(word) }
  require every word in before { is_harmless_word(word) }
  require has_words_of(words, line.tokens[separator + 1..end])
  require has_qualifier(line.tokens) or has_qualifier(before) or not has_qualifier(words)
  require every word in words {
    before.has(word) or line.tokens[separator + 1..end].has(word) or word == "working"
  }

  claim is_read_up_to(line, end, sets, words)
  claim if has_endings_of(line, before, sets.size) { has_endings_of(line, words, sets.size) }

  prove every index in separator + 1..end { line.sets_from(index) == line.sets_from(separator) }

  across_words(line, separator, end)
  punctuation_means_nothing(line)
  prove every index in separator + 1..end {
    if rules_out_record(line.meaning_at(index)) { line.sets_beyond(index) == line.sets_beyond(end) }
  } by {
    across_words(line, index, end)
  }
}

proof fn is_harmless(line: Layout, start: Int, end: Int, words: [Text], aside: Remark) {
  require 0 <= start <= end <= line.tokens.size and has_words_of(words, line.tokens[start..end])
  require has_qualifier(line.tokens) or not has_qualifier(words)
  require aside.conveys(words) and not aside.rules_out_record()
  claim every index in start..end { not rules_out_record(line.meaning_at(index)) }
}

proof fn keeps_reps(line: Layout, at: Int, sets: [LoggedSet], words: [Text], group: Group) {
  require is_read_up_to(line, at, sets, words) and line.group_at(at) == group
  claim if line.has_reps_of(sets) { line.has_reps_of(sets + group.sets) }
}

proof fn stays_left(
  line: Layout,
  first: Cover,
  before: [Cover],
  latest: Cover,
  words: [Text],
  covers: [Cover],
  next: Cover,
) {
  require are_left_of(line, first, before, latest)
  require words.is_empty() or has_endings_of(line, words, before.size)
  require before.is_prefix_of(covers)
    and every at in before.size..covers.size { covers[at] == next }
  require every meaning: Meaning {
    if latest.carries(meaning) {
      next.carries(meaning) or any word in words { may_end(word, meaning) }
    }
  }

  claim are_left_of(line, first, covers, next)
}
