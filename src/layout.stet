// Which sets a line's tokens spell out, and which of them a word is about.
// The line reader is given a Layout too, but only claims use its methods.
import ./dialect { Dialect }
import ./groups { Group, is_group_token, read_group }
import ./meanings { Meaning, has_qualifier, heeds, may_end, meaning_of, rules_out_record }
import ./sets { LoggedSet, all_follow_from }

// The tokens are a line's, from its first group on.
pub data Layout { tokens: [Text], dialect: Dialect, is_bodyweight: Bool }

// Separators, and the words that groups are written with, needn't be reported.
pub spec fn Layout.meaning_at(self, at: Int) -> Meaning {
  token = @tokens.get(at) else return :nothing
  if token == "got" and @is_inside_group(at) { return :nothing }  // "340x5+ got 8" is no miss.
  meaning = meaning_of(token, has_qualifier(@tokens))
  if meaning is :some_detail and (is_group_token(token) or token is "," | ";" | "--" | "then") {
    :nothing
  } else {
    meaning
  }
}

pub spec fn Layout.is_inside_group(self, at: Int) -> Bool {
  opaque

  any start in 0..at {
    @group_at(start) is some(group) and at < start + group.token_count
  }
}

pub fn Layout.group_at(self, at: Int) -> Group? {
  claim if result is some(group) {
    0 <= at < at + group.token_count <= @tokens.size and group.sets.size > 0
  }

  if not (0 <= at < @tokens.size) { return none }
  read_group(@tokens[at..], @dialect, @is_bodyweight) catch _ { none }
}

pub spec fn Layout.has_no_group(self, start: Int, end: Int) -> Bool {
  0 <= start <= end <= @tokens.size and every at in start..end { @group_at(at) is none }
}

// The sets of all the groups from this token on, before any remark has changed them.
pub spec fn Layout.sets_from(self, at: Int) -> [LoggedSet] {
  decreases @tokens.size - at

  if not (0 <= at < @tokens.size) { return [] }
  match @group_at(at) {
    some(group) => group.sets + @sets_from(at + group.token_count)
    none => @sets_from(at + 1)
  }
}

// A word is about the group before it, unless it leads into one with no separator between them.
// This is how many of the line's sets come after the group that it's about.
pub spec fn Layout.sets_beyond(self, at: Int) -> Int {
  decreases @tokens.size - at

  if not (0 <= at < @tokens.size) { return 0 }
  if @group_at(at) is some(group) { return @sets_from(at + group.token_count).size }
  if @tokens[at] is "," | ";" | "--" | "then" {
    @sets_from(at + 1).size
  } else {
    @sets_beyond(at + 1)
  }
}

// The position of the last set of the group that a word is about.
pub spec fn Layout.target_of(self, at: Int) -> Int { @sets_from(0).size - @sets_beyond(at) - 1 }

// A miss, help, or gear that rules out a record is on that very set. Anything else is on some set.
pub spec fn Layout.is_heeded(self, at: Int, sets: [LoggedSet]) -> Bool {
  meaning = @meaning_at(at)
  if rules_out_record(meaning) {
    sets.get(@target_of(at)) is some(set) and heeds(set, meaning)
  } else {
    meaning is :nothing or any set in sets { heeds(set, meaning) }
  }
}

// Whether a word that may end this help or gear stands somewhere before the group of this set.
pub spec fn Layout.may_have_ended(self, meaning: Meaning, set_at: Int) -> Bool {
  any index, token in @tokens {
    may_end(token, meaning) and @sets_from(0).size - @sets_from(index).size <= set_at
  }
}

pub spec fn Layout.is_read_as(self, sets: [LoggedSet]) -> Bool {
  all_follow_from(sets, @sets_from(0)) and every at in 0..@tokens.size { @is_heeded(at, sets) }
}

// Each set with a PR mark is the last of a group that a "pr" is about.
pub spec fn Layout.has_pr_marks_of(self, sets: [LoggedSet]) -> Bool {
  every at, set in sets {
    if set.is_marked_pr {
      any index, token in @tokens { token == "pr" and @target_of(index) == at }
    }
  }
}

pub spec fn Layout.has_reps_of(self, sets: [LoggedSet]) -> Bool {
  sets.size <= @sets_from(0).size and every at, set in sets { set.reps == @sets_from(0)[at].reps }
}
