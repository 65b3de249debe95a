// Reads the words that stand beside a group of sets, such as "with chains" or "last one missed".
import ./details { Detail, detail_named, leading_detail }
import ./dialect { Dialect }
import ./groups { max_effort }
import ./lead_ins { leading_lead_in }
import ./meanings { Meaning, has_qualifier, heeds, meaning_of }
import ./outcomes { apply_outcome, is_phrase_word, mentions_outcome, outcome_named }
import ./places { Place }
import ./plans { says_not_done }
import ./problems { Problem }
import ./sets { LoggedSet, Outcome, Role, all_follow_from }
import ./tokens { is_number, whole_number }
import ./warmup_words { role_named, warmup_aside_size }
import ./weights { unit_named }

pub data Remark {
  details: List<Detail> = [],
  role: Role? = none,
  outcome_words: List<Text> = [],
  is_about_whole_line: Bool = false,
  has_label: Bool = false,
  has_warmup_aside: Bool = false,  // This is only for a head. After a group, an aside is a detail.
  has_pr_mark: Bool = false,
}

// A stray word among the outcome words isn't lost, since `apply` refuses it.
pub spec fn Remark.carries(self, meaning: Meaning) -> Bool {
  match meaning {
    :outcome(outcome) => any word in @outcome_words {
      outcome_named(word) == outcome or (word == "got" and outcome is :missed)
    }
    :detail(detail) => @details.has(detail)
    :some_detail | :detail_or_pr_mark => @details.size > 0
      or @has_label
      or @has_warmup_aside
      or (meaning is :detail_or_pr_mark and @has_pr_mark)
      or any word in @outcome_words { not is_phrase_word(word) }
    :comment_or_pr_mark => @details.has(:comment) or @has_pr_mark
    :nothing => true
  }
}

// The words may be part of a line that has a qualifier somewhere else.
pub spec fn Remark.conveys(self, words: [Text]) -> Bool {
  every word in words {
    @carries(meaning_of(word, true)) and (has_qualifier(words) or @carries(meaning_of(word, false)))
  }
}

pub spec fn Remark.is_heeded_by_last(self, sets: [LoggedSet]) -> Bool {
  sets.last() is some(set) and every meaning: Meaning {
    if @carries(meaning) { heeds(set, meaning) }
  }
}

pub fn Remark.mentions(self, outcome: Outcome) -> Bool {
  @outcome_words.any(word => outcome_named(word) == outcome)
    or (outcome is :missed and @outcome_words.has("got"))
}

pub fn Remark.rules_out_record(self) -> Bool {
  not @outcome_words.is_empty() or @details.any(detail => detail.rules_out_record)
}

// Such a comment is reported for its own line. Unlike a detail, it never covers the lines below.
pub fn Remark.has_line_comment(self) -> Bool { @has_label or @has_warmup_aside }

// Such a remark, as in "missed (both)", can only stretch another.
pub fn Remark.says_only_all(self) -> Bool {
  @is_about_whole_line
    and @outcome_words.is_empty()
    and @details.is_empty()
    and @role is none
    and not @has_pr_mark
}

pub fn Remark.line_details(self) -> List<Detail> {
  if @is_about_whole_line { @details } else { [] }
}

pub fn read_remark(words: [Text], place: Place) -> Remark {
  claim if succeeds {
    every word in words { result.carries(meaning_of(word, has_qualifier(words))) }
  }

  claim if succeeds { result.conveys(words) }
  claim if succeeds and not mentions_outcome(words) { result.outcome_words.is_empty() }
  claim if succeeds and result.has_pr_mark {
    place is :after_group | :before_colon and words.has("pr")
  }

  var remark = Remark { is_about_whole_line: words.any(word => word is "all" | "both") }
  var others = List<Text>(), rest = words
  while rest is [word, ..] {
    invariant rest.size <= words.size and rest == words[words.size - rest.size..]
    invariant remark.outcome_words.is_empty()
    invariant if remark.has_pr_mark { place is :after_group | :before_colon and words.has("pr") }
    invariant every other in others { words.has(other) and detail_named(other) is none }
    invariant every at in 0..words.size - rest.size {
      others.has(words[at]) or remark.carries(meaning_of(words[at], has_qualifier(words)))
    }

    var used = 1
    if place.may_hold_lead_ins()
        and leading_lead_in(rest) is some((kind, size))
        and not says_which_sets(others, rest[..size]) {
      if kind is :label { remark.has_label = true }
      used = size
    } else if place.may_mark_pr() and rest is ["pr", ..] | ["new", "pr", ..] {
      remark.has_pr_mark = true
      if word == "new" { used = 2 }
    } else if effort_size(rest) is some(size) {
      remark.details.push_unique(:effort)
      used = size
    } else if leading_detail(rest) is some((detail, size)) {
      remark.details.push_unique(detail)
      used = size
    } else if gear_amount_size(rest, before: words[..words.size - rest.size]) is some(size) {
      used = size
    } else if warmup_aside_size(rest, place) is some(size) {
      remark.details.push_unique(:comment)
      used = size
    } else if role_named(word) is some(role) {
      remark.role = role
    } else if word == "amrap" and others.is_empty() and rest.get(1) != ":" {
      // "No amrap" says something else, and "amrap:" is about the line below.
      remark.details.push_unique(:comment)
    } else if not is_filler(word) {
      others.push(word)
    }

    rest = rest[used..]
  }

  if mentions_outcome(others) { remark.outcome_words = others } else { remark.add_unknown(others) }
  remark
}

// The "set" of "missed last set" and the "sets" of "last 2 sets" say what was missed.
fn says_which_sets(before: [Text], term: [Text]) -> Bool {
  is_after_last = match before.last_items(2) {
    ["last"] | [_, "last"] => true
    ["last", count] => whole_number(count) is some(sets) and sets > 1
    else => false
  }

  is_after_last and term.any(word => word is "set" | "sets")
}

// Returns how many words "@ 8" or "rpe 8.5" takes.
fn effort_size(words: [Text]) -> Size? {
  (rating, size) = match words {
    ["@", "rpe", number, ..] => (number, 3)
    ["@" | "rpe", number, ..] => (number, 2)
    else => return none
  }

  if (try rating.to_float()) <= F64(max_effort) { size } else { none }
}

// Whether a group's last count may be the rating of an RPE that has none, as in "405x1, 9 RPE". If
// it would be a set of its own, so may that of "405x1, 9 (RPE)".
pub fn may_end_with_rating(group: [Text], after: [Text]) -> Bool {
  is_set_off = group.last_items(2) is ["," | "/", _] and after is ["--" | "@", ..]
  rest = if is_set_off { after[1..] } else { after }
  group.last() != "sets"
    and rest is ["rpe", ..]
    and effort_size(rest) is none
    and effort_size(rest[1..]) is none
}

// Returns how many words the amount takes in "2 chains" or "80 lb of chain". A bare number can't
// open a remark, since the 4 of "225x5,4 chains" or "225x5/4 chains" may be a set.
fn gear_amount_size(words: [Text], before: [Text]) -> Size? {
  is_first = before is [] | ["/"]
  size = match words {
    [number, unit, ..] if is_number(number) and unit_named(unit) is not none => if words.get(2)
        == "of" {
      3
    } else {
      2
    }
    [number, ..] if whole_number(number) is not none and not (is_first and is_number(number)) => 1
    else => return none
  }

  (detail, _) = try leading_detail(words[size..])
  if detail.takes_number() { size } else { none }
}

fn is_filler(word: Str) -> Bool {
  word is "a" | "the" | "and" | "with" | "on" | "in" | "was" | "were" | "+" | "&" | "/"
}

// A stray number, or a word like "twice", "percent" or "skipped", may change what the sets were, so
// it can't just be reported.
fn Remark.add_unknown(edit self, words: [Text]) {
  claim every detail in old @details { @details.has(detail) }
  claim if succeeds {
    every word in words {
      word is "all" | "both" | "set" | "sets" or @details.has(:unknown)
    }
  }

  for word in words {
    is_quantity = is_number(word) or whole_number(word) is not none or unit_named(word) is not none
    if is_quantity or word is "x" | "twice" | "again" | "%" | "percent" | "k" {
      fail Problem.stray_number
    }

    if says_not_done(word) { fail Problem.maybe_not_lifted }
    if word is not "all" | "both" | "set" | "sets" { @details.push_unique(:unknown) }
  }
}

// The remark is about the line's latest group, which begins at `group_start`.
pub fn Remark.apply(self, edit line_sets: [LoggedSet], group_start: Size, dialect: Dialect) {
  require group_start < line_sets.size
  claim if succeeds { all_follow_from(line_sets, old line_sets) }
  claim if succeeds { @is_heeded_by_last(line_sets) }

  // Only a phrase about a miss takes reps away, and never from an earlier group.
  claim if succeeds {
    every at, set in line_sets {
      if at < group_start or @outcome_words.is_empty() { set.reps == (old line_sets)[at].reps }
    }
  }

  // A PR marks the last set and no other, even beside "all".
  claim if succeeds {
    every at, set in line_sets {
      set.is_marked_pr
        == ((old line_sets)[at].is_marked_pr or (@has_pr_mark and at == line_sets.size - 1))
    }
  }

  if not @outcome_words.is_empty() {
    // In "135x5, 315 3x5 all missed", he may or may not mean the 135 too.
    if @is_about_whole_line and group_start > 0 { fail Problem.unclear_outcome }
    apply_outcome(edit line_sets[group_start..], @outcome_words, dialect)
  } else if @says_only_all() {
    // In "385x1, 405x1 missed (both)", the "both" would have to stretch another remark.
    if group_start > 0 or line_sets.size == 1 { fail Problem.words_between_sets }
  }

  start = if @is_about_whole_line { 0 } else { group_start }
  for edit set in line_sets[start..] {
    set.written_role = @role else set.written_role
    set.add_details(@details)
    if @has_line_comment() { set.add_detail(:comment) }
  }

  if @has_pr_mark { line_sets[line_sets.size - 1].is_marked_pr = true }
}
