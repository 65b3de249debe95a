// Reads a line from its first group on, a group at a time: its lead, its sets and then its remarks.
part proofs/line_sets

import ./details { Detail }
import ./gaps { Gap, has_no_separator, read_gap, read_lead }
import ./groups { Group, read_group }
import ./layout { Layout }
import ./meanings { Meaning, has_qualifier, heeds, may_end, rules_out_record }
import ./outcomes { mentions_outcome }
import ./problems { Problem }
import ./reach { Cause, Cover, Doubts, causes_in, repeats_any }
import ./remarks { Remark, may_end_with_rating, read_remark }
import ./sets { LoggedSet, all_follow_from, is_annotated }

pub data LineSets { sets: List<LoggedSet>, is_any_unit_assumed: Bool }

type Reader {
  line: Layout,
  sets: List<LoggedSet> = [],
  latest: LatestGroup = LatestGroup {},
  line_details: List<Detail> = [],  // "All" and "both" cover the groups that are to come, too.
  is_any_unit_assumed: Bool = false,
}

data LatestGroup {
  first_set: Size = 0,
  end: Size = 0,  // This is the first token after it.
  may_take_plus: Bool = false,
  lead_causes: List<Cause> = [],  // These led into it, after another group.
}

// Each set has all that the cover has, unless a word before its group may have ended it.
pub spec fn is_covered(line: Layout, cover: Cover, sets: [LoggedSet]) -> Bool {
  every at, set in sets {
    every meaning: Meaning {
      if cover.carries(meaning) { heeds(set, meaning) or line.may_have_ended(meaning, at) }
    }
  }
}

// `head` leads into the first group. `first_cover` is empty if the line has a name, since its
// subject then covers every set.
pub fn read_sets(line: Layout, head: Remark, first_cover: Cover, edit doubts: Doubts) -> LineSets {
  proved require not head.has_pr_mark
  spec is_without_outcome = head.outcome_words.is_empty() and not mentions_outcome(line.tokens)
  claim if succeeds { line.is_read_as(result.sets) }
  claim if succeeds { line.has_pr_marks_of(result.sets) }
  claim if succeeds and is_without_outcome { line.has_reps_of(result.sets) }
  claim if succeeds { is_covered(line, first_cover, result.sets) }
  claim if succeeds and head.mentions(:missed) {
    result.sets.last() is some(set) and set.outcome is :missed
  }

  var reader = Reader { line }, cover = copy first_cover
  reader.add_first_group(head)
  prove if head.mentions(:missed) { head.carries(:outcome(:missed)) }
  loop {
    // The latest group has its lead, but not yet its remarks or its cover.
    invariant is_read_up_to(line, reader.latest.end, reader.sets)
    invariant if is_without_outcome { line.has_reps_of(reader.sets) }
    invariant is_covered(line, first_cover, reader.sets[..reader.latest.first_set])
    invariant is_left_of(line, first_cover, cover, reader.latest.first_set)
    invariant if head.mentions(:missed) and reader.latest.first_set == 0 {
      reader.sets.last()?.outcome == :missed
    }

    gap = read_gap(line, reader.latest.end)
    reader.apply_remarks(gap)
    reader.end_group(gap, cover)
    prove is_covered(line, first_cover, reader.sets)
    match gap.sequel {
      :group(group) => reader.add_later_group(gap, group, edit cover, edit doubts)
      :faulty(problem) => fail problem
      :line_end => {
        doubts.end_line(cover, gap.causes_for_next_line())
        break
      }
    }
  }

  // A miss in the head is only clear if there's just one group for it to be about.
  if head.mentions(:missed) and reader.latest.first_set > 0 { fail Problem.unclear_outcome }

  for edit set in reader.sets { set.add_details(reader.line_details) }
  LineSets { sets: take reader.sets, is_any_unit_assumed: reader.is_any_unit_assumed }
}

fn Reader.add_first_group(edit self, head: Remark) {
  proved require @sets.is_empty() and not head.has_pr_mark
  claim if succeeds {
    is_read_up_to(@line, @latest.end, @sets) and @latest.end <= @line.tokens.size
  }

  claim if succeeds { @latest.first_set == 0 and head.is_heeded_by_last(@sets) }
  claim if succeeds and head.outcome_words.is_empty() { @line.has_reps_of(@sets) }

  group = read_group(@line.tokens, @line.dialect, @line.is_bodyweight)
    else panic("the tokens begin with a group")
  refuse_rating_as_count(group, @line.tokens)
  @add_group(0, group, head, lead_causes: [])
  proof past_group(@line, 0, 0, 0, head, group, [], @sets)
}

fn Reader.add_later_group(
  edit self,
  gap: Gap,
  group: Group,
  edit cover: Cover,
  edit doubts: Doubts,
) {
  proved require gap.is_cut_from(@line, @latest.end) and gap.sequel == :group(group)
  proved require is_read_up_to(@line, gap.lead_start(), @sets)
  claim if succeeds {
    is_read_up_to(@line, @latest.end, @sets) and @latest.end <= @line.tokens.size
  }

  claim if succeeds { is_left_of(@line, old cover, cover, @latest.first_set) }
  claim if succeeds {
    @latest.first_set == old @sets.size
      and @latest.first_set < @sets.size
      and all_follow_from(@sets[..@latest.first_set], old @sets)
      and keeps_reps(@line, old @sets, @sets)
  }

  spec before = @sets
  words = gap.lead_words()
  refuse_rating_as_count(group, @line.tokens[gap.end()..])
  lead = read_lead(words)
  cover.take_in(words, gap.straight_words(), doubts)

  // In ", slingshot 365x1, 405x1", the 405 may or may not be in the slingshot too.
  if not doubts.are_settled_by(words) { fail Problem.words_between_sets }
  doubts.take_in(words)

  gap.refuse_doubtful_words(lead, @sets[@latest.first_set..], group)
  @add_group(gap.end(), group, lead, causes_in(words))
  @line_details.extend(lead.line_details())

  spec start = gap.phrases[gap.remark_count].start
  spec last = gap.phrases[gap.phrases.size - 1]
  prove @line.has_no_group(start, last.end) and @line.group_at(last.end) == group
  proof endings_come_first(@line, start, last.end, words, before)
  proof punctuation_means_nothing(@line)
  prove has_qualifier(@line.tokens) or not has_qualifier(words)
  prove every index in start..last.end { lead.carries(@line.meaning_at(index)) }
  prove is_lead(@line, start, last.start, last.end, lead)
  proof past_group(@line, start, last.start, last.end, lead, group, before, @sets)
}

// The tokens begin with the group.
fn refuse_rating_as_count(group: Group, tokens: [Text]) {
  (own, after) = (tokens[..group.token_count], tokens[group.token_count..])
  if not group.ends_with_load and may_end_with_rating(own, after) { fail Problem.reps_or_rating }
}

fn Reader.add_group(
  edit self,
  at: Size,
  group: Group,
  lead: Remark,
  take lead_causes: List<Cause>,
) {
  @latest = LatestGroup {
    first_set: @sets.size,
    end: at + group.token_count,
    may_take_plus: group.may_take_plus,
    lead_causes,
  }

  @sets.extend(group.sets)
  lead.apply(edit @sets, @latest.first_set, @line.dialect)
  if group.is_unit_assumed { @is_any_unit_assumed = true }
}

fn Reader.apply_remarks(edit self, gap: Gap) {
  proved require gap.is_cut_from(@line, @latest.end) and is_read_up_to(@line, @latest.end, @sets)
  claim if succeeds { is_read_up_to(@line, gap.lead_start(), @sets) }
  claim if succeeds {
    all_follow_from(@sets, old @sets) and keeps_reps(@line, old @sets, @sets)
  }

  var is_said_alike = false
  for at, phrase in gap.remarks() {
    invariant is_read_up_to(@line, gap.start_of(at), @sets)

    spec before = @sets
    words = gap.words_of(phrase)
    remark = read_remark(words, phrase.place)
    remark.apply(edit @sets, @latest.first_set, @line.dialect)
    @line_details.extend(remark.line_details())
    proof past_remark(@line, phrase.start, phrase.end, remark, before, @sets)

    // In "315x1 - spotted 335x1 - spotted", the first "spotted" is more likely the 315's.
    if repeats_any(words, @latest.lead_causes) { fail Problem.on_both_sides }

    // In "315 2x5, last rep missed (both)", the "both" would have to stretch the miss.
    if remark.says_only_all() { is_said_alike = true }
    if is_said_alike and not went_alike(@sets[@latest.first_set..]) { fail Problem.unclear_outcome }
  }
}

fn went_alike(group: [LoggedSet]) -> Bool { group.all(set => set.outcome == group[0].outcome) }

// This waits for the group's remarks, since they're judged by its own outcomes.
fn Reader.end_group(edit self, gap: Gap, cover: Cover) {
  proved require is_read_up_to(@line, gap.lead_start(), @sets)
  claim is_read_up_to(@line, gap.lead_start(), @sets) by { stays_heeded(@line, old @sets, @sets) }

  claim @sets.size == old @sets.size and every at, set in @sets {
    is_annotated(set, (old @sets)[at]) and (at < @latest.first_set or cover.is_heeded_by(set))
  }

  cover.apply(edit @sets[@latest.first_set..])

  // A plus set that was missed didn't even get its target.
  edit last = @sets[@sets.size - 1]
  if @latest.may_take_plus and gap.has_bare_plus() and last.outcome is not :missed {
    last.guess = :only_target
  }
}
