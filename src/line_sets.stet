// Reads a line from its first group on, a group at a time: its lead, its sets and then its remarks.
import ./details { Detail }
import ./dialect { Dialect }
import ./gaps { Gap, read_gap, read_lead }
import ./groups { Group, read_group }
import ./layout { Layout }
import ./meanings { Meaning, heeds }
import ./outcomes { mentions_outcome }
import ./problems { Problem }
import ./reach { Cause, Cover, Doubts, causes_in, repeats_any }
import ./remarks { Remark, may_end_with_rating, read_remark }
import ./sets { LoggedSet }

pub data LineSets { sets: List<LoggedSet>, is_any_unit_assumed: Bool }

type Reader {
  tokens: [Text],
  dialect: Dialect,
  is_bodyweight: Bool,
  sets: List<LoggedSet> = [],
  latest: LatestGroup = LatestGroup {},
  line_details: List<Detail> = [],  // "All" and "both" cover the groups that are to come, too.
  is_any_unit_assumed: Bool = false,
}

data LatestGroup {
  first_set: Size = 0,
  end: Size = 0,  // This is the first token after it.
  may_take_plus: Bool = false,
  lead_causes: List<Cause> = [],  // These led into it, after another group.
}

// The tokens begin with a group, which `head` leads into. `first_cover` is empty if the line has a
// name, since its subject then covers every set.
pub fn read_sets(
  tokens: [Text],
  head: Remark,
  first_cover: Cover,
  edit doubts: Doubts,
  dialect: Dialect,
  is_bodyweight: Bool,
) -> LineSets {
  proved require not head.has_pr_mark
  spec line = Layout { tokens, dialect, is_bodyweight }
  spec is_without_outcome = head.outcome_words.is_empty() and not mentions_outcome(tokens)
  claim if succeeds { line.is_read_as(result.sets) }
  claim if succeeds { line.has_pr_marks_of(result.sets) }
  claim if succeeds and is_without_outcome { line.has_reps_of(result.sets) }
  claim if succeeds {
    every at, set in result.sets {
      every meaning: Meaning {
        if first_cover.carries(meaning) { heeds(set, meaning) or line.may_have_ended(meaning, at) }
      }
    }
  }

  claim if succeeds and head.mentions(:missed) {
    result.sets.last() is some(set) and set.outcome is :missed
  }

  var reader = Reader { tokens, dialect, is_bodyweight }, cover = copy first_cover
  reader.add_first_group(head)
  loop {
    gap = read_gap(tokens, reader.latest.end, dialect, is_bodyweight)
    reader.apply_remarks(gap)
    reader.end_group(gap, cover)
    match gap.sequel {
      :group(group) => reader.add_later_group(gap, group, edit cover, edit doubts)
      :faulty(problem) => fail problem
      :line_end => {
        doubts.end_line(cover, gap.causes_for_next_line())
        break
      }
    }
  }

  // A miss in the head is only clear if there's just one group for it to be about.
  if head.mentions(:missed) and reader.latest.first_set > 0 { fail Problem.unclear_outcome }

  for edit set in reader.sets { set.add_details(reader.line_details) }
  LineSets { sets: take reader.sets, is_any_unit_assumed: reader.is_any_unit_assumed }
}

fn Reader.add_first_group(edit self, head: Remark) {
  group = read_group(@tokens, @dialect, @is_bodyweight) else panic("the tokens begin with a group")
  refuse_rating_as_count(group, @tokens)
  @add_group(0, group, head, lead_causes: [])
}

fn Reader.add_later_group(
  edit self,
  gap: Gap,
  group: Group,
  edit cover: Cover,
  edit doubts: Doubts,
) {
  words = gap.lead_words()
  refuse_rating_as_count(group, @tokens[gap.end()..])
  lead = read_lead(words)
  cover.take_in(words, gap.straight_words(), doubts)

  // In ", slingshot 365x1, 405x1", the 405 may or may not be in the slingshot too.
  if not doubts.are_settled_by(words) { fail Problem.words_between_sets }
  doubts.take_in(words)

  gap.refuse_doubtful_words(lead, @sets[@latest.first_set..], group)
  @add_group(gap.end(), group, lead, causes_in(words))
  @line_details.extend(lead.line_details())
}

// The tokens begin with the group.
fn refuse_rating_as_count(group: Group, tokens: [Text]) {
  (own, after) = (tokens[..group.token_count], tokens[group.token_count..])
  if not group.ends_with_load and may_end_with_rating(own, after) { fail Problem.reps_or_rating }
}

fn Reader.add_group(
  edit self,
  at: Size,
  group: Group,
  lead: Remark,
  take lead_causes: List<Cause>,
) {
  @latest = LatestGroup {
    first_set: @sets.size,
    end: at + group.token_count,
    may_take_plus: group.may_take_plus,
    lead_causes,
  }

  @sets.extend(group.sets)
  lead.apply(edit @sets, @latest.first_set, @dialect)
  if group.is_unit_assumed { @is_any_unit_assumed = true }
}

fn Reader.apply_remarks(edit self, gap: Gap) {
  var is_said_alike = false
  for phrase in gap.remarks() {
    words = gap.words_of(phrase)
    remark = read_remark(words, phrase.place)
    remark.apply(edit @sets, @latest.first_set, @dialect)
    @line_details.extend(remark.line_details())

    // In "315x1 - spotted 335x1 - spotted", the first "spotted" is more likely the 315's.
    if repeats_any(words, @latest.lead_causes) { fail Problem.on_both_sides }

    // In "315 2x5, last rep missed (both)", the "both" would have to stretch the miss.
    if remark.says_only_all() { is_said_alike = true }
    if is_said_alike and not went_alike(@sets[@latest.first_set..]) { fail Problem.unclear_outcome }
  }
}

fn went_alike(group: [LoggedSet]) -> Bool { group.all(set => set.outcome == group[0].outcome) }

// This waits for the group's remarks, since they're judged by its own outcomes.
fn Reader.end_group(edit self, gap: Gap, cover: Cover) {
  cover.apply(edit @sets[@latest.first_set..])

  // A plus set that was missed didn't even get its target.
  edit last = @sets[@sets.size - 1]
  if @latest.may_take_plus and gap.has_bare_plus() and last.outcome is not :missed {
    last.guess = :only_target
  }
}
