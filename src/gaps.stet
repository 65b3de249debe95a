// Cuts the words after a group into phrases, and says which group each phrase is about.
//
// The first phrases are remarks on that group. The rest are the lead of the next one. That's the
// last phrase alone, unless a lead-in begins it sooner, as in ", back off (belt) 275x8".
part proofs/gaps

import ./groups { Group, read_group }
import ./layout { Layout }
import ./lead_ins { as_one_phrase, has_words_of, is_only_lead_ins, leading_lead_in }
import ./meanings { is_harmless_word, rules_out_record }
import ./outcomes { mentions_outcome }
import ./places { Place }
import ./plans { tells_of_past }
import ./problems { Problem }
import ./reach { Cause, causes_in }
import ./remarks { Remark, read_remark }
import ./sets { LoggedSet }
import ./tokens { is_separator }

// Positions count the tokens from the line's first group on.
pub data Phrase { start: Size, end: Size, place: Place }

// A faulty group's problem waits until the remarks before it have been read.
pub type Sequel = group(Group) | faulty(Problem) | line_end

// All that stands between a group and its sequel. There's always a phrase, though it may be empty.
pub data Gap { line: Layout, phrases: List<Phrase>, remark_count: Size, sequel: Sequel }

// `start` is the first token after a group.
pub fn read_gap(line: Layout, start: Size) -> Gap {
  require start <= line.tokens.size
  claim result.is_cut_from(line, start)

  (end, sequel) = find_sequel(line, start)
  phrases = cut_phrases(line.tokens, start, end)
  var gap = Gap { line, remark_count: phrases.size, phrases, sequel }
  if gap.sequel is not :line_end { gap.remark_count = gap.find_lead() }
  gap
}

fn find_sequel(line: Layout, start: Size) -> (Size, Sequel) {
  require start <= line.tokens.size
  claim is_next_sequel(result.1, line, start, result.0)

  for at in start..line.tokens.size {
    found = read_group(line.tokens[at..], line.dialect, line.is_bodyweight) catch problem {
      return (at, :faulty(problem))
    }

    if found is some(group) { return (at, :group(group)) }
  }

  (line.tokens.size, :line_end)
}

fn cut_phrases(tokens: [Text], start: Size, end: Size) -> List<Phrase> {
  require start <= end <= tokens.size
  claim result.last()?.end == end and are_phrases_of(result, tokens, start, end)

  ends_line = end == tokens.size
  turn = turning_point(tokens[start..end], ends_line)
  var phrases = List<Phrase>(), phrase_start = start, place = Place.after_group
  for at in start..end {
    invariant are_phrases_of(phrases, tokens, start, end)
    invariant start <= phrase_start and has_no_separator(tokens, phrase_start, at)
    invariant match phrases.last() {
      some(last) => phrase_start == last.end + 1 and is_separator(tokens[last.end])
      none => phrase_start == start
    }

    if not is_separator(tokens[at]) { continue }
    phrases.push(Phrase { start: phrase_start, end: at, place })
    phrase_start = at + 1
    if turn is some((offset, later_place)) and at == start + offset { place = later_place }
  }

  phrases.push(Phrase { start: phrase_start, end, place: if ends_line { place } else { :lead } })
  phrases
}

// Returns the separator after which the phrases may be about what comes next, and their place.
fn turning_point(gap: [Text], ends_line: Bool) -> (Size, Place)? {
  if gap.find_where(token => token == "then") is some(at) { return (at, :across_then) }
  if not ends_line {
    return (try gap.find_last_where(token => token is "," | ";"), :set_off)
  }

  last = try gap.find_last_where(token => not is_separator(token))
  if gap[last] != ":" { return none }
  (try gap[..last].find_last_where(token => is_separator(token)), :before_colon)
}

// Returns which phrase begins the lead. Only a comma or a "then" parts a lead-in from its group.
fn Gap.find_lead(self) -> Size {
  require @phrases.size > 0
  claim Gap { ..self, remark_count: result }.has_lead()

  var first = @phrases.size - 1
  for at in reverse 1..@phrases.size - 1 {
    (phrase, words) = (@phrases[at], @words_of(@phrases[at]))
    if @line.tokens[phrase.end] is "," | "then" { break }
    if not words.is_empty() and is_only_lead_ins(words) { first = at }

    // What such a PR means depends on the group, so the group's fault is the one to report.
    if @sequel is :faulty(_) and phrase.place is :set_off and words.has("pr") { first = at }
  }

  first
}

pub fn Gap.words_of(self, phrase: Phrase) -> [Text] { @line.tokens[phrase.start..phrase.end] }

pub fn Gap.remarks(self) -> [Phrase] { @phrases[..@remark_count] }

pub fn Gap.end(self) -> Size { @last_phrase().end }

fn Gap.last_phrase(self) -> Phrase { @phrases[@phrases.size - 1] }

// These lead into the next group with no separator after them.
pub fn Gap.straight_words(self) -> [Text] { @words_of(@last_phrase()) }

// Returns the lead as one phrase.
pub fn Gap.lead_words(self) -> List<Text> {
  proved require @sequel is :group(_) and @has_lead()
  proved require are_phrases_of(@phrases, @line.tokens, @phrases[0].start, @end())
  claim if succeeds { @has_lead_words(result) }

  // In "405x1 missed 385x1", nothing parts the miss from either weight.
  if @phrases.size == 1 and not @straight_words().is_empty() { fail Problem.words_between_sets }

  lead = @phrases[@remark_count..]
  [lead_in, second, ..] = lead else return copy @straight_words()

  // In "365x3, top set (missed) 405x1", the miss may be about either weight.
  between = read_lead(as_one_phrase(@line.tokens[second.start..@last_phrase().start]))
  if between.rules_out_record() or between.role is not none { fail Problem.words_between_sets }

  // In "340x8 (amrap) PR! 225x10", the lead-in would take the mark from the 340.
  if lead.any(phrase => phrase.place.may_mark_pr() and @words_of(phrase).has("pr")) {
    fail Problem.words_between_sets
  }

  @words_of(lead_in) + as_one_phrase(@line.tokens[second.start..@end()])
}

// Unknown words before a group may name another exercise, or a plan: ", next week 325x5".
pub fn read_lead(words: [Text]) -> Remark {
  claim if succeeds { result.conveys(words) and not result.has_pr_mark }
  claim if succeeds and not mentions_outcome(words) { result.outcome_words.is_empty() }

  lead = read_remark(words, :lead)
  if lead.details.has(:unknown) { fail Problem.words_between_sets }

  // In "405x1, missed and back off 315x5", the miss is more likely the 405.
  for at, word in words {
    begins_clause = word == "and" and leading_lead_in(words[at + 1..]) is not none
    if begins_clause and mentions_outcome(words[..at]) { fail Problem.words_between_sets }
  }

  lead
}

// Refuses words that were given to one of the two groups, but may be meant for another lift.
pub fn Gap.refuse_doubtful_words(self, lead: Remark, before: [LoggedSet], next: Group) {
  // In "385x1, (slingshot) 405x1", the slingshot may be the 405's.
  for phrase in @phrases {
    if phrase.place.may_be_about_next()
        and read_remark(@words_of(phrase), :doubtful_lead).rules_out_record() {
      fail Problem.words_between_sets
    }
  }

  if tells_of_past(@straight_words()) { fail Problem.only_mentioned }
  if lead.outcome_words.is_empty() { return }

  // In "405x1 - missed 315x5", the miss is more likely the 405.
  if is_step_down(before, next) { fail Problem.miss_or_back_off }

  // In "315 3x5, last one missed 335x1", the last one is more likely a 315.
  if lead.outcome_words.has("last") and not is_one_single(before) { fail Problem.last_of_which }
}

fn is_step_down(sets: [LoggedSet], next: Group) -> Bool {
  sets.last() is some(before) and next.sets.any(set => set.weight.mass() < before.weight.mass())
}

fn is_one_single(group: [LoggedSet]) -> Bool { group is [only] and only.intended_reps == 1 }

// Returns what a line's last gap may say of the line below, as in "225x3, then slingshot".
pub fn Gap.causes_for_next_line(self) -> List<Cause> {
  @phrases
    .filter(phrase => phrase.place.may_be_about_next())
    .flat_map(phrase => causes_in(@words_of(phrase)))
}

// Whether the group has a plus after it, and no remark that may say how that set went.
pub fn Gap.has_bare_plus(self) -> Bool {
  plus = @phrases[0]
  if @words_of(plus) is not ["+"] { return false }
  if @sequel is :line_end {
    return @phrases[1..].all(phrase => @words_of(phrase).is_empty())
  }

  @line.tokens[plus.end] is "," | ";" | "then"
    and @phrases[1..@phrases.size - 1].all(phrase => is_only_lead_ins(@words_of(phrase)))
}
