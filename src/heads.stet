// Reads a line's head, which is all that stands before its first group.
import ./dialect { Dialect }
import ./exercises { exercise_name }
import ./groups { read_group }
import ./layout { Layout }
import ./meanings { has_qualifier }
import ./names { is_kind_of_bar, is_never_in_name, split_off_name }
import ./outcomes { mentions_outcome }
import ./plans { tells_of_past }
import ./problems { Problem }
import ./remarks { Remark, read_remark }
import ./sets { Role }
import ./warmup_words { is_heading_an_aside, without_warmup_asides }

// The words are those of the remark, which leads into the first group.
pub data Head { exercise: Text?, words: List<Text>, remark: Remark }

// Returns the number of tokens if there's no group.
pub fn first_group_start(tokens: [Text], dialect: Dialect) -> Size {
  claim result <= tokens.size
  claim every at in 0..result {
    tokens[at] == "bar" or Layout { tokens, dialect, is_bodyweight: true }.group_at(at) is none
  }

  for at in 0..tokens.size {
    if at > 0 and tokens[at] == "bar" and is_kind_of_bar(tokens[at - 1]) { continue }

    // A faulty group is still a group, and its fault is reported when it's read in earnest.
    group = read_group(tokens[at..], dialect, true) catch _ { return at }
    if group is not none { return at }
  }

  tokens.size
}

// The head is the first `size` of the line's tokens. It takes the role of the heading above, unless
// it has a name or a role of its own.
pub fn read_head(tokens: [Text], size: Size, heading_role: Role?) -> Head {
  require size <= tokens.size
  claim if succeeds { not result.remark.has_pr_mark }
  claim if succeeds and not mentions_outcome(tokens) { result.remark.outcome_words.is_empty() }
  claim if succeeds { result.remark.conveys(result.words) }
  claim if succeeds { has_qualifier(tokens) or not has_qualifier(result.words) }
  claim if succeeds {
    every word in tokens[..size] {
      if is_never_in_name(word) { result.words.has(word) }
    }
  }

  (head, rest) = (tokens[..size], tokens[size..])
  if is_load_split(head, rest) { fail Problem.split_load }
  (kept, has_warmup_aside) = without_warmup_asides(head)
  (name, words) = split_off_name(kept)
  if not rest.is_empty() and tells_of_past(head) { fail Problem.only_mentioned }

  var remark = read_remark(words, :lead)
  if has_warmup_aside { remark.has_warmup_aside = true }
  if not name.is_empty() { return Head { exercise: exercise_name(name), words, remark } }

  // Words that we don't know may name another exercise, as in "w/ belt: squat 405x1".
  if remark.details.has(:unknown) { fail Problem.no_exercise }

  if heading_role is some(role) and is_heading_an_aside(role, head) {
    remark.has_warmup_aside = true
  } else {
    remark.role = remark.role else heading_role
  }

  Head { exercise: none, words, remark }
}

// The first group of "bar+50x5" or "bw - 30x5" has only half of the load.
fn is_load_split(head: [Text], groups: [Text]) -> Bool {
  if head.last() == "bar" { return groups is ["+", ..] }
  head.last_items(2) is ["bw" | "bodyweight", "--"] and not groups.is_empty()
}
