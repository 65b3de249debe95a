// Tells an exercise's name from the remarks and lead-ins beside it, as in "banded bench (easy)".
import ./details { detail_named, leading_detail }
import ./exercises { exercise_name }
import ./lead_ins { as_one_phrase, leading_lead_in }
import ./outcomes { outcome_named }
import ./plans { casts_doubt_on_name }
import ./problems { Problem }
import ./tokens { is_number, is_word }
import ./warmup_words { role_named }
import ./weights { unit_named }

pub spec fn is_never_in_name(word: Str) -> Bool {
  outcome_named(word) is not none
    or detail_named(word) is some(:bands | :chains | :slingshot | :suit)
}

// Returns none unless the words are an exercise's name, with no load, remark or lead-in.
pub fn bare_name(words: [Text]) -> Text? {
  ends_with_load = match words {
    [.., kind, "bar"] => not is_kind_of_bar(kind)
    [.., "bar" | "bw" | "bodyweight"] => true
    else => false
  }

  (name, remark) = split_off_name(words) catch _ { return none }
  if ends_with_load or name.is_empty() or not remark.is_empty() { return none }
  exercise_name(name)
}

// Splits what precedes the first set into the exercise's name and a remark.
pub fn split_off_name(head: [Text]) -> (List<Text>, List<Text>) {
  claim if succeeds {
    every word in head {
      if is_never_in_name(word) { result.1.has(word) }
    }
  }

  claim if succeeds {
    every word in result.1 { head.has(word) or word == "working" }
  }

  words = as_one_phrase(head)
  end = name_end(words)
  var name = List<Text>(), remark = List<Text>(), rest = words[..end]
  while rest is [word, ..] {
    invariant rest.size <= end and rest == words[end - rest.size..end]
    invariant every at in 0..end - rest.size {
      if is_never_in_name(words[at]) { remark.has(words[at]) }
    }

    size = remark_term_size(rest)
    if size > 0 {
      remark.extend(rest[..size])
    } else if casts_doubt_on_name(word) {
      fail Problem.maybe_not_lifted
    } else if is_word(word) and (unit_named(word) is not none or word == "percent") {
      fail Problem.mixed_units
    } else if is_word(word) or (head.has(":") and is_numbered_term(rest)) {
      name.push(word)
    } else {
      fail Problem.bad_name
    }

    rest = rest[max(size, 1)..]
  }

  (name, remark + words[end..])
}

// Returns where the name ends, so that just remarks and lead-ins are left. Details alone aren't a
// name: "belt squat" is an exercise, but "belt 405x1" continues the one above.
fn name_end(words: [Text]) -> Size {
  var at: Size = 0
  var end: Size = 0
  var has_name = false
  while words[at..] is [word, ..] and word is not "with" | "without" | "+" {
    rest = words[at..]
    size = leading_lead_in(rest)?.1 else remark_term_size(rest)
    if size > 0 {
      at += size
    } else if leading_detail(rest) is some((detail, detail_size)) {
      at += detail_size

      // "squat belt" is a squat, but "squat paused" is an exercise of its own.
      if detail is not :gear | :comment { end = at }
    } else {
      at += 1
      end = at
      has_name = true
    }
  }

  if has_name { end } else { 0 }
}

// Returns how many of the leading words are a remark even inside a name, as in "banded bench".
fn remark_term_size(words: [Text]) -> Size {
  claim if is_never_in_name(words[0]) { result > 0 }

  if outcome_named(words[0]) is not none or role_named(words[0]) is not none { return 1 }
  match leading_detail(words) {
    some((:bands | :chains | :reverse_bands | :slingshot | :suit, size)) => size
    some((_, size)) if words[0] == "no" => size
    else => 0
  }
}

// Accepts the "2 board" of "2 board press:", but not a weight or a misspelled date.
fn is_numbered_term(words: [Text]) -> Bool {
  words is [number, "board" | "inch" | "in" | "count" | "ct" | "sec" | "arm" | "leg", ..]
    and is_number(number)
}

pub fn is_kind_of_bar(word: Str) -> Bool {
  word is "high" | "low" | "trap" | "hex" | "safety" | "ez" | "t" | "straight" | "cambered"
}
