// What each word of a remark has to do to its set. Only claims use this.
import ./details { Detail, detail_named }
import ./outcomes { is_phrase_word, outcome_named }
import ./sets { LoggedSet, Outcome }
import ./tokens { is_number }
import ./weights { unit_named }

pub spec type Meaning =
  | outcome(Outcome)
  | detail(Detail)
  | some_detail
  | comment_or_pr_mark
  | detail_or_pr_mark
  | nothing

// These change the word beside them, as in "no spot", "reverse bands" and "got it".
pub spec fn has_qualifier(words: [Text]) -> Bool {
  any word in words { word is "no" | "without" | "reverse" | "it" }
}

// Near a qualifier, less can be said of a word.
pub spec fn meaning_of(word: Str, is_near_qualifier: Bool) -> Meaning {
  opaque

  claim result is not :outcome(:completed)

  if is_near_qualifier and word is "spot" | "help" | "got" { return :nothing }
  if word == "got" { return :outcome(:missed) }
  if outcome_named(word) is some(outcome) { return :outcome(outcome) }
  if word == "pr" { return :comment_or_pr_mark }
  if word == "new" { return :detail_or_pr_mark }
  if not is_near_qualifier and detail_named(word) is some(detail) { return :detail(detail) }
  if may_go_unreported(word) { :nothing } else { :some_detail }
}

spec fn may_go_unreported(word: Str) -> Bool {
  word is "a" | "the" | "and" | "with" | "on" | "in" | "of" | "was" | "were" | "+" | "&" | "/" | ":"
    or word is "worked" | "up" | "to" | "hit" | "at"
    or word is "warmup" | "warmups" | "wu" | "work" | "working"
    or is_phrase_word(word)
    or is_number(word)
    or unit_named(word) is not none
}

// A set that was helped may have been missed as well.
pub spec fn heeds(set: LoggedSet, meaning: Meaning) -> Bool {
  match meaning {
    :outcome(:missed) => set.outcome is :missed
    :outcome(_) => set.outcome is not :completed
    :detail(detail) => set.details.has(detail)
    :some_detail => set.details.size > 0
    :comment_or_pr_mark => set.details.has(:comment) or set.is_marked_pr
    :detail_or_pr_mark => set.details.size > 0 or set.is_marked_pr
    :nothing => true
  }
}

// Nothing else can end a spotter's help or gear, as "raw", "no spot" and "no chains" do.
pub spec fn may_end(word: Str, meaning: Meaning) -> Bool {
  match meaning {
    :outcome(:assisted) => word is "raw" | "unassisted" | "spot" | "help"
    :detail(_) => word is "raw" | "no" | "without"
    else => false
  }
}

pub spec fn rules_out_record(meaning: Meaning) -> Bool {
  meaning is :outcome(_) or (meaning is :detail(detail) and detail.rules_out_record)
}

pub spec fn is_harmless_word(word: Str) -> Bool {
  not rules_out_record(meaning_of(word, false)) and not rules_out_record(meaning_of(word, true))
}

pub spec fn says_spotted(words: [Text]) -> Bool {
  any word in words {
    meaning_of(word, has_qualifier(words)) is :outcome(:assisted)
  }
}
