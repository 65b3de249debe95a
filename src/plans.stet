// Words which say that the sets beside them may not have been lifted that day.
import ./exercises { singular }
import ./outcomes { outcome_named }

// These cast doubt even in a title.
pub fn is_plan(word: Str) -> Bool { singular(word) is "plan" | "planned" | "goal" }

// These cast doubt anywhere on a line of sets.
pub fn says_not_done(word: Str) -> Bool {
  is_plan(word) or singular(word) is "skip" | "skipped" | "next" | "tomorrow" | "yesterday"
}

// In front of a group, as in "(PR was 405x1)", these may tell of another day.
pub fn tells_of_past(words: [Text]) -> Bool { words.any(word => word is "was" | "were") }

// A plan or an attempt, as in "tried 500x1", mustn't pass for a new exercise.
pub fn casts_doubt_on_name(word: Str) -> Bool {
  stem = singular(word)
  says_not_done(word)
    or outcome_named(stem) is not none
    or stem is "tried" | "try" | "attempt" | "attempted" | "almost" | "no" | "not" | "last" | "note"
    or word is "didnt" | "couldnt" | "cant" | "cannot"
    or word.ends_with("n't")
    or word.ends_with("n’t")
}
