// What was said of earlier groups of sets, and may still hold for the next one.
import ./details { Detail, leading_detail }
import ./meanings { Meaning, heeds, may_end }
import ./outcomes { outcome_named }
import ./sets { LoggedSet, all_follow_from }

// Why a set may not count for records.
pub type Cause = miss | spotter | gear(Detail, piece: Text)

pub data Reach {
  causes: List<Cause> = [],
  has_other_unit: Bool = false,  // The latest line of weights had a unit that isn't the notebook's.
}

// Takes in the words in front of a group. Returns false if they leave it open whether the group
// counts for records, as in the 335 of ", slingshot 315x3, 335x1".
pub fn Reach.enter(edit self, lead: [Text]) -> Bool {
  is_clear = @is_settled_by(lead)
  @causes.retain(cause => not is_ended_by(cause, lead))
  @add(causes_in(lead))
  is_clear
}

pub fn Reach.is_settled_by(self, lead: [Text]) -> Bool {
  @causes.all(cause => is_ended_by(cause, lead)) or not causes_in(lead).is_empty()
}

// Takes in causes that may hold for later groups.
pub fn Reach.add(edit self, causes: [Cause]) {
  for cause in causes { @causes.push_unique(cause) }
}

// A miss never carries to the next line.
pub fn Reach.end_line(edit self) { @causes.retain(cause => cause is not :miss) }

// What's said before the first group of a line with no name, as far as it holds for a later one.
pub data Cover {
  causes: List<Cause> = [],
  details: List<Detail> = [],
  has_spotter: Bool = false,
  may_have_other_help: Bool = false,
}

pub spec fn Cover.carries(self, meaning: Meaning) -> Bool {
  (meaning is :outcome(:assisted) and @has_spotter)
    or (meaning is :detail(detail) and @details.has(detail))
}

pub spec fn Cover.is_heeded_by(self, set: LoggedSet) -> Bool {
  every meaning: Meaning {
    if @carries(meaning) { heeds(set, meaning) }
  }
}

// Returns what's left for the group that these words lead into. `reach` hasn't taken them in yet.
pub fn Cover.after(self, lead: [Text], reach: Reach) -> Cover {
  claim every meaning: Meaning {
    if @carries(meaning) {
      result.carries(meaning) or any word in lead { may_end(word, meaning) }
    }
  }

  ended = @causes.filter(cause => is_ended_by(cause, lead))
  causes = @causes.filter(cause => not ended.has(cause))
  Cover {
    causes,
    details: @details.filter(detail => has_gear(causes, detail) or not has_gear(ended, detail)),
    has_spotter: @has_spotter and not is_ended_by(:spotter, lead),

    // In "spotted 315x1, slingshot 325x1, no spot w/ chains 335x1", the slingshot may still be on.
    may_have_other_help: @is_help()
      and reach.causes.any(cause => is_help(cause) and not is_ended_by(cause, lead)),
  }
}

// Each set has its own cover.
pub fn apply_covers(edit sets: [LoggedSet], covers: [Cover]) {
  require covers.size == sets.size
  claim all_follow_from(sets, old sets)
  claim every at, set in sets {
    set.reps == (old sets)[at].reps
      and set.is_marked_pr == (old sets)[at].is_marked_pr
      and covers[at].is_heeded_by(set)
  }

  for at, edit set in sets {
    set.add_details(covers[at].details)
    if covers[at].is_help() { set.add_help() }
  }
}

fn Cover.is_help(self) -> Bool {
  @has_spotter or @may_have_other_help or @details.any(detail => detail.assists())
}

fn is_help(cause: Cause) -> Bool {
  cause is :spotter or (cause is :gear(detail, _) and detail.assists())
}

fn has_gear(causes: [Cause], detail: Detail) -> Bool {
  causes.any(cause => cause is :gear(used, _) and used == detail)
}

// Whether the words say one of these causes again. A miss and a spotter's help count as one.
pub fn repeats_any(words: [Text], causes: [Cause]) -> Bool {
  not causes.is_empty() and causes_in(words).any(again => {
    causes.any(cause => cause == again or (cause is not :gear(_, _) and again is not :gear(_, _)))
  })
}

pub fn causes_in(words: [Text]) -> List<Cause> {
  var causes = List<Cause>()
  for term in terms_of(words) {
    if cause_named(term) is some(cause) { causes.push_unique(cause) }
  }

  causes
}

// Keeps the words of "reverse bands" or "no spot" together.
fn terms_of(words: [Text]) -> List<List<Text>> {
  claim every term in result {
    every word in term { words.has(word) }
  }

  var terms = List<List<Text>>(), rest = words
  while not rest.is_empty() {
    size = leading_detail(rest)?.1 else 1
    terms.push(copy rest[..size])
    rest = rest[size..]
  }

  terms
}

fn cause_named(term: [Text]) -> Cause? {
  if leading_detail(term) is some((detail, _)) {
    return if detail.rules_out_record { :gear(detail, piece_named(term[0], detail)) } else { none }
  }

  if term[0] == "got" { return :miss }
  if (try outcome_named(term[0])) is :missed { :miss } else { :spotter }
}

// Boards and pins are one detail, as are a suit and briefs, but he may drop one and keep the other.
fn piece_named(word: Str, detail: Detail) -> Text {
  if detail is :short_range | :suit { word.trim_suffix("s") } else { detail.name }
}

fn is_ended_by(cause: Cause, lead: [Text]) -> Bool {
  claim if result and cause is :spotter {
    any word in lead { may_end(word, :outcome(:assisted)) }
  }

  claim if result and cause is :gear(detail, _) {
    any word in lead { may_end(word, :detail(detail)) }
  }

  terms_of(lead).any(term => ends(term, cause))
}

fn ends(term: [Text], cause: Cause) -> Bool {
  match term {
    ["raw"] => true
    ["unassisted"] | ["no", "spot" | "help"] => cause is :miss | :spotter
    ["no" | "without", _, ..] => cause_named(term[1..]) is some(absent)
      and absent is :gear(_, _)
      and (cause == absent or cause is :miss)
    else => false
  }
}
