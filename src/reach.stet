// How far help and gear reach beyond the group that they're written in front of.
//
// A `Cover` is what's known to hold, and is put on the sets. `Doubts` are what may or may not still
// hold. They're never put on a set, and a group that doesn't settle them is refused.
import ./details { Detail, leading_detail }
import ./heads { Head }
import ./meanings { Meaning, has_qualifier, heeds, may_end, meaning_of, says_spotted }
import ./outcomes { outcome_named }
import ./problems { Problem }
import ./sets { LoggedSet, is_annotated }

// Why a set may not count for records.
pub type Cause =
  | miss
  | spotter
  | gear(Detail, piece: Text)
  | some_help  // A cover that had help keeps this for as long as any other help is in doubt.

fn Cause.is_help(self) -> Bool {
  self is :spotter | :some_help or (self is :gear(detail, _) and detail.assists())
}

// What a line's head says of the sets after it. Beside a name, it covers all of the exercise's
// sets. On a line with no name it covers that line, and later words may end its causes.
pub data Cover {
  causes: List<Cause> = [],
  other_details: List<Detail> = [],  // These, such as a belt or a comment, are never ended.
}

pub spec fn Cover.carries(self, meaning: Meaning) -> Bool {
  match meaning {
    :outcome(:assisted) => @causes.has(:spotter)
    :detail(detail) => @other_details.has(detail)
      or any cause in @causes { cause is :gear(used, _) and used == detail }
    else => false
  }
}

pub spec fn Cover.is_heeded_by(self, set: LoggedSet) -> Bool {
  every meaning: Meaning {
    if @carries(meaning) { heeds(set, meaning) }
  }
}

pub fn Cover.of(head: Head) -> Cover {
  claim every detail in head.remark.details { result.carries(:detail(detail)) }
  claim if says_spotted(head.words) { result.carries(:outcome(:assisted)) }

  causes = causes_in(head.words)
  other_details = head.remark.details.filter(detail => not has_gear(causes, detail))
  Cover { causes, other_details }
}

// Drops what a later group's lead ends. `straight` is the part of it after any dash or bracket, and
// `doubts` haven't taken it in yet.
pub fn Cover.take_in(edit self, lead: [Text], straight: [Text], doubts: Doubts) {
  claim every meaning: Meaning {
    if (old self).carries(meaning) {
      @carries(meaning) or any word in lead { may_end(word, meaning) }
    }
  }

  // In "slingshot 315x3, top set (raw) 335x1", the lead-in mustn't be what ends the slingshot.
  left = @causes_after(lead, doubts)
  if left != @causes_after(straight, doubts) and doubts.are_settled_by(straight) {
    fail Problem.words_between_sets
  }

  @causes = left
}

fn Cover.causes_after(self, lead: [Text], doubts: Doubts) -> List<Cause> {
  var left = @causes.filter(cause => cause is not :some_help and not is_ended_by(cause, lead))

  // In "spotted 315x1, slingshot 325x1, no spot w/ chains 335x1", the slingshot may still be on.
  if @causes.any(cause => cause.is_help()) and doubts.has_help_after(lead) { left.push(:some_help) }
  left
}

pub fn Cover.apply(self, edit sets: [LoggedSet]) {
  claim every at, set in sets { is_annotated(set, (old sets)[at]) and @is_heeded_by(set) }

  for edit set in sets {
    for cause in @causes {
      match cause {
        :miss => {}  // The head's own remark says which reps were missed.
        :spotter | :some_help => set.add_help()
        :gear(detail, _) => set.add_detail(detail)
      }
    }

    set.add_details(@other_details)
  }
}

// What led into an exercise's earlier groups, and hasn't been ended since.
pub data Doubts { causes: List<Cause> = [] }

// Whether the words in front of a group make it clear if it counts for records. Those of the 335 in
// ", slingshot 315x3, 335x1" don't.
pub fn Doubts.are_settled_by(self, lead: [Text]) -> Bool {
  @causes.all(cause => is_ended_by(cause, lead)) or not causes_in(lead).is_empty()
}

// Drops the doubts that the words in front of a group end, and adds those that they raise.
pub fn Doubts.take_in(edit self, lead: [Text]) {
  @causes.retain(cause => not is_ended_by(cause, lead))
  @add(causes_in(lead))
}

// The help and gear that still cover a line, or that its last words lead into, may carry on below.
pub fn Doubts.end_line(edit self, cover: Cover, last_causes: [Cause]) {
  @add(cover.causes)
  @add(last_causes)
  @causes.retain(cause => cause is :spotter | :gear(_, _))
}

fn Doubts.add(edit self, causes: [Cause]) {
  for cause in causes { @causes.push_unique(cause) }
}

fn Doubts.has_help_after(self, lead: [Text]) -> Bool {
  @causes.any(cause => cause.is_help() and not is_ended_by(cause, lead))
}

fn has_gear(causes: [Cause], detail: Detail) -> Bool {
  causes.any(cause => cause is :gear(used, _) and used == detail)
}

// Whether the words say one of these causes again. A miss and a spotter's help count as one.
pub fn repeats_any(words: [Text], causes: [Cause]) -> Bool {
  not causes.is_empty() and causes_in(words).any(again => {
    causes.any(cause => cause == again or (cause is not :gear(_, _) and again is not :gear(_, _)))
  })
}

pub fn causes_in(words: [Text]) -> List<Cause> {
  claim if says_spotted(words) { result.has(:spotter) }

  var causes = List<Cause>()
  terms = terms_of(words)
  for at, term in terms {
    invariant if has_spotter(terms[..at]) { causes.has(:spotter) }

    if cause_named(term) is some(cause) { causes.push_unique(cause) }
  }

  causes
}

spec fn has_spotter(terms: [List<Text>]) -> Bool {
  any term in terms { term is [word] and outcome_named(word) == :assisted }
}

// Keeps the words of "reverse bands" or "no spot" together.
fn terms_of(words: [Text]) -> List<List<Text>> {
  claim every term in result {
    every word in term { words.has(word) }
  }

  claim if says_spotted(words) { has_spotter(result) }

  var terms = List<List<Text>>(), rest = words
  while not rest.is_empty() {
    invariant rest.size <= words.size and rest == words[words.size - rest.size..]
    invariant has_spotter(terms) or every at in 0..words.size - rest.size {
      meaning_of(words[at], has_qualifier(words)) is not :outcome(:assisted)
    }

    size = leading_detail(rest)?.1 else 1
    terms.push(copy rest[..size])
    rest = rest[size..]
  }

  terms
}

fn cause_named(term: [Text]) -> Cause? {
  if leading_detail(term) is some((detail, _)) {
    return if detail.rules_out_record { :gear(detail, piece_named(term[0], detail)) } else { none }
  }

  if term[0] == "got" { return :miss }
  if (try outcome_named(term[0])) is :missed { :miss } else { :spotter }
}

// Boards and pins are one detail, as are a suit and briefs, but he may drop one and keep the other.
fn piece_named(word: Str, detail: Detail) -> Text {
  if detail is :short_range | :suit { word.trim_suffix("s") } else { detail.name }
}

fn is_ended_by(cause: Cause, lead: [Text]) -> Bool {
  claim if result and cause is :spotter {
    any word in lead { may_end(word, :outcome(:assisted)) }
  }

  claim if result and cause is :gear(detail, _) {
    any word in lead { may_end(word, :detail(detail)) }
  }

  terms_of(lead).any(term => ends(term, cause))
}

fn ends(term: [Text], cause: Cause) -> Bool {
  match term {
    ["raw"] => true
    ["unassisted"] | ["no", "spot" | "help"] => cause is :miss | :spotter
    ["no" | "without", _, ..] => cause_named(term[1..]) is some(absent)
      and absent is :gear(_, _)
      and (cause == absent or cause is :miss)
    else => false
  }
}
