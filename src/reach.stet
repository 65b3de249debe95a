// What was said of earlier groups of sets, and may still hold for the next one.
import ./details { Detail, leading_detail }
import ./outcomes { outcome_named }

// Why a set may not count for records.
pub type Cause = miss | spotter | gear(Text)

pub data Reach {
  causes: List<Cause> = [],
  has_other_unit: Bool = false,  // The latest line of weights had a unit that isn't the notebook's.
}

// Takes in the words in front of a group. Returns false if they leave it open whether the group
// counts for records, as in the 335 of ", slingshot 315x3, 335x1".
pub fn Reach.enter(edit self, lead: [Text]) -> Bool {
  terms = terms_of(lead)
  @causes.retain(cause => not terms.any(term => ends(term, cause)))
  @add(lead)
  @causes.is_empty() or terms.any(term => cause_named(term) is not none)
}

// Takes in words that may hold for later groups, but end nothing.
pub fn Reach.add(edit self, words: [Text]) {
  for cause in causes_in(words) { @causes.push_unique(cause) }
}

// A miss never carries to the next line.
pub fn Reach.end_line(edit self) { @causes.retain(cause => cause is not :miss) }

// Whether the words say one of these causes again. A miss and a spotter's help count as one.
pub fn repeats_any(words: [Text], causes: [Cause]) -> Bool {
  not causes.is_empty() and causes_in(words).any(again => {
    causes.any(cause => cause == again or (cause is not :gear(_) and again is not :gear(_)))
  })
}

pub fn causes_in(words: [Text]) -> List<Cause> {
  var causes = List<Cause>()
  for term in terms_of(words) {
    if cause_named(term) is some(cause) { causes.push_unique(cause) }
  }

  causes
}

// Keeps the words of "reverse bands" or "no spot" together.
fn terms_of(words: [Text]) -> List<List<Text>> {
  var terms = List<List<Text>>(), rest = words
  while not rest.is_empty() {
    size = leading_detail(rest)?.1 else 1
    terms.push(copy rest[..size])
    rest = rest[size..]
  }

  terms
}

fn cause_named(term: [Text]) -> Cause? {
  if leading_detail(term) is some((detail, _)) {
    return if detail.rules_out_record { :gear(piece_named(term[0], detail)) } else { none }
  }

  if term[0] == "got" { return :miss }
  if (try outcome_named(term[0])) is :missed { :miss } else { :spotter }
}

// Boards and pins are one detail, as are a suit and briefs, but he may drop one and keep the other.
fn piece_named(word: Str, detail: Detail) -> Text {
  if detail is :short_range | :suit { word.trim_suffix("s") } else { detail.name }
}

fn ends(term: [Text], cause: Cause) -> Bool {
  match term {
    ["raw"] => true
    ["unassisted"] | ["no", "spot" | "help"] => cause is :miss | :spotter
    ["no" | "without", _, ..] =>
      cause_named(term[1..]) is some(absent) and (cause == absent or cause is :miss)
    else => false
  }
}
