// What a lifter writes about a set that the app has no field for.

// A set can't be a record if the weight on the bar isn't what he lifted. Nor can one with words
// that we don't know, since they may be his way of saying that he missed it.
pub table Detail | heading: Str                       | rules_out_record: Bool {
  bands          | "Bands"                            | true
  chains         | "Chains"                           | true
  reverse_bands  | "Reverse bands"                    | true
  slingshot      | "Slingshot"                        | true
  short_range    | "Boards, blocks and pins"          | true
  suit           | "Suits and shirts"                 | true
  gear           | "Belts, wraps, sleeves and straps" | false
  technique      | "Pauses and technique"             | false
  effort         | "Effort ratings"                   | false
  comment        | "Comments"                         | false
  unknown        | "Words that weren't understood"    | true
}

pub fn Detail.assists(self) -> Bool { self is :reverse_bands | :slingshot }

// Whether it may come with a number, as in "2 chains" or "3 board".
pub fn Detail.takes_number(self) -> Bool {
  self is :bands | :chains | :reverse_bands | :short_range
}

pub table detail_named(term: Str) -> Detail? {
  "band" or "bands" or "banded" or "minis"    => :bands
  "chain" or "chains"                         => :chains
  "reverse band" or "reverse bands"           => :reverse_bands
  "slingshot" or "sling shot"                 => :slingshot
  "board" or "boards" or "blocks" or "pins"   => :short_range
  "suit" or "shirt" or "briefs" or "equipped" => :suit
  "belt" or "belted" or "beltless" or "raw"   => :gear
  "wraps" or "knee wraps" or "wrist wraps"    => :gear
  "sleeves" or "knee sleeves" or "straps" or "chalk" => :gear
  "pause" or "paused" or "tempo" or "tng" or "hook grip" => :technique
  "felt" or "easy" or "hard" or "heavy" or "light" => :comment
  "good" or "great" or "solid" or "smooth" or "ugly" => :comment
  "fast" or "slow" or "grinder" or "pr" or "got it" => :comment
  "no spot" or "no help" or "unassisted"      => :comment
  else                                        => none
}

// Returns the detail that the words begin with, and how many of them name it.
pub fn leading_detail(words: [Text]) -> (Detail, Size)? {
  if leading_term(words) is some(found) { return found }
  if words is not ["no" | "without", ..] { return none }
  (absent, size) = try leading_term(words[1..])
  if absent is :comment { none } else { (:comment, size + 1) }
}

fn leading_term(words: [Text]) -> (Detail, Size)? {
  if words is [first, second, ..] and detail_named("{first} {second}") is some(detail) {
    return (detail, 2)
  }

  (try detail_named(try words.first()), 1)
}
