// Writes a line with lead-ins or remarks and without, and checks that its sets come out the same.
import ./details { Detail }
import ./dialect { Dialect }
import ./helpers { days_of }
import ./history { PerformedExercise, replay }
import ./notebooks { read_notebook }
import ./problems { Problem }

table Phrase   | written: Str   | is_label: Bool {
  top_set      | "top set"      | true
  top_sets     | "Top sets"     | true
  back_off     | "back off"     | true
  back_offs    | "back offs"    | true
  hyphenated   | "back-off"     | true
  hyphenateds  | "back-offs"    | true
  backoff      | "backoff"      | true
  backoffs     | "backoffs"     | true
  drop_set     | "drop set"     | true
  drop_sets    | "drop sets"    | true
  amrap        | "AMRAP"        | true
  amraps       | "amraps"       | true
  up_to        | "up to"        | false
  work_up_to   | "work up to"   | false
  worked_up_to | "worked up to" | false
  set          | "set"          | false
  sets         | "sets"         | false
  hit          | "hit"          | false
  at           | "at"           | false
  on           | "on"           | false
  article      | "the"          | false
  conjunction  | "and"          | false
}

table Name | written: Str {
  unnamed  | ""
  squat    | "squat"
  bench    | "bench:"
  clean    | "clean and jerk"
  pull_ups | "pull-ups"
}

table Aside | written: Str {
  nothing   | ""
  warmup    | "warmup"
  working   | "working"
  missed    | "missed"
  helped    | "spotter helped"
  slingshot | "slingshot"
  chains    | "w/ chains"
  belt      | "w/ belt"
}

table Group | written: Str {
  light     | "135x5"
  straight  | "3x5 at 275"
  heavy     | "405x1"
  missed    | "425x2 (last rep missed)"
}

type Phrases = List<Phrase> where it.size <= 3
type Parts = List<Part> where 1 <= it.size <= 3

// A group of sets, and the words that lead into it.
data Part { aside: Aside, is_aside_first: Bool, phrases: Phrases, has_colon: Bool, group: Group }

fn Part.plain(self) -> Text { "{@aside.written} {@group.written}" }

fn Part.led_in(self) -> Text {
  var lead = @phrases.map(phrase => phrase.written).join(" ")
  if @has_colon and not lead.is_empty() { lead.add(":") }
  words = if @is_aside_first { "{@aside.written} {lead}" } else { "{lead} {@aside.written}" }
  "{words} {@group.written}"
}

// After another group, "missed and back off 315x5" may be about either one.
fn Part.is_two_clauses(self) -> Bool {
  @is_aside_first
    and @aside is :missed | :helped
    and @phrases.find(:conjunction) is some(at)
    and at + 1 < @phrases.size
}

type Reading = refused(List<(Int, Problem)>) | accepted(List<List<PerformedExercise>>, List<Int>)

// Gives the app's sets, and the lines that are reported as comments. The line is the third, and the
// one after it continues whichever exercise it leaves off with.
fn reading_of(line: Str) -> Reading {
  notebook = read_notebook("3/4/19\nsquat 225x5\n{line}\n315x3", Dialect {}) catch e {
    return :refused(e.lines.map(bad => (bad.line_number, bad.problem)))
  }

  comments = notebook.findings.filter(found => found.topic == :detail(:comment))
  :accepted(replay(notebook.sessions, :kg), comments.map(found => found.line_number))
}

fn expect_no_difference(name: Name, parts: [Part]) {
  plain = reading_of("{name.written} {parts.map(part => part.plain()).join(", ")}")
  led_in = reading_of("{name.written} {parts.map(part => part.led_in()).join(", ")}")
  has_label = parts.any(part => part.phrases.any(phrase => phrase.is_label))
  match plain {
    _ if parts[1..].any(part => part.is_two_clauses()) => expect led_in is :refused([(3, _)])
    :accepted(days, _) if has_label => expect led_in == :accepted(days, [3])
    else => expect led_in == plain
  }
}

test "lead-ins change nothing but the comments" (name: Name, parts: Parts) {
  expect_no_difference(name, parts)
}

test "each lead-in changes nothing, beside each name and remark" {
  for phrase in Phrase.all {
    for aside in Aside.all {
      part = Part {
        aside,
        is_aside_first: true,
        phrases: [phrase],
        has_colon: false,
        group: :light,
      }

      top = Part { ..part, aside: :nothing, group: :heavy }
      for name in Name.all { expect_no_difference(name, [part, top]) }
      expect_no_difference(:squat, [top, part])
    }
  }
}

test "a lift that was missed or helped is no record, whichever lead-in is beside it" {
  word = each("missed", "failed", "spotter helped", "assisted", "slingshot")
  start = each("", "bench ", "bench 245x1, ")
  for phrase in Phrase.all {
    lead = phrase.written
    for words in ["{word} {lead} 405x1", "{lead} {word} 405x1", "{lead} 405x1 {word}"] {
      [bench] = days_of("3/4/19\nbench 225x3\n{start}{words}")[0] else panic("it's all bench")
      lift = bench.sets[bench.sets.size - 1]
      expect lift.written.amount == 405 and not lift.is_record and not lift.counts_for_records
    }
  }
}

const gear_words: List<Text> = [
  "belt", "belted", "beltless", "raw", "wraps", "knee wraps", "wrist wraps", "sleeves",
  "knee sleeves", "straps", "chalk",
]

const comment_words: List<Text> = [
  "felt", "easy", "hard", "heavy", "light", "good", "great", "solid", "smooth", "ugly", "fast",
  "slow", "grinder", "pr", "got it", "no spot", "no help", "unassisted", "no belt",
]

// The sets have to be those of the name alone, and the line has to be reported.
fn expect_remark(name: Str, remark: Str, details: [Detail]) {
  notebook = read_notebook("3/4/19\n{name} {remark} 365x3", Dialect {})
  expect replay(notebook.sessions, :kg) == days_of("3/4/19\n{name} 365x3")
  expect notebook.findings.size == details.size
  expect details.all(detail => notebook.findings.any(found => found.topic == :detail(detail)))
}

test "each word for gear or a comment is a remark after a name" {
  name = each("squat", "bench:", "belt squat", "good morning", "deadlift (sumo)", "squat paused")
  (open, close) = each(("", ""), ("(", ")"))
  for word in gear_words { expect_remark(name, "{open}{word}{close}", [:gear]) }
  for word in comment_words { expect_remark(name, "{open}{word}{close}", [:comment]) }
}

type Term = gear(u8) | comment(u8) | lead_in(Phrase)

test "any mix of gear, comments and lead-ins is a remark after a name" (terms: List<(Term, Bool)>) {
  var remark = "", details = List<Detail>()
  for (term, is_bracketed) in terms {
    (written, detail): (Text, Detail?) = match term {
      :gear(n) => (gear_words[Int(n) % gear_words.size], :gear)
      :comment(n) => (comment_words[Int(n) % comment_words.size], :comment)
      :lead_in(phrase) => (phrase.written, if phrase.is_label { :comment } else { none })
    }

    remark.add(if is_bracketed { " ({written})" } else { " {written}" })
    if detail is some(reported) { details.push_unique(reported) }
  }

  expect_remark("squat", remark, details)
}
