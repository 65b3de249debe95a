// Lead-ins change no set. The first tests write a line with them and without, and compare the two.
import server/scenarios { run_command }
import ./commands { expect_conversion, with_notebook }
import ./details { Detail }
import ./dialect { Dialect }
import ./helpers { days_of, outline, problems_in, read_line, shown }
import ./history { PerformedExercise, replay }
import ./notebooks { read_notebook }
import ./problems { Problem }
import ./sets { Role }

table Phrase   | written: Str   | is_label: Bool {
  top_set      | "top set"      | true
  top_sets     | "Top sets"     | true
  back_off     | "back off"     | true
  back_offs    | "back offs"    | true
  hyphenated   | "back-off"     | true
  hyphenateds  | "back-offs"    | true
  backoff      | "backoff"      | true
  backoffs     | "backoffs"     | true
  drop_set     | "drop set"     | true
  drop_sets    | "drop sets"    | true
  amrap        | "AMRAP"        | true
  amraps       | "amraps"       | true
  up_to        | "up to"        | false
  work_up_to   | "work up to"   | false
  worked_up_to | "worked up to" | false
  set          | "set"          | false
  sets         | "sets"         | false
  hit          | "hit"          | false
  at           | "at"           | false
  on           | "on"           | false
  article      | "the"          | false
  conjunction  | "and"          | false
}

table Name | written: Str {
  unnamed  | ""
  squat    | "squat"
  bench    | "bench:"
  clean    | "clean and jerk"
  pull_ups | "pull-ups"
}

table Aside | written: Str {
  nothing   | ""
  warmup    | "warmup"
  working   | "working"
  missed    | "missed"
  helped    | "spotter helped"
  slingshot | "slingshot"
  chains    | "w/ chains"
  belt      | "w/ belt"
}

table Group | written: Str {
  light     | "135x5"
  straight  | "3x5 at 275"
  heavy     | "405x1"
  missed    | "425x2 (last rep missed)"
}

type Phrases = List<Phrase> where it.size <= 3
type Parts = List<Part> where 1 <= it.size <= 3

// A group of sets, and the words that lead into it.
data Part { aside: Aside, is_aside_first: Bool, phrases: Phrases, has_colon: Bool, group: Group }

fn Part.plain(self) -> Text { "{@aside.written} {@group.written}" }

fn Part.led_in(self) -> Text {
  var lead = @phrases.map(phrase => phrase.written).join(" ")
  if @has_colon and not lead.is_empty() { lead.add(":") }
  words = if @is_aside_first { "{@aside.written} {lead}" } else { "{lead} {@aside.written}" }
  "{words} {@group.written}"
}

// After another group, "missed and back off 315x5" may be about either one.
fn Part.is_two_clauses(self) -> Bool {
  @is_aside_first
    and @aside is :missed | :helped
    and @phrases.find(:conjunction) is some(at)
    and at + 1 < @phrases.size
}

type Reading = refused(List<(Int, Problem)>) | accepted(List<List<PerformedExercise>>, List<Int>)

// Gives the app's sets, and the lines that are reported as comments. The line is the third, and the
// one after it continues whichever exercise it leaves off with.
fn reading_of(line: Str) -> Reading {
  notebook = read_notebook("3/4/19\nsquat 225x5\n{line}\n315x3", Dialect {}) catch e {
    return :refused(e.lines.map(bad => (bad.line_number, bad.problem)))
  }

  comments = notebook.findings.filter(found => found.topic == :detail(:comment))
  :accepted(replay(notebook.sessions, :kg), comments.map(found => found.line_number))
}

fn expect_no_difference(name: Name, parts: [Part]) {
  plain = reading_of("{name.written} {parts.map(part => part.plain()).join(", ")}")
  led_in = reading_of("{name.written} {parts.map(part => part.led_in()).join(", ")}")
  has_label = parts.any(part => part.phrases.any(phrase => phrase.is_label))
  match plain {
    _ if parts[1..].any(part => part.is_two_clauses()) => expect led_in is :refused([(3, _)])
    :accepted(days, _) if has_label => expect led_in == :accepted(days, [3])
    else => expect led_in == plain
  }
}

test "lead-ins change nothing but the comments" (name: Name, parts: Parts) {
  expect_no_difference(name, parts)
}

test "each lead-in changes nothing, beside each name and remark" {
  for phrase in Phrase.all {
    for aside in Aside.all {
      part = Part {
        aside,
        is_aside_first: true,
        phrases: [phrase],
        has_colon: false,
        group: :light,
      }

      top = Part { ..part, aside: :nothing, group: :heavy }
      for name in Name.all { expect_no_difference(name, [part, top]) }
      expect_no_difference(:squat, [top, part])
    }
  }
}

test "a lift that was missed or helped is no record, whichever lead-in is beside it" {
  word = each("missed", "failed", "spotter helped", "assisted", "slingshot")
  start = each("", "bench ", "bench 245x1, ")
  for phrase in Phrase.all {
    lead = phrase.written
    for words in ["{word} {lead} 405x1", "{lead} {word} 405x1", "{lead} 405x1 {word}"] {
      [bench] = days_of("3/4/19\nbench 225x3\n{start}{words}")[0] else panic("it's all bench")
      lift = bench.sets[bench.sets.size - 1]
      expect lift.written.amount == 405 and not lift.is_record and not lift.counts_for_records
    }
  }
}

const gear_words: List<Text> = [
  "belt", "belted", "beltless", "raw", "wraps", "knee wraps", "wrist wraps", "sleeves",
  "knee sleeves", "straps", "chalk",
]

const comment_words: List<Text> = [
  "felt", "easy", "hard", "heavy", "light", "good", "great", "solid", "smooth", "ugly", "fast",
  "slow", "grinder", "pr", "got it", "no spot", "no help", "unassisted", "no belt",
]

// The sets have to be those of the name alone, and the line has to be reported.
fn expect_remark(name: Str, remark: Str, details: [Detail]) {
  notebook = read_notebook("3/4/19\n{name} {remark} 365x3", Dialect {})
  expect replay(notebook.sessions, :kg) == days_of("3/4/19\n{name} 365x3")
  expect notebook.findings.size == details.size
  expect details.all(detail => notebook.findings.any(found => found.topic == :detail(detail)))
}

test "each word for gear or a comment is a remark after a name" {
  name = each("squat", "bench:", "belt squat", "good morning", "deadlift (sumo)", "squat paused")
  (open, close) = each(("", ""), ("(", ")"))
  for word in gear_words { expect_remark(name, "{open}{word}{close}", [:gear]) }
  for word in comment_words { expect_remark(name, "{open}{word}{close}", [:comment]) }
}

type Term = gear(u8) | comment(u8) | lead_in(Phrase)

test "any mix of gear, comments and lead-ins is a remark after a name" (terms: List<(Term, Bool)>) {
  var remark = "", details = List<Detail>()
  for (term, is_bracketed) in terms {
    (written, detail): (Text, Detail?) = match term {
      :gear(n) => (gear_words[Int(n) % gear_words.size], :gear)
      :comment(n) => (comment_words[Int(n) % comment_words.size], :comment)
      :lead_in(phrase) => (phrase.written, if phrase.is_label { :comment } else { none })
    }

    remark.add(if is_bracketed { " ({written})" } else { " {written}" })
    if detail is some(reported) { details.push_unique(reported) }
  }

  expect_remark("squat", remark, details)
}

fn role_in(text: Str) -> Role? { read_line(text).sets[0].written_role }

test "a role is kept beside a lead-in" {
  expect role_in("sq {each("work sets", "work: up to", "(work) up to")} 225x5") == :working
  expect role_in("sq {each("warmup sets", "warm up to", "warm-up to")} 225x5") == :warmup
  expect role_in("sq {each("work up to", "work up to:", "w/ belt work up to")} 225x5") is none
  expect shown("sq warm up to 225x5") == "squat: 225x5"
}

test "a word that says which set was missed isn't a link" {
  expect shown("sq 275x1, {each("missed last set", "missed the last set at")} 315 2x5")
    == "squat: 275x1, 315x5, 315x0 missed"
  expect shown("sq 275x1, help on the last 2 sets 315 3x5")
    == "squat: 275x1, 315x5, 315x5 assisted, 315x5 assisted"
  expect shown("sq 275x1, missed last one on the set 315x5") == "squat: 275x1, 315x4 missed"
  expect shown("sq 275x1, missed last drop set 315 2x5") fails :unclear_outcome
}

test "a lead-in doesn't make a doubtful line clear" {
  expect shown(
    each("sq 405x1 missed at 385x1", "sq 365x3 back off 275x8")
  ) fails :words_between_sets
  expect shown(
    "bp 315x1, slingshot 365x1, {each("top set", "and")} 405x1"
  ) fails :words_between_sets
  expect shown("sq 315x5, two sets at 275x8") fails :stray_number
  expect shown("tried top set 405x1") fails :maybe_not_lifted
}

test "a dash or brackets may set a lead-in off" {
  expect shown("sq 365x3, {each("back off -", "(back off)", "(back off) - at")} 275x8")
    == "squat: 365x3, 275x8 comment"
  expect shown("sq 365x3, back off (belt) 275x8") == "squat: 365x3, 275x8 gear comment"
  expect shown("sq 365x3, top set - missed 405x1") == "squat: 365x3, 405x0 missed comment"
  expect shown(
    "sq 365x3, top set ({each("missed", "spotter helped", "chains", "warmup")}) 405x1"
  ) fails :words_between_sets
}

test "words after their sets are no lead-in" {
  expect shown("sq 365x3 (top set), 275x8") == "squat: 365x3 unknown, 275x8"
  expect shown("sq 315 2x5 (missed the last set) 275x8") == "squat: 315x5, 315x0 missed, 275x8"
  expect shown(each("sq 365x3 top set", "sq 365x3, hit")) == "squat: 365x3 unknown"
}

test "a heading may end with lead-ins, or have nothing else" {
  text = "3/4/19\nsquat worked up to:\n365x3\nback off:\n275x8\nbench top set:\n255x3"
  expect outline(text) == "2019-03-04 squat 2, bench press 1"
  expect read_notebook(text, Dialect {}).findings.map(found => (found.line_number, found.topic))
    == [(4, :detail(:comment)), (6, :detail(:comment))]
}

test "a heading of lead-ins needs an exercise, a colon, sets and no remark" {
  expect problems_in("3/4/19\ntop set:") == [(2, :no_exercise)]
  lines =
    each("amrap\n315x5", "top set:\nbench 225x5", "top set missed:\n425x1", "work sets:\n315x5")
  expect problems_in("3/4/19\nsq 405x1\n{lines}").map(found => found.0) == [3]
}

test "a label continues the exercise above, and is reported" with scenarios {
  notebook = """
    3/4/19
    squat 135x5, 225x5
    top set 365x3
    back off 275x8
    bench 135x5
    top set: 255x3
    back-off sets 205 2x8
    """
  printed = """
    Converted 8 sets in 1 session, with weights in kg.

    Templates
      1. squat 3/8, bench press 3/8/8 (once, on 2019-03-04)

    Exercises
      bench press: 4 sets
      squat: 4 sets

    Not recorded: Comments
      line 3 (2019-03-04): top set 365x3
      line 4 (2019-03-04): back off 275x8
      line 6 (2019-03-04): top set: 255x3
      line 7 (2019-03-04): back-off sets 205 2x8

    """
  expect_conversion(notebook, printed, [
    "squat: 135x5 warmup, 225x5 warmup, 365x3 record, 275x8 record",
    "bench press: 135x5 warmup, 255x3 record, 205x8 record, 205x8",
  ])
}

test "a link is no part of a name, marks no role and isn't reported" with scenarios {
  notebook = """
    3/4/19
    squat 135x5
    worked up to 405x1
    3/11/19
    squat work up to 225x3, 385x1
    """
  printed = """
    Converted 4 sets in 2 sessions, with weights in kg.

    Templates
      1. squat 1x1 (2 sessions, 2019-03-04 to 2019-03-11)

    Exercises
      squat: 4 sets

    """
  expect_conversion(notebook, printed, [
    "squat: 135x5 warmup, 405x1 record",
    "squat: 225x3 warmup, 385x1",
  ])
}

test "a miss or help beside a link is no record" with scenarios {
  notebook = """
    3/4/19
    squat 365x3
    failed at 405x1
    bench 225x3
    spotter helped on the 245x1
    """
  printed = """
    Converted 4 sets in 1 session, with weights in kg.

    Templates
      1. squat 3/1, bench press 3/1 (once, on 2019-03-04)

    Exercises
      bench press: 2 sets
      squat: 2 sets

    """
  expect_conversion(notebook, printed, [
    "squat: 365x3 record, 405x0 missed",
    "bench press: 225x3 record, 245x1 assisted",
  ])
}

test "lead-ins may follow a role or a comma" with scenarios {
  notebook = """
    3/4/19
    squat:
    warmup sets 345x1
    work sets 225 2x5, up to 365x3, drop set 275x8
    """
  printed = """
    Converted 5 sets in 1 session, with weights in kg.

    Templates
      1. squat 5/5/3/8 (once, on 2019-03-04)

    Exercises
      squat: 5 sets

    Not recorded: Comments
      line 4 (2019-03-04): work sets 225 2x5, up to 365x3, drop set 275x8

    """
  expect_conversion(notebook, printed, [
    "squat: 345x1 warmup, 225x5 record, 225x5, 365x3 record, 275x8 record",
  ])
}

test "a lead-in can't continue another session's exercise" with scenarios {
  with_notebook("3/4/19\nsquat 315x5\n3/6/19\ntop set 365x3\n", () => {
    refused = run_command("log --out app.json")
    expect refused.exit_code == 1 and refused.stdout == ""
    expect refused.stderr.starts_with("line 4: top set 365x3\n  which exercise is this about?")
  })
}
