// How far help and gear reach: which sets they cover, what ends them, and when a line is refused
// because they may carry on.
import server/scenarios
import ./commands { expect_conversion, expect_refusal }
import ./helpers { other_remarks, problems_in, read_line, sets_in, shown }
import ./history { PerformedSet }
import ./lines { Subject }

test "gear or help beside the name covers every set" {
  expect shown(each("bench w/ 2 chains 185x3, 205x3", "chain bench 185x3, 205x3"))
    == "bench press: 185x3 chains, 205x3 chains"
  expect shown("assisted pull-ups bw x8, bw x6") == "pull up: 0x8 assisted, 0x6 assisted"
}

test "a line with no name continues the one above, with its gear" {
  heading = read_line("reverse band bench:")
  expect shown("belt 405x1", heading.subject) == "bench press: 405x1 assisted gear reverse_bands"
  continued = read_line("chains 405x1", heading.subject).subject
  expect Subject { ..continued, has_sets: false, doubts: Doubts {} } == heading.subject
  expect shown("405x1") fails :no_exercise
}

test "help that may carry on to the next group is refused" {
  expect shown(
    "bp 315x1, {each("slingshot", "assisted", "missed")} 365x1, 405x1"
  ) fails :words_between_sets
  expect shown("bp 315x1, 365x1 assisted, 275x5") == "bench press: 315x1, 365x1 assisted, 275x5"
}

test "another remark doesn't stop help from carrying on" {
  expect shown("bp 315x1, slingshot 365x1, paused 385x1") fails :words_between_sets
}

test "help doesn't carry on to a group that says it had none" {
  (help, words) = each(
    ("slingshot", "raw"),
    ("slingshot", "no slingshot"),
    ("slingshot", "w/o sling shot"),
    ("assisted", "unassisted"),
    ("spotted", "no spot"),
  )
  expect read_line("bp 315x1, {help} 365x1, {words} 335x1").sets[2].outcome == :completed
}

test "going without other gear doesn't end a slingshot's reach" {
  words = each("no chains", "unassisted", "no spot", "no raw", "chains 325x1, no chains")
  expect shown("bench 225x3, slingshot 315x3, {words} 335x1") fails :words_between_sets
}

test "a miss doesn't carry on to a group that says it had no help or gear" {
  words = each("raw", "unassisted", "no spot", "no chains")
  expect read_line("bp 315x1, missed 365x1, {words} 335x1").sets[2].outcome == :completed
}

test "a lead-in that ends a miss, or one help of two, is refused too" {
  bench = read_line("bench:").subject
  line = each(
    "missed 315x1, top set (raw) 335x1",
    "slingshot 315x1, spotted 325x1, top set (no spot) chains 335x1",
  )
  expect shown(line, bench) fails :words_between_sets
}

test "help or gear in front of a group may carry on to a line with no name" {
  above = each("bench 225x3, slingshot 315x3", "bench:\nslingshot 315x3", "dl 405x1 then suit")
  lines = "3/4/19\n{above}\n"
  expect problems_in("{lines}{each("", "top set ", "no chains ")}335x1").map(found => found.1)
    == [:may_carry_on]
  expect problems_in("{lines}{each("raw ", "bench ", "bench:\n", "3/5 bench ")}335x1") == []
}

test "a miss, or gear after its sets or beside the name, leaves the next line clear" {
  above = each(
    "bench 225x3, missed 315x3",
    "bench 225x3\nmissed 315x3",
    "bench 225x3, 315x3 slingshot",
    "slingshot bench 315x3",
  )
  expect problems_in("3/4/19\n{above}\n275x1") == []
}

test "a miss in between doesn't end a slingshot's reach" {
  text = "3/4/19\nbench 225x3\nslingshot 315x3\nmissed 365x1\n335x1"
  expect problems_in(text) == [(5, :may_carry_on)]
}

test "below a line of sets, gear that begins a line may or may not cover all of it" {
  expect problems_in("3/4/19\nbench 225x3\nslingshot 315x3, 335x1") == [(3, :words_between_sets)]
  expect problems_in("3/4/19\nbench:\nslingshot 315x3, 335x1") == []
}

// What he may have lifted with, and how he'd say that a later set was without it.
table Aid   | written: Str     | ended_by: Str {
  spotter   | "spotter helped" | "no spot,no help,unassisted"
  slingshot | "slingshot"      | "no slingshot,w/o sling shot"
  reverse   | "reverse bands"  | "no reverse band"
  bands     | "banded"         | "no bands,without minis"
  chains    | "w/ 2 chains"    | "no chains,w/o chain"
  boards    | "boards"         | "no board"
  pins      | "on pins"        | "no pins"
  suit      | "suit"           | "no suit"
  briefs    | "briefs"         | "without briefs"
}

// The words in front of one group, and what they say of each aid.
data Lead { written: Text, adds: List<Aid> = [], ends: List<Aid> = [] }

fn Aid.helps(self) -> Bool { self is :spotter | :slingshot | :reverse }

fn Aid.endings(self) -> List<Lead> {
  @ended_by.split(',').map(written => Lead { written, ends: [self] })
}

fn all_leads() -> List<Lead> {
  var leads = other_remarks.map(written => Lead { written })
  leads.push(Lead { written: "raw", ends: copy Aid.all })
  for aid in Aid.all {
    leads.push(Lead { written: aid.written, adds: [aid] })
    for written in aid.ended_by.split(',') { leads.push(Lead { written, ends: [aid] }) }
  }

  leads
}

// A group may count just if he has said that he stopped using all that he used before.
fn which_may_count(leads: [Lead]) -> List<Bool> {
  var in_use = List<Aid>(), may_count = List<Bool>()
  for lead in leads {
    in_use.retain(aid => not lead.ends.has(aid))
    in_use.extend(lead.adds)
    may_count.push(in_use.is_empty())
  }

  may_count
}

// Writes a single after each joint and lead. The notebook has to be accepted just if it's clear of
// each single whether it counts.
fn expect_clear_or_refused(start: Str, joints: [Text], leads: [Lead]) {
  may_count = which_may_count(leads)
  var text: Text = start, is_clear = true
  for at, lead in leads {
    text.add("{joints[at]}{lead.written} 315x1")
    if not may_count[at] and lead.adds.is_empty() { is_clear = false }
  }

  found = sets_in(text)?.last_items(leads.size).map(set => set.counts_for_records)
  expect found == if is_clear { may_count } else { none }
}

test "a lift counts for records just if he has ended the help and gear before it" {
  aid = each(Aid.all)
  leads = all_leads()
  for second in leads {
    for third in leads {
      chosen = [Lead { written: aid.written, adds: [aid] }, second, third]
      expect_clear_or_refused("bench 225x3", [", ", ", ", ", "], chosen)
    }
  }
}

const line_breaks: List<Text> = ["\n", ",\n\n", "\nnote: sore\n", "\nback off:\n", "\nunits lb\n"]

test "help and gear reach as far, wherever he breaks the line" {
  aid = each(Aid.all)
  leads = all_leads()
  for at, second in leads {
    cut = line_breaks[at % line_breaks.size]
    for third in [Lead { written: "" }, Lead { written: "raw", ends: copy Aid.all }, second] {
      chosen = [Lead { written: aid.written, adds: [aid] }, second, third]
      for first_joint in [", ", cut] {
        for last_joint in [", ", cut] {
          expect_clear_or_refused("bench 225x3", [first_joint, cut, last_joint], chosen)
          expect_clear_or_refused("bench 225x3", [first_joint, ", ", last_joint], chosen)
        }
      }

      expect_clear_or_refused("bench:", [cut, cut, cut], chosen)
    }
  }
}

// Writes a line with no name that begins with two aids, with a PR on each single. One is a record
// just if he had no help with it, and counts just if he had no aid at all.
fn expect_aids_end(above: Str, first: Aid, second: Aid, later: [Lead]) {
  var text = "{above}\n{first.written} {second.written} 315x1 PR"
  var from_start: List<Aid> = [first, second], from_later = List<Aid>(), is_clear = true
  var expected: List<(Bool, Bool)> = [(not first.helps() and not second.helps(), false)]
  for lead in later {
    text.add(", {lead.written} 315x1 PR")
    from_start.retain(aid => not lead.ends.has(aid))
    from_later.retain(aid => not lead.ends.has(aid))
    from_later.extend(lead.adds)
    in_use = from_start + from_later
    expected.push((not in_use.any(aid => aid.helps()), in_use.is_empty()))

    // Below a heading, it's clear that what begins the line covers the rest.
    in_doubt = if above.ends_with(":") { from_later } else { in_use }
    if lead.adds.is_empty() and not in_doubt.is_empty() { is_clear = false }
  }

  found =
    sets_in(text)?.last_items(expected.size).map(set => (set.is_record, set.counts_for_records))
  expect found == if is_clear { expected } else { none }
}

test "what begins a line with no name covers it just until it's ended" {
  (above, first) = (each("bench:", "bench 225x5"), each(Aid.all))
  for second in Aid.all {
    for lead in all_leads().filter(lead => lead.adds.is_empty()) {
      for last in [Lead { written: "" }] + second.endings() {
        expect_aids_end(above, first, second, [lead, last])
      }
    }
  }
}

test "ending one help makes no record of a lift that may have had another" {
  above = each("bench:", "bench 225x5")
  (first, other) = (each(Aid.all.filter(aid => aid.helps())), each(Aid.slingshot, Aid.spotter))
  if first == other { return }
  for ending in first.endings() {
    expect_aids_end(above, first, first, [
      Lead { written: other.written, adds: [other] },
      Lead { written: "{ending.written} w/ chains", adds: [:chains], ends: [first] },
      Lead { written: "no chains {other.endings()[0].written}", ends: [:chains, other] },
    ])

    lines =
      "{above}\n{other.written} 305x1\n{first.written} 315x1, {ending.written} chains 335x1 PR"
    expect sets_in(lines)?.last()?.is_record == false
  }
}

test "nothing ends what stands beside the name" {
  aid = each(Aid.all)
  for ending in aid.endings() + [Lead { written: "raw" }] {
    for joint in [" ", ":\n", ":\n{aid.written} ", " 225x5\n{aid.written} "] {
      sets = sets_in("bench w/ {aid.written}{joint}315x1, {ending.written} 335x1 PR")
      expect sets?.last()?.counts_for_records == false
      expect sets?.last()?.is_record == not aid.helps()
    }
  }
}

test "only what a line's first words leave unended may carry on below it" {
  above = each("bench:", "bench 225x5")
  expect sets_in("{above}\nslingshot 315x3, raw 335x1\n345x1")?.last()?.is_record == true
  expect sets_in("{above}\nslingshot chains 315x3, no chains 335x1\n345x1") is none
}

test "a lead-in doesn't decide whether help has ended" {
  above = each("bench:", "bench 225x5")
  for gap in [", L raw", ", L - raw", ", L (raw)", " - L (raw)", ", L (raw) belt"] {
    line = "{above}\nslingshot 315x3{gap} 335x1"
    (led_in, plain) = (sets_in(line.replace("L", "top set")), sets_in(line.replace("L", "")))
    expect led_in is none or plain is none or led_in == plain
    expect led_in is none or led_in?.last()?.is_record == true
    if above == "bench 225x5" or gap.ends_with("raw") { expect led_in is not none }
  }
}

test "a 'raw' that doesn't lead straight into a lift ends nothing" {
  rest = each(", 335x1 raw", ", (raw) 335x1", ", raw - 335x1", ", top set raw - 335x1")
  expect sets_in("bench 225x5\nslingshot 315x3{rest}") is none
  expect sets_in("bench:\nslingshot 315x3{rest}")?.last()?.outcome == :assisted
}

test "no lift counts for records if the line above ends by leading into it with help or gear" {
  aid = each(Aid.all)
  for end in [" then W", ", then W,", ", then (W)", ", W:", ", then W, easy"] {
    for cut in line_breaks {
      sets = sets_in("bench 225x3{end.replace("W", aid.written)}{cut}315x1")
      expect sets is none | some([_, PerformedSet { counts_for_records: false, .. }])
    }
  }
}

test "a slingshot that may carry on to the next line is refused" with scenarios {
  expect_refusal("bench 225x3\nslingshot 315x3\n335x1", 4, "raw")
}

test "help, a miss or a unit that can't carry on is accepted" with scenarios {
  notebook = """
    3/4/19
    bench 275x3
    slingshot 295x3
    raw 285x1
    squat 385x1, missed 405x1
    deadlift 455x1
    missed 495x1
    405x3
    row 100kg x5
    100kg x5/5/4
    curl 20lb x50
    """
  printed = """
    Converted 13 sets in 1 session, with weights in kg.

    Templates
      1. bench press 3/3/1, squat 2x1, deadlift 1/1/3, row 5/5/5/4, curl 1x50 (once, on 2019-03-04)

    Exercises
      bench press: 3 sets
      curl: 1 set
      deadlift: 3 sets
      row: 4 sets
      squat: 2 sets

    Not recorded: Slingshot (these sets don't count for records)
      line 3 (2019-03-04): slingshot 295x3

    Not recorded: Belts, wraps, sleeves and straps
      line 4 (2019-03-04): raw 285x1

    """
  expect_conversion(notebook, printed, [
    "bench press: 275x3 record, 295x3 assisted, 285x1 record",
    "squat: 385x1 record, 405x0 missed",
    "deadlift: 455x1 record, 495x0 missed, 405x3 record",
    "row: 220.46x5 record, 220.46x5, 220.46x5, 220.46x4",
    "curl: 20x50 record",
  ])
}

test "a lift that ends the help or gear at the start of its line is a record" with scenarios {
  notebook = """
    3/4/19
    bench 225x5
    slingshot 315x3, raw 335x1
    3/11/19
    bench 225x5
    spotted 315x1, no spot 340x1 PR
    3/18/19
    bench 225x5
    chains 315x1, no chains 345x1
    """
  printed = """
    Converted 9 sets in 3 sessions, with weights in kg.

    Templates
      1. bench press 3/1 (once, on 2019-03-04)
      2. bench press 2x1 (2 sessions, 2019-03-11 to 2019-03-18)

    Exercises
      bench press: 9 sets

    Records marked PR
      line 6 (2019-03-11): spotted 315x1, no spot 340x1 PR

    Not recorded: Chains (these sets don't count for records)
      line 9 (2019-03-18): chains 315x1, no chains 345x1

    Not recorded: Slingshot (these sets don't count for records)
      line 3 (2019-03-04): slingshot 315x3, raw 335x1

    Not recorded: Belts, wraps, sleeves and straps
      line 3 (2019-03-04): slingshot 315x3, raw 335x1

    Not recorded: Comments
      line 6 (2019-03-11): spotted 315x1, no spot 340x1 PR
      line 9 (2019-03-18): chains 315x1, no chains 345x1

    """
  expect_conversion(notebook, printed, [
    "bench press: 225x5 warmup, 315x3 assisted, 335x1 record",
    "bench press: 225x5 warmup, 315x1 assisted, 340x1 record",
    "bench press: 225x5 warmup, 315x1, 345x1 record",
  ])
}

test "gear reaches until it's ended, past 'raw' beside a name, and over its line with 'all'"
    with scenarios {
  notebook = """
    3/4/19
    bench:
    slingshot chains 315x1, no chains 335x1 PR
    3/6/19
    bench w/ bands:
    raw 275x1
    3/8/19
    bench 185 2x3 all w/ chains, 195x1 PR
    200x1
    """
  printed = """
    Converted 7 sets in 3 sessions, with weights in kg.

    Templates
      1. bench press 2x1 (once, on 2019-03-04)
      2. bench press 1x1 (once, on 2019-03-06)
      3. bench press 3/3/1/1 (once, on 2019-03-08)

    Exercises
      bench press: 7 sets

    Records marked PR
      line 8 (2019-03-08): bench 185 2x3 all w/ chains, 195x1 PR

    Not recorded: Bands (these sets don't count for records)
      line 6 (2019-03-06): raw 275x1

    Not recorded: Chains (these sets don't count for records)
      line 3 (2019-03-04): slingshot chains 315x1, no chains 335x1 PR
      line 8 (2019-03-08): bench 185 2x3 all w/ chains, 195x1 PR

    Not recorded: Slingshot (these sets don't count for records)
      line 3 (2019-03-04): slingshot chains 315x1, no chains 335x1 PR

    Not recorded: Belts, wraps, sleeves and straps
      line 6 (2019-03-06): raw 275x1

    Not recorded: Comments
      line 3 (2019-03-04): slingshot chains 315x1, no chains 335x1 PR

    """
  expect_conversion(notebook, printed, [
    "bench press: 315x1 assisted, 335x1 assisted",
    "bench press: 275x1",
    "bench press: 185x3, 185x3, 195x1 record, 200x1 record",
  ])
}
