// Reads a whole notebook into dated sessions, and what has to be reported about them.
part transcript

import time { Date }
import unicode
import ./dates { begins_with_date, read_date }
import ./details { Detail, leading_detail }
import ./dialect { Dialect }
import ./exercises { exercise_name, is_familiar }
import ./groups { begins_with_weight }
import ./heads { first_group_start }
import ./lead_ins { is_only_lead_ins }
import ./lines { SetLine, Subject, read_set_line }
import ./named_routines { NamedRoutine, read_routine }
import ./outcomes { mentions_outcome }
import ./plans { is_plan }
import ./problems { Problem }
import ./records { is_marked_record }
import ./sets { Guess, LoggedSet }
import ./tokens { add_words, after_inner_commas, is_number, is_word, tokenize }
import ./weights { Unit, unit_named }

// An entry is one exercise's sets, with no other exercise between them.
pub data Entry { exercise: Text, sets: List<LoggedSet> }

pub data Session {
  date: Date,
  entries: List<Entry>,
  routines: List<Size>,  // These are the positions of the notebook's routines that apply, in order.
}

// A line that says something which the app's file won't.
pub data Finding { topic: Topic, line_number: Int, date: Date?, text: Text }
pub type Topic = marked_record | detail(Detail) | guess(Guess) | note

// The sessions are in order of date, and the routines in the order that they were first written.
pub data Notebook { sessions: List<Session>, routines: List<NamedRoutine>, findings: List<Finding> }

pub data BadLine { line_number: Int, text: Text, problem: Problem }
pub data Unreadable { lines: List<BadLine> }

type Reader {
  dialect: Dialect,
  aliases: Map<Text, List<Text>> = Map(),
  routines: List<NamedRoutine> = [],
  routine_positions: Map<Text, Size> = Map(),  // The keys are names, without their case.
  active_routines: List<Size> = [],
  subject: Subject? = none,
  empty_heading: BadLine? = none,  // This is withdrawn if sets follow the heading.
  sessions: List<Session> = [],
  findings: List<Finding> = [],
  bad_lines: List<BadLine> = [],
}

data Line { number: Int, text: Str }

// Fails with every line that can't be read, so that they can be mended in one sitting.
pub fn read_notebook(text: Str, dialect: Dialect) -> Notebook {
  // Every line was read, and the sessions have just the lines' sets, each under its line's date.
  claim if succeeds { reader_after(lines_of(text), dialect) is not none }
  claim if succeeds {
    every set: DatedSet {
      times_in(result.sessions, set) == times_written(lines_of(text), dialect, set)
    }
  }

  claim if succeeds {
    every at in 1..result.sessions.size { result.sessions[at - 1].date <= result.sessions[at].date }
  }

  claim if succeeds { is_all_reported(lines_of(text), dialect, result.findings) }

  lines = lines_of(text)
  var reader = Reader { dialect }
  for at, line in lines {
    invariant if reader.bad_lines.is_empty() {
      reader_after(lines[..at], dialect) is some(expected) and identical(reader, expected)
    }

    invariant if reader.bad_lines.is_empty() {
      every set: DatedSet {
        times_in(reader.sessions, set) == times_written(lines[..at], dialect, set)
      }
    }

    invariant if reader.bad_lines.is_empty() {
      is_all_reported(lines[..at], dialect, reader.findings)
    }

    reader.read_line(line) catch problem { reader.bad_lines.push(line.refused(problem)) }
  }

  reader.end_exercise()
  if not reader.bad_lines.is_empty() {
    fail Unreadable { lines: reader.bad_lines.sorted_by(line => line.line_number) }
  }

  reader.sessions.retain(session => not session.entries.is_empty())
  reader.sessions.sort_by(session => session.date)
  Notebook {
    sessions: take reader.sessions,
    routines: take reader.routines,
    findings: take reader.findings,
  }
}

// A carriage return alone ends a line too, and so does the separator that phones paste.
fn lines_of(text: Str) -> List<Line> {
  texts = text.trim_prefix("\u{feff}")
    .lines()
    .flat_map(line => line.split('\r').list())
    .flat_map(line => line.split_text("\u{2028}"))
  List.filled_by(texts.size, at => Line { number: at + 1, text: texts[at].trim() })
}

fn Line.refused(self, problem: Problem) -> BadLine {
  BadLine { line_number: @number, text: @text, problem }
}

fn Reader.read_line(edit self, line: Line) {
  claim @bad_lines.size >= old @bad_lines.size
  claim if succeeds { @latest_date() == (old self).date_of(line) }
  claim if succeeds {
    every set: DatedSet {
      times_in(@sessions, set) == times_in(old @sessions, set) + (old self).times_on(line, set)
    }
  }

  claim (old @findings).is_prefix_of(@findings)
  claim if succeeds { (old self).is_reported(line, @findings) }

  written = tokenize(line.text)
  match written {
    ["#" | "note" | "notes", ..] => @report(:note, line)
    ["units", name] => @set_unit(unit_named(name) else fail Problem.bad_setting)
    ["alias", word, "=", _, ..] if is_word(word) and word != "x" => {
      @refuse_comma_in_weight(line)
      @aliases[word] = @expanded(written[3..])
    }
    ["units" | "alias", ..] => fail Problem.bad_setting
    ["routine", ..] => @add_routine(written, line)
    ["end", "routines"] => @active_routines.clear()
    // The line is blank, or a rule.
    _ if written.all(token => token is ";" | "--" | "=" | "_") => {}
    _ if begins_with_date(written) => {
      prove not is_aside(written)
      @begin_session(written, line)
      prove (old self).date_of(line) == @latest_date()
      prove if (old self).reading_of(line) is none { (old self).is_reported(line, @findings) }
      prove if (old self).reading_of(line) is not none { (old self).is_reported(line, @findings) }
    }
    else => @add_sets(@expanded(written), line)
  }
}

// This also settles whether a unit on the line above carries on.
fn Reader.set_unit(edit self, unit: Unit) {
  @dialect.unit = unit
  if edit @subject is some(subject) { subject.has_other_unit = false }
}

// A routine that's written again is resumed, in its first place.
fn Reader.add_routine(edit self, tokens: [Text], line: Line) {
  equals = tokens.find("=") else fail Problem.bad_routine
  routine = read_routine(line.text, @expanded(tokens[equals + 1..]))
  at = @routine_positions.get_or_insert(unicode.name_key(routine.name), @routines.size)
  if at == @routines.size {
    @routines.push(routine)
  } else if @routines[at].exercises != routine.exercises {
    fail Problem.name_taken
  }

  place = @active_routines.partition_point(active => active < at)
  if @active_routines.get(place) != at { @active_routines.insert(place, at) }
}

fn Reader.expanded(self, tokens: [Text]) -> List<Text> {
  var spelled = List<Text>()
  for at, token in tokens {
    add_words(edit spelled, @aliases.get(token) else tokens[at..at + 1])
  }

  spelled
}

// The date may be followed by sets, or by a title.
fn Reader.begin_session(edit self, tokens: [Text], line: Line) {
  @end_exercise()
  (date, after_date) = read_date(tokens, @latest_date())
  @sessions.push(Session { date, entries: [], routines: @active_routines })

  rest = @expanded(after_date)
  if first_group_start(rest, @dialect) < rest.size { return @add_sets(rest, line) }
  if may_change_sets(rest, @dialect.unit) { fail Problem.title_changes_sets }
  if may_hold_sets(rest) { fail Problem.bad_name }
  if not after_date.is_empty() { @report(:note, line) }
}

// A title such as "slingshot day" doesn't say which sets it's about.
fn may_change_sets(title: [Text], unit: Unit) -> Bool {
  for at, word in title {
    if is_plan(word) { return true }
    if unit_named(word) is some(named) and named != unit { return true }
    if leading_detail(title[at..]) is some((detail, _)) and detail.rules_out_record { return true }
  }

  mentions_outcome(title)
}

// "squat 315 5 5 5" is no title, though it has no group that can be read.
fn may_hold_sets(title: [Text]) -> Bool {
  words = title.filter(token => token is not ":" | "--")
  for at in 1..words.size {
    is_count = is_number(words[at]) or words[at] == "x"
    if is_count and is_familiar(exercise_name(words[..at].last_items(2))) { return true }
  }

  false
}

fn Reader.add_sets(edit self, tokens: [Text], line: Line) {
  claim @bad_lines.size >= old @bad_lines.size and @latest_date() == old @latest_date()
  claim if succeeds {
    set_line(tokens, old @subject, old @dialect) is some(reading) and every set: DatedSet {
      times_in(@sessions, set)
        == times_in(old @sessions, set) + times_among(reading, @latest_date(), set)
    }
  }

  claim (old @findings).is_prefix_of(@findings)
  claim if succeeds and set_line(tokens, old @subject, old @dialect) is some(reading) {
    every topic: Topic {
      if has_topic(reading, topic) { @findings.has(line.finding(topic, @latest_date())) }
    }
  }

  found = read_set_line(tokens, @subject, @dialect)
  @refuse_comma_in_weight(line)
  if found.names_exercise { @end_exercise() }
  @subject = found.subject
  exercise = found.subject.exercise

  if found.sets.is_empty() {
    has_colon = tokens.last() == ":"
    is_heading = if found.names_exercise {
      has_colon or is_familiar(exercise)
    } else {
      has_colon and is_only_lead_ins(tokens)
    }

    if not is_heading { fail Problem.bad_name }
    if found.head_has_comment { @report(:detail(:comment), line) }
    @empty_heading = line.refused(:bad_name)
    return
  }

  @empty_heading = none
  for topic in topics(found.sets) { @report(topic, line) }

  edit session = @sessions.last() else fail Problem.no_date
  if edit session.entries.last() is some(entry) and entry.exercise == exercise {
    entry.sets.extend(found.sets)
  } else {
    session.entries.push(Entry { exercise, sets: found.sets })
  }
}

// The 22 of "60kg x5, 22,5kg x5" reads as more reps with 60, but is more likely part of a weight.
fn Reader.refuse_comma_in_weight(self, line: Line) {
  for rest in after_inner_commas(line.text) {
    if begins_with_weight(@expanded(tokenize(rest)), @dialect) { fail Problem.comma_in_weight }
  }
}

fn topics(sets: [LoggedSet]) -> List<Topic> {
  claim every topic: Topic {
    result.has(topic) == any set in sets { is_topic_of(set, topic) }
  }

  var found = List<Topic>()
  for set in sets { add_topics(edit found, set) }

  found
}

fn add_topics(edit found: List<Topic>, set: LoggedSet) {
  claim every topic: Topic {
    found.has(topic) == ((old found).has(topic) or is_topic_of(set, topic))
  }

  for at, detail in set.details {
    invariant every topic: Topic {
      found.has(topic)
        == ((old found).has(topic) or (topic is :detail(done) and set.details[..at].has(done)))
    }

    found.push_unique(:detail(detail))
  }

  if set.guess is some(guess) { found.push_unique(:guess(guess)) }
  if set.is_marked_pr {
    found.push_unique(if is_marked_record(set) { :marked_record } else { :detail(:comment) })
  }
}

fn Reader.end_exercise(edit self) {
  @subject = none
  if @empty_heading.take() is some(heading) { @bad_lines.push(heading) }
}

fn Reader.report(edit self, topic: Topic, line: Line) {
  @findings.push(Finding { topic, line_number: line.number, date: @latest_date(), text: line.text })
}

fn Reader.latest_date(self) -> Date? { @sessions.last()?.date }
