// What a notebook says, a line at a time. Only claims use this.
part of notebooks

spec data DatedSet { date: Date, exercise: Text, set: LoggedSet }

spec fn times_in(sessions: [Session], dated: DatedSet) -> Int {
  sessions.sum(session => if session.date == dated.date {
    times_in_entries(session.entries, dated)
  } else {
    0
  })
}

spec fn times_in_entries(entries: [Entry], dated: DatedSet) -> Int {
  entries.sum(entry => if entry.exercise == dated.exercise {
    entry.sets.count_of(dated.set)
  } else {
    0
  })
}

spec fn times_written(lines: [Line], dialect: Dialect, dated: DatedSet) -> Int {
  line = lines.last() else return 0
  above = lines[..lines.size - 1]
  reader = reader_after(above, dialect) else return 0
  times_written(above, dialect, dated) + reader.times_on(line, dated)
}

spec fn Reader.times_on(self, line: Line, dated: DatedSet) -> Int {
  if @reading_of(line) is some(reading) { times_among(reading, @date_of(line), dated) } else { 0 }
}

// Sets with no date count under every date, so no sessions can account for them.
spec fn times_among(reading: SetLine, date: Date?, dated: DatedSet) -> Int {
  is_match = (date is none or date == dated.date) and reading.subject.exercise == dated.exercise
  if is_match { reading.sets.count_of(dated.set) } else { 0 }
}

// Each line has a finding for every topic that it raises.
spec fn is_all_reported(lines: [Line], dialect: Dialect, findings: [Finding]) -> Bool {
  every at, line in lines {
    reader_after(lines[..at], dialect) is some(reader) and reader.is_reported(line, findings)
  }
}

spec fn Reader.is_reported(self, line: Line, findings: [Finding]) -> Bool {
  every topic: Topic {
    if @raises(line, topic) { findings.has(line.finding(topic, @date_of(line))) }
  }
}

spec fn Reader.raises(self, line: Line, topic: Topic) -> Bool {
  match @reading_of(line) {
    some(reading) => has_topic(reading, topic)
    none => topic is :note and @is_note_or_title(line)
  }
}

spec fn has_topic(reading: SetLine, topic: Topic) -> Bool {
  if reading.sets.is_empty() {
    return reading.head_has_comment and topic is :detail(:comment)
  }

  any set in reading.sets { is_topic_of(set, topic) }
}

spec fn is_topic_of(set: LoggedSet, topic: Topic) -> Bool {
  match topic {
    :marked_record => is_marked_record(set)
    :detail(:comment) =>
      set.details.has(:comment) or (set.is_marked_pr and not is_marked_record(set))
    :detail(detail) => set.details.has(detail)
    :guess(guess) => set.guess == guess
    :note => false
  }
}

fn Line.finding(self, topic: Topic, date: Date?) -> Finding {
  Finding { topic, line_number: @number, date, text: @text }
}

fn Reader.is_note_or_title(self, line: Line) -> Bool {
  @title_of(line) is some([_, ..]) or tokenize(line.text) is ["#" | "note" | "notes", ..]
}

fn Reader.title_of(self, line: Line) -> List<Text>? {
  tokens = tokenize(line.text)
  if is_aside(tokens) or not begins_with_date(tokens) { return none }
  (_, title) = read_date(tokens, @latest_date()) catch _ { return none }
  title
}

// This holds the date, the unit, the aliases and the exercise that the next line is read with.
spec fn reader_after(lines: [Line], dialect: Dialect) -> Reader? {
  line = lines.last() else return Reader { dialect }
  (try reader_after(lines[..lines.size - 1], dialect)).after(line)
}

fn Reader.after(self, line: Line) -> Reader? {
  var next = copy self
  next.read_line(line) catch _ { return none }
  next
}

// A line's date is the one that it begins with, or else that of the line above.
fn Reader.date_of(self, line: Line) -> Date? {
  tokens = tokenize(line.text)
  if is_aside(tokens) or not begins_with_date(tokens) { return @latest_date() }
  (date, _) = read_date(tokens, @latest_date()) catch _ { return none }
  date
}

// Returns none for an aside, and for a date that no sets follow on its line.
fn Reader.reading_of(self, line: Line) -> SetLine? {
  tokens = tokenize(line.text)
  if is_aside(tokens) { return none }
  if not begins_with_date(tokens) { return set_line(@expanded(tokens), @subject, @dialect) }

  (_, after_date) = read_date(tokens, @latest_date()) catch _ { return none }
  rest = @expanded(after_date)
  if first_group_start(rest, @dialect) < rest.size { set_line(rest, none, @dialect) } else { none }
}

fn set_line(tokens: [Text], above: Subject?, dialect: Dialect) -> SetLine? {
  reading = read_set_line(tokens, above, dialect) catch _ { return none }
  reading
}

// A note, a setting, a line about routines, a rule or a blank line.
fn is_aside(tokens: [Text]) -> Bool {
  tokens is ["#" | "note" | "notes" | "units" | "alias" | "routine", ..]
    or tokens is ["end", "routines"]
    or tokens.all(token => token is ";" | "--" | "=" | "_")
}
