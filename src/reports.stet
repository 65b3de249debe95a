// Tells the lifter what was found, what was assumed, and what the app can't record.
import printf
import ./details { Detail }
import ./exports { Export }
import ./notebooks { Finding, Topic }
import ./sets { Guess }

pub fn report(export: Export, findings: [Finding]) -> Text {
  claim every topic: Topic { result.contains(topic_section(topic, findings)) }

  set_count = export.sessions.sum(session => session.exercises.sum(done => done.sets.size))
  sets = set_count.with_noun("set", "sets")
  sessions = export.sessions.size.with_noun("session", "sessions")
  var out = "Converted {sets} in {sessions}, with weights in {export.unit.name}.\n"

  out.add(section("Templates", template_lines(export)))
  out.add(section("Routines that no session joined", export.unused_routines))
  out.add(section("Exercises", exercise_lines(export)))
  topics = all_topics()
  for at, topic in topics {
    invariant every done in topics[..at] { out.contains(topic_section(done, findings)) }

    add_text(edit out, topic_section(topic, findings))
  }

  out
}

fn topic_section(topic: Topic, findings: [Finding]) -> Text {
  claim every finding in findings {
    if finding.topic == topic {
      result.starts_with("\n{heading(topic)}\n")
        and result.contains(indented(finding_line(finding)))
    }
  }

  found = findings.filter(finding => finding.topic == topic)
  section(heading(topic), found.map(finding => finding_line(finding)))
}

fn section(title: Str, lines: [Text]) -> Text {
  claim every line in lines {
    result.starts_with("\n{title}\n") and result.contains(indented(line))
  }

  if lines.is_empty() { return "" }
  var out = "\n{title}\n"
  for line in lines { add_text(edit out, indented(line)) }
  out
}

fn indented(line: Str) -> Text {
  "  {printf.replace_control_chars(line.replace("\t", " "))}\n"
}

fn add_text(edit out: Text, more: Str) {
  claim out == old out + more and out.contains(more)
  claim every part: Text {
    if (old out).contains(part) { out.contains(part) }
  }

  out.add(more)
}

fn template_lines(export: Export) -> List<Text> {
  var dates = List.filled(export.templates.size, List<Text>())
  for session in export.sessions { dates[session.template - 1].push("{session.date}") }

  export.templates.map(template => {
    used = dates[template.id - 1]
    span = if used.size == 1 {
      "once, on {used[0]}"
    } else {
      "{used.size} sessions, {used[0]} to {used[used.size - 1]}"
    }

    "{template.id}. {template.name} ({span})"
  })
}

// In this sorted list, a misspelled name stands out beside the right one.
fn exercise_lines(export: Export) -> List<Text> {
  var counts = Map<Text, Int>()
  for session in export.sessions {
    for done in session.exercises { counts.get_or_insert(done.exercise, 0) += done.sets.size }
  }

  counts.map((name, count) => "{name}: {count.with_noun("set", "sets")}").sorted()
}

fn all_topics() -> List<Topic> {
  claim every topic: Topic { result.has(topic) }

  [Topic.marked_record]
    + Guess.all.map(guess => Topic.guess(guess))
    + Detail.all.map(detail => Topic.detail(detail))
    + [Topic.note]
}

fn heading(topic: Topic) -> Text {
  match topic {
    :marked_record => "Records marked PR"
    :guess(:last_rep_missed) => "Assumed: only the last rep was missed"
    :guess(:no_reps_completed) => "Assumed: no rep of a missed set was completed"
    :guess(:only_target) => "Assumed: a plus set got only its target"
    :detail(detail) if detail.rules_out_record =>
      "Not recorded: {detail.heading} (these sets don't count for records)"
    :detail(detail) => "Not recorded: {detail.heading}"
    :note => "Not recorded: Notes and titles"
  }
}

fn finding_line(finding: Finding) -> Text {
  date = if finding.date is some(day) { " ({day})" } else { "" }
  "line {finding.line_number}{date}: {finding.text}"
}
