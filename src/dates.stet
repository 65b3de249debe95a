// Reads the date that begins a session: 2019-03-04, Mon 3/4/19, March 4th, 2019, or just 3/4.
import time { Date }
import ./problems { Problem }
import ./tokens { is_number, is_punctuation }

// A date with no year that's further on than this is more likely out of order.
const max_days_to_infer_year = 180

const months: List<Text> = [
  "january", "february", "march", "april", "may", "june",
  "july", "august", "september", "october", "november", "december",
]

const weekdays: List<Text> = [
  "monday", "tuesday", "wednesday", "thursday", "friday", "saturday", "sunday",
]

data WrittenDate { year: Int?, month: Int, day: Int, rest: [Text] }

// This is also true of a date that's damaged, so that it can't pass for an exercise.
pub fn begins_with_date(tokens: [Text]) -> Bool {
  match tokens {
    [word, ..] if position_in(weekdays, word) is not none => true
    [first, "-" | "/", ..] => is_number(first)
    else => month_and_rest(tokens) is some((_, [day, ..])) and is_number(day)
  }
}

// Returns the date, and the rest of the line.
pub fn read_date(tokens: [Text], previous: Date?) -> (Date, List<Text>) {
  has_weekday = tokens is [word, ..] and position_in(weekdays, word) is not none
  written = written_date(if has_weekday { skip_punctuation(tokens[1..]) } else { tokens })
    else fail Problem.bad_date

  date = if written.year is some(year) {
    Date.of(year, written.month, written.day) else fail Problem.bad_date
  } else {
    next_date(previous else fail Problem.no_year, written.month, written.day)
  }

  rest = skip_punctuation(written.rest)
  if written.year is none and stray_year(rest) is some(year) and year != date.year {
    fail Problem.bad_date
  }

  (date, copy rest)
}

// Finds what may be a year that isn't in its usual place, as in "3/5, 2020" or "Mar 5/20".
fn stray_year(title: [Text]) -> Int? {
  match title {
    ["of" | "/" | "'" | "‘" | "’", year, ..] => read_year(year)
    ["-", year, ..] if ends_phrase(title[2..]) => read_year(year)
    [year, ..] if year.size == 4 => read_year(year)
    else => none
  }
}

fn written_date(tokens: [Text]) -> WrittenDate? {
  match tokens {
    [year, "-", month, "-", day, ..] | [year, "/", month, "/", day, ..] if year.size == 4 =>
      numeric_date(try read_year(year), month, day, tokens[5..])
    [month, "-", day, "-", year, ..] | [month, "/", day, "/", year, ..] =>
      numeric_date(try read_year(year), month, day, tokens[5..])
    [month, "/", day, ..] => numeric_date(none, month, day, tokens[3..])
    else => spelled_date(tokens)
  }
}

fn numeric_date(year: Int?, month: Str, day: Str, rest: [Text]) -> WrittenDate? {
  WrittenDate { year, month: try month.to_int(), day: try day.to_int(), rest }
}

fn spelled_date(tokens: [Text]) -> WrittenDate? {
  (month, after_month) = try month_and_rest(tokens)
  day = try (try after_month.first()).to_int()
  has_suffix = after_month is [_, "st" | "nd" | "rd" | "th", ..]
  after_day = after_month[if has_suffix { 2 } else { 1 }..]
  rest = skip_punctuation(after_day)
  is_set_off = after_day[..after_day.size - rest.size].has("--")
  match rest {
    ["'" | "’", year, ..] => WrittenDate { year: try read_year(year), month, day, rest: rest[2..] }
    [number, ..] if is_number(number) and may_begin_title(number, rest[1..], is_set_off) => none
    [year, ..] if is_number(year) => WrittenDate {
      year: try read_year(year),
      month,
      day,
      rest: rest[1..],
    }
    else => WrittenDate { year: none, month, day, rest }
  }
}

// In "Jan 5, 20 degrees", "Jan 5, 10:30" and "Jan 5 - 2000 kcal", the number may not be the year.
fn may_begin_title(number: Str, after: [Text], is_set_off: Bool) -> Bool {
  if number.size == 4 { return is_set_off and not ends_phrase(after) }
  is_set_off or not ends_phrase(after) or (after is [":", minutes, ..] and is_number(minutes))
}

// Two digits are a year from 1969 to 2068, as in POSIX. Four that are far from those are more
// likely a time of day, or a slip.
fn read_year(digits: Str) -> Int? {
  year = try digits.to_int()
  match digits.size {
    4 if 1900 <= year <= 2099 => year
    2 => if year < 69 { 2000 + year } else { 1900 + year }
    else => none
  }
}

fn next_date(previous: Date, month: Int, day: Int) -> Date {
  for year in Int(previous.year)..=previous.year + 1 {
    date = Date.of(year, month, day) else continue
    if 0 <= time.days_between(previous, date) <= max_days_to_infer_year { return date }
  }

  fail Problem.no_year
}

fn month_and_rest(tokens: [Text]) -> (Int, [Text])? {
  index = try position_in(months, try tokens.first())
  (index + 1, skip_punctuation(tokens[1..]))
}

// Three letters or more stand for the name that they begin.
fn position_in(names: [Text], word: Str) -> Size? {
  if word.size < 3 { none } else { names.find_where(name => name.starts_with(word)) }
}

fn skip_punctuation(tokens: [Text]) -> [Text] {
  tokens[tokens.find_where(token => not is_punctuation(token)) else tokens.size..]
}

fn ends_phrase(after: [Text]) -> Bool { after.first_items(1).all(token => is_punctuation(token)) }
