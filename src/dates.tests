import ./dialect { Dialect }
import ./notebooks { read_notebook }
import ./tokens { tokenize }

fn date_of(text: Str, previous: Str = "") -> Text {
  "{read_date(tokenize(text), Date.read(previous)).0}"
}

test "dates as they're written in Ohio" {
  text = each(
    "2019-03-04",
    "3/4/19",
    "3-4-2019",
    "Mon. 03/04/2019: heavy",
    "Monday, March 4th, 2019",
    "Mar. 4 '19",
  )
  expect begins_with_date(tokenize(text))
  expect date_of(text) == "2019-03-04"
}

expect date_of("12/31/99") == "1999-12-31"
expect read_date(tokenize("3/4/19 - heavy day"), none).1.join(" ") == "heavy day"

test "a date with no year is the next one, if that's near" {
  expect date_of("3/6", "2019-03-04") == "2019-03-06"
  expect date_of("3/4", "2019-03-04") == "2019-03-04"
  expect date_of("Feb 29", "2019-12-30") == "2020-02-29"
  expect date_of("3/2", each("2019-03-04", "")) fails :no_year
}

test "a damaged date is refused, and doesn't pass for something else" {
  text = each("2/30/19", "13/1/19", "3/4/219", "2019-03", "Tuesday", "Tues squat 315x5")
  expect begins_with_date(tokenize(text))
  expect date_of(text, "2019-03-04") fails :bad_date
}

test "a number that may begin a title or a set isn't taken for the year" {
  text = each("Mar 5, 20 degrees", "Mar 5 - 20 rep squat 225x20", "Mar 5 45x5")
  expect date_of(text, "2019-03-04") fails :bad_date
  expect date_of(each("Mar 5 20", "Mar 5, 20: cold", "Mar 5 '20 cold", "Mar 5 2020 cold"))
    == "2020-03-05"
}

test "sets aren't dates" {
  expect not begins_with_date(tokenize(each("315x5/5/4", "dec bench 225x5", "")))
}

test "a time of day, or a number in a title, isn't taken for the year" {
  text = each("March 5, 10:30", "March 5 1830", "Mar 5 - 2000 calories", "Mar 5 (45)")
  expect date_of(text, "2019-03-04") fails :bad_date
}

test "a year in an odd place isn't overruled by the date above" {
  expect date_of(each("3/5, 2020", "Mar 5/20", "Mar 5 ‘20"), "2019-03-04") fails :bad_date
}

test "a year in an odd place may agree with the date above" {
  expect date_of(each("3/5, 2019", "Mar 5/19", "3/5 -10 outside"), "2019-03-04") == "2019-03-05"
  expect date_of("Mar 5 (2020)", "2019-03-04") == "2020-03-05"
}

test "a year has four digits from 1900 to 2099" {
  expect date_of("1/1/1900") == "1900-01-01" and date_of("2099-12-31") == "2099-12-31"
  expect date_of(each("12/31/1899", "2100-01-01", "0219-03-04")) fails :bad_date
}

// The date above is 2019-03-04. Returns none if the notebook is refused.
fn session_date(line: Str) -> Text? {
  notebook = read_notebook("3/4/19\n{line}\nsquat 315x5", Dialect {}) catch _ { return none }
  "{notebook.sessions[0].date}"
}

const written_days: List<Text> = ["3/5", "Mar 5", "Tue, March 5th"]

test "a title doesn't change a session's year" {
  title =
    each("10:30", "06:15 am", "0600", "1830", "20 degrees", "-10 outside", "(45)", "- 2000 kcal")
  for day in written_days {
    for joint in [" ", ", ", " - ", ": "] {
      expect session_date("{day}{joint}{title}") is none | some("2019-03-05")
    }
  }
}

test "a year that's written is the session's" {
  year =
    each("/20", "/2020", "-20", "-2020", " 2020", ", 2020", " of 2020", " (2020)", " '20", " ‘20")
  for day in written_days {
    for title in ["", ": cold", " - cold"] {
      expect session_date("{day}{year}{title}") is none | some("2020-03-05")
    }
  }
}
