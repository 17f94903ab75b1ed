fn day_of(text: Str) -> Day { parse_day(text) else panic("the test's date is valid") }

// March 2027 starts on a Monday.
fn days_in_march(calendar: Calendar) -> List<Int> {
  var days = List<Int>()
  for day in day_of("2027-03-01")..=day_of("2027-03-31") {
    if calendar.has(day) { days.push(date(day).day) }
  }

  days
}

fn running(text: Str) -> List<Int> { days_in_march(Calendar { runs: [parse_period(text)] }) }

test "a period has both of its ends, and only its weekdays" {
  expect running("2027-03-05") == [5]
  expect running("2027-03-05..2027-03-08") == [5, 6, 7, 8]
  expect running("2027-03-04..2027-03-09 mon-fri") == [4, 5, 8, 9]
  expect running("2027-03-01..2027-03-09\tFri-Mon") == [1, 5, 6, 7, 8]
  expect running("2027-03-01..2027-03-07  tue, sat-sun") == [2, 6, 7]
  expect running("0000-01-01..9999-12-31 wed") == [3, 10, 17, 24, 31]
}

test "an exception wins over every period" {
  calendar = Calendar {
    runs: [parse_period("2027-03-01..2027-03-04"), parse_period("2027-03-03")],
    exceptions: [parse_period("2027-03-02..2027-03-03")],
  }

  expect days_in_march(calendar) == [1, 4]
}

test "a later day is found, or found lacking, however far the periods go" {
  (runs, exceptions, expected) = each(
    ("2027-03-01..2027-03-05", "", false),
    ("2027-03-01..2027-03-06", "", true),
    ("2027-03-01..2027-03-07 mon-fri", "", false),
    ("2027-03-01..9999-12-31 fri", "", true),
    ("9999-12-31", "", true),
    ("2027-03-01..9999-12-31", "2027-03-06..9999-12-31", false),
    ("2027-03-01..9999-12-31", "2027-03-06..9999-12-30", true),
    (
      "2027-03-01..9999-12-31 sat,sun",
      "2027-03-01..9999-12-31 sat;2027-03-01..9999-12-31 sun",
      false,
    ),
    (
      "2027-03-01..9999-12-31 sat,sun",
      "2027-03-01..9999-12-31 sat;2027-03-01..5000-01-01 sun",
      true,
    ),
  )
  calendar = Calendar {
    runs: [parse_period(runs)],
    exceptions: exceptions.split(';').filter(text => text != "").map(text => parse_period(text)),
  }

  expect calendar.has_day_after(day_of("2027-03-05")) == expected
  expect not calendar.has_day_after(day_of("9999-12-31"))
}

test "mistakes in a period are refused" {
  expect parse_period(
    each("", "2027-02-29", "1.3.2027", "2027-03-01..", "..2027-03-01")
  ) fails :date
  expect parse_period("2027-03-02..2027-03-01") fails :backward
  expect parse_period("2027-03-01 " + each("mo", "mon-", "mon,", "2027-03-02")) fails :weekday
  expect parse_period("2027-03-01..2027-03-05 sat,sun") fails :empty
}

test "weekdays agree with the library's" (day: Day) {
  expect Int(weekday(day)) + 1 == date(day).weekday()
}

type MarchDay = Int where 1 <= it <= 31

fn summary(days: [Int]) -> List<Text> {
  in_march: List<Day> = days.map(day => day_of("2027-03-{day.zero_pad(2)}"))
  summarize(in_march).map(period => period.text())
}

test "days are summarized in the notation of calendars" {
  expect summary([5]) == ["2027-03-05"]
  expect summary([5, 6, 7]) == ["2027-03-05..2027-03-07"]
  expect summary([6, 7, 13, 14, 27]) == ["2027-03-06..2027-03-14 sat,sun", "2027-03-27"]
  expect summary([5, 8, 25]) == ["2027-03-05..2027-03-08 mon,fri", "2027-03-25"]
  expect summary([1, 2, 3, 5, 8]) == ["2027-03-01..2027-03-08 mon-wed,fri"]
}

test "a summary reads back as the same days" (chosen: List<MarchDay>) {
  days = Set.of(chosen).map(day => Int(day)).sorted()
  expect days_in_march(Calendar { runs: summary(days).map(text => parse_period(text)) }) == days
}
