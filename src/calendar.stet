// The days on which a timetable applies, and their notation, as in "2027-03-01..2027-03-31
// mon-fri".
import time

// An operating day, which is named by the date on which it starts.
pub type Day = time.DayNumber

pub type Weekday = mon | tue | wed | thu | fri | sat | sun

pub data Period { first: Day, last: Day, weekdays: List<Weekday> }

// An exception wins over a period that runs, in whichever order they were written.
pub data Calendar { runs: List<Period> = [], exceptions: List<Period> = [] }

// The days that a run deals with. Without `until`, they have no end.
pub data Span { first: Day, until: Day? = none }

pub table BadPeriod | message: Str {
  date              | "expected a date such as 2027-03-01, or a range such as 2027-03-01..2027-03-31"
  backward          | "the range ends before it starts"
  weekday           | "expected weekdays such as mon-fri or sat,sun"
  empty             | "none of these dates falls on those weekdays"
}

pub fn date(day: Day) -> time.Date { time.Date.from_day_number(day) }

// Day 0 was a Thursday.
fn weekday(day: Day) -> Weekday { Weekday.all[(day + 3).floor_mod(7)] }

// The weekday comes from std's calendar, in which Monday is 1, and not from `weekday`.
spec fn falls_in(day: Day, period: Period) -> Bool {
  not (day < period.first or day > period.last)
    and any each in period.weekdays { Int(each) + 1 == time.Date.from_day_number(day).weekday() }
}

pub fn Period.has(self, day: Day) -> Bool {
  claim result == falls_in(day, self)

  @first <= day <= @last and @weekdays.has(weekday(day))
}

pub fn Calendar.has(self, day: Day) -> Bool {
  // The claims of the other modules call this function, so this is what they mean by a calendar.
  claim result
    == (any period in @runs { falls_in(day, period) }
      and every period in @exceptions { not falls_in(day, period) })

  @runs.any(period => period.has(day)) and not @exceptions.any(period => period.has(day))
}

fn Calendar.has_in_week(self, start: Int, after: Day) -> Bool {
  claim result == any day: Day { start <= day < start + 7 and day > after and @has(day) }

  for number in start..start + 7 {
    if Day.of(number) is some(day) and day > after and @has(day) { return true }
  }

  false
}

spec fn Calendar.has_in_a_first_week(self, after: Day) -> Bool {
  any day: Day {
    day > after
      and @has(day)
      and (day <= after + 7
        or any period in @runs { period.first <= day < period.first + 7 }
        or any period in @exceptions { period.last < day <= period.last + 7 })
  }
}

// Going back a week at a time, a calendar only loses the day at the edge of a period.
proof fn goes_back_to_a_first_week(calendar: Calendar, after: Day, day: Day) {
  claim if day > after and calendar.has(day) { calendar.has_in_a_first_week(after) }
  decreases day - after

  if day > after + 7 { goes_back_to_a_first_week(calendar, after, day - 7) }
}

// Weekdays repeat, so it's enough to try a week wherever days may begin. A calendar may go on for
// thousands of years, with or without a day in them.
pub fn Calendar.has_day_after(self, after: Day) -> Bool {
  claim result == any day: Day { day > after and @has(day) }

  prove every day: Day {
    if day > after and @has(day) { @has_in_a_first_week(after) }
  } by {
    goes_back_to_a_first_week(self, after, day)
  }

  @has_in_week(after + 1, after)
    or @runs.any(period => @has_in_week(period.first, after))
    or @exceptions.any(period => @has_in_week(period.last + 1, after))
}

pub fn Span.ends_before(self, day: Day) -> Bool { @until is some(last) and last < day }

pub fn Span.has(self, day: Day) -> Bool {
  // Both ends are included. Other modules' claims call this function too.
  claim result == (@first <= day <= (@until else day))

  day >= @first and not @ends_before(day)
}

pub fn parse_day(text: Str) -> Day? { (try time.Date.parse(text)).day_number() }

// A range of weekdays may wrap around the weekend, as fri-mon does.
fn parse_weekdays(text: Str) -> List<Weekday>? {
  var weekdays = List<Weekday>()
  for range in text.lower_ascii().split(',') {
    (from, to) = range.trim().cut('-')
    first = Int(try Weekday.from_name(from))
    last = Int(try Weekday.from_name(to else from))
    for step in 0..=(last - first).floor_mod(7) {
      weekdays.push_unique(Weekday.all[(first + step) % 7])
    }
  }

  weekdays
}

pub fn parse_period(text: Str) -> Period {
  gap = text.find_in(ascii_set(" \t")) else text.size
  (from, to) = text[..gap].cut_text("..")
  first = parse_day(from) else fail BadPeriod.date
  last = parse_day(to else from) else fail BadPeriod.date
  if last < first { fail BadPeriod.backward }

  weekdays = parse_weekdays(if gap == text.size { "mon-sun" } else { text[gap..] })
    else fail BadPeriod.weekday
  period = Period { first, last, weekdays }
  for day in first..=last {
    if period.has(day) { return period }
  }

  fail BadPeriod.empty
}

// Writes runs of three or more as ranges, as in "mon-wed,sat,sun".
fn weekdays_text(weekdays: [Weekday]) -> Text {
  var parts = List<Text>()
  for run in Weekday.all.split_where(each => not weekdays.has(each)) {
    if run.size >= 3 {
      parts.push("{run[0].name}-{run[run.size - 1].name}")
    } else {
      for each in run { parts.push(each.name) }
    }
  }

  parts.join(",")
}

pub Period is Shown {
  fn text(self) -> Text {
    dates = if @first == @last { "{date(@first)}" } else { "{date(@first)}..{date(@last)}" }
    var used = List<Weekday>(), has_gaps = false
    for day in @first..=min(@last, @first + 6) {
      if @has(day) { used.push(weekday(day)) } else { has_gaps = true }
    }

    if has_gaps { "{dates} {weekdays_text(used)}" } else { dates }
  }
}

fn Period.would_gain_day_before(self, next: Day) -> Bool {
  for day in @last + 1..next {
    if @weekdays.has(weekday(day)) { return true }
  }

  false
}

// Returns a short list of periods that has exactly these days, which have to be in order.
pub fn summarize(days: [Day]) -> List<Period> {
  require days.is_sorted()

  var weekdays = List<Weekday>(), periods = List<Period>()
  for day in days { weekdays.push_unique(weekday(day)) }
  for day in days {
    if edit periods.last() is some(period) and not period.would_gain_day_before(day) {
      period.last = day
    } else {
      periods.push(Period { first: day, last: day, weekdays })
    }
  }

  periods
}
