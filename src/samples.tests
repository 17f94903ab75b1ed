// Helpers that make timetables and times for the tests. Their days are in March 2027, which starts
// on a Monday.
import time
import zone
import ./calendar { Calendar, Day, Period, Weekday }
import ./timetable { Service, Timetable }

pub fn march(day: Int) -> Day {
  (calendar.parse_day("2027-02-28") else panic("that's a date")) + day
}

pub fn sample(
  name: Str,
  priority: Int,
  lines: Str,
  first: Int,
  last: Int,
  requires: Str = "",
) -> Timetable {
  Timetable {
    name,
    priority,
    calendar: Calendar {
      runs: [
        Period { first: march(first), last: march(last), weekdays: Weekday.all.map(day => day) },
      ],
    },
    companions: requires.words().map(word => "{word}"),
    services: Map.of(lines.words().list(), line => ("{line}", Service {})),
  }
}

pub fn march_at(day: Int, hour: Int, minute: Int) -> zone.LocalTime {
  clock = time.TimeOfDay.of(hour, minute, 0) else panic("the test's time is valid")
  zone.LocalTime { date: calendar.date(march(day)), time: clock }
}
