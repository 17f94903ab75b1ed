// Helpers that make timetables for the tests. Their days are in March 2027, which starts on a
// Monday.
import ./calendar { Calendar, Day, Period, Weekday }
import ./timetable { Service, Timetable }

pub fn march(day: Int) -> Day {
  (calendar.parse_day("2027-02-28") else panic("that's a date")) + day
}

pub fn sample(
  name: Str,
  priority: Int,
  lines: Str,
  first: Int,
  last: Int,
  requires: Str = "",
) -> Timetable {
  Timetable {
    name,
    priority,
    calendar: Calendar {
      runs: [
        Period { first: march(first), last: march(last), weekdays: Weekday.all.map(day => day) },
      ],
    },
    companions: requires.words().map(word => "{word}"),
    services: Map.of(lines.words().list(), line => ("{line}", Service {})),
  }
}
