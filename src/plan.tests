import time
import ./samples { march, sample }

fn at(day: Int, hour: Int, minute: Int) -> zone.LocalTime {
  clock = time.TimeOfDay.of(hour, minute, 0) else panic("the test's time is valid")
  zone.LocalTime { date: calendar.date(march(day)), time: clock }
}

test "a day lasts until 05:00, or until its last train has arrived" {
  files = [timetable.parse("sleeper", "priority 0\nruns 2027-03-05\nline NJ\ntrain 1 21:40 09:10")]
  expect first_remaining_day(files, at(5, 0, 0)) == march(4)
  expect first_remaining_day(files, at(5, 4, 59)) == march(4)
  expect first_remaining_day(files, at(5, 5, 0)) == march(5)
  expect first_remaining_day(files, at(6, 9, 10)) == march(5)
  expect first_remaining_day(files, at(6, 9, 11)) == march(6)
}

test "days with the same governing files are grouped, whatever is outranked on them" {
  network = Network([
    sample("draft", -1, "S2", 2, 2),
    sample("regular", 0, "S1 S2", 1, 5),
    sample("works", 20, "S1", 3, 3),
    sample("extra", 0, "S1", 7, 7),
  ])
  groups = group_days(network, march(2))
  expect groups.map((_, days) => days.map(day => day - march(0))) == [[2, 4, 5], [3], [6], [7]]
  expect group_days(network, march(8)).is_empty()
  expect group_days(Network([]), march(1)).is_empty()
}
