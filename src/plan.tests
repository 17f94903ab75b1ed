import time
import ./samples { march, sample }

fn at(day: Int, hour: Int, minute: Int) -> zone.LocalTime {
  clock = time.TimeOfDay.of(hour, minute, 0) else panic("the test's time is valid")
  zone.LocalTime { date: calendar.date(march(day)), time: clock }
}

test "a day lasts until 05:00, or until its last train has arrived" {
  files = [timetable.parse("sleeper", "priority 0\nruns 2027-03-05\nline NJ\ntrain 1 21:40 09:10")]
  expect first_remaining_day(files, at(5, 0, 0)) == march(4)
  expect first_remaining_day(files, at(5, 4, 59)) == march(4)
  expect first_remaining_day(files, at(5, 5, 0)) == march(5)
  expect first_remaining_day(files, at(6, 9, 10)) == march(5)
  expect first_remaining_day(files, at(6, 9, 11)) == march(6)
}

test "days with the same governing files are grouped, whatever is outranked on them" {
  network = Network([
    sample("draft", -1, "S2", 2, 2),
    sample("regular", 0, "S1 S2", 1, 5),
    sample("works", 20, "S1", 3, 3),
    sample("extra", 0, "S1", 7, 7),
  ])
  groups = group_days(network, march(2))
  expect groups.map((_, days) => days.map(day => day - march(0))) == [[2, 4, 5], [3], [6], [7]]
  expect group_days(network, march(8)).is_empty()
  expect group_days(Network([]), march(1)).is_empty()
}

fn retired_names(files: List<Timetable>, first: Int) -> List<Text> {
  Plan(Network(files), march(first)).retired.map(id => files[id].name)
}

test "a file is retired once it has expired, or is outranked on all its remaining days" {
  files: List<Timetable> = [
    sample("regular", 0, "S1 S2", 1, 9),
    sample("holiday", 10, "S1", 2, 4),
    sample("works", 20, "S1", 3, 5),
    sample("next century", 0, "S1", 40_000, 40_000),
  ]
  expect retired_names(files, 2).is_empty()
  expect retired_names(files, each(3, 5)) == ["holiday"]
  expect retired_names(files, 6) == ["holiday", "works"]
}

test "a blocked day keeps its outranked files, and a companion with the wrong dates" {
  files: List<Timetable> = [
    sample("regular", 0, "S1", 5, 5),
    sample("works", 20, "S1", 5, 5, requires: "bus"),
    sample("bus", 20, "EV1", 1, 1),
    sample("old", 0, "S1", 1, 1),
  ]
  expect retired_names(files, 2) == ["old"]
}
