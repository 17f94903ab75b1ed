import time
import ./model { Files, SmallDay, SmallFile }
import ./samples { march, sample }

fn at(day: Int, hour: Int, minute: Int) -> zone.LocalTime {
  clock = time.TimeOfDay.of(hour, minute, 0) else panic("the test's time is valid")
  zone.LocalTime { date: calendar.date(march(day)), time: clock }
}

test "a day lasts until 05:00, or until its last train has arrived" {
  files = [timetable.parse("sleeper", "priority 0\nruns 2027-03-05\nline NJ\ntrain 1 21:40 09:10")]
  expect first_remaining_day(files, at(5, 0, 0)) == march(4)
  expect first_remaining_day(files, at(5, 4, 59)) == march(4)
  expect first_remaining_day(files, at(5, 5, 0)) == march(5)
  expect first_remaining_day(files, at(6, 9, 10)) == march(5)
  expect first_remaining_day(files, at(6, 9, 11)) == march(6)
}

test "the last train may be on any line of any file, and in any row" {
  (early, late) = ("train 1 23:00 06:00", "train 2 21:40 09:10")
  trains = each([early, late], [late, early]).join(each("\n", "\nline X\n"))
  files = [
    timetable.parse("a", "priority 9\nruns 2027-03-05\nline NJ"),
    timetable.parse("b", "priority 0\nruns 2027-03-05\nline NJ\n{trains}"),
  ]
  expect first_remaining_day(files, at(6, 9, 10)) == march(5)
  expect first_remaining_day(files, at(6, 9, 11)) == march(6)
}

test "days with the same governing files are grouped, whatever is outranked on them" {
  network = Network([
    sample("draft", -1, "S2", 2, 2),
    sample("regular", 0, "S1 S2", 1, 5),
    sample("works", 20, "S1", 3, 3),
    sample("extra", 0, "S1", 7, 7),
  ])
  groups = group_days(network, Span { first: march(2) })
  expect groups.map((_, days) => days.map(day => day - march(0))) == [[2, 4, 5], [3], [6], [7]]
  expect group_days(network, Span { first: march(8) }).is_empty()
  expect group_days(Network([]), Span { first: march(1) }).is_empty()
}

fn retired_names(files: List<Timetable>, first: Int) -> List<Text> {
  Plan(Network(files), march(first)).retired.map(id => files[id].name)
}

test "a file is retired once it has expired, or is outranked on all its remaining days" {
  files: List<Timetable> = [
    sample("regular", 0, "S1 S2", 1, 9),
    sample("holiday", 10, "S1", 2, 4),
    sample("works", 20, "S1", 3, 5),
    sample("next century", 0, "S1", 40_000, 40_000),
  ]
  expect retired_names(files, 2).is_empty()
  expect retired_names(files, each(3, 5)) == ["holiday"]
  expect retired_names(files, 6) == ["holiday", "works"]
}

test "a blocked day keeps its outranked files, and a companion with the wrong dates" {
  files: List<Timetable> = [
    sample("regular", 0, "S1", 5, 5),
    sample("works", 20, "S1", 5, 5, requires: "bus"),
    sample("bus", 20, "EV1", 1, 1),
    sample("old", 0, "S1", 1, 1),
  ]
  expect retired_names(files, 2) == ["old"]
}

type World = List<SmallFile> where it.size <= 6

fn files_of(world: World) -> Files {
  var files: Files = Map()
  for name, file in world { files[name] = file }
  files
}

fn network_of(files: Files, without: [FileId]) -> Network {
  kept = files.keys().filter(name => not without.any(id => id == name))
  Network(kept.map(name => timetable.parse("{name}", files[name].text())))
}

fn planned(network: Network, plan: Plan, day: Int) -> Map<Text, Int>? {
  for decided, days in plan.groups {
    if not days.has(march(day)) { continue }
    :governed(assignments) = decided else return none
    return Map.of(
      assignments,
      each => (each.line, network.files[each.file].name.to_int() else panic("it's a number")),
    )
  }

  Map<Text, Int>()
}

test "the plan matches a model, both before and after its files are retired" (world: World) {
  files = files_of(world)
  network = network_of(files, [])
  plan = Plan(network, march(2))
  afterward = network_of(files, plan.retired)
  second_plan = Plan(afterward, march(2))
  for day in 2..=model.last_day {
    expected = model.governors(files, day)
    expect planned(network, plan, day) == expected
    expect planned(afterward, second_plan, day) == expected
    if expected is none or expected == Map<Text, Int>() { continue }
    for other in 2..=model.last_day {
      is_shared = plan.groups.any((_, days) => days.has(march(day)) and days.has(march(other)))
      expect is_shared == (expected == model.governors(files, other))
    }
  }

  expect plan.retired.map(id => Int(id)) == model.retired(files, 2, 2)
  expect second_plan.retired.is_empty()
}

test "a plan up to a date has just those days, and keeps the files for later ones" (
  world: World,
  until: SmallDay,
) {
  files = files_of(world)
  network = network_of(files, [])
  plan = Plan(network, march(1), until: march(until))
  for day in 1..=until {
    expect planned(network, plan, day) == model.governors(files, day)
  }

  expect plan.groups.all((_, days) => days.max() is some(last) and last <= march(until))
  expect plan.retired.map(id => Int(id)) == model.retired(files, 1, 1, until)
}

test "the end of a day matches a model, at each train's arrival" (world: World, today: SmallDay) {
  files = files_of(world)
  network = network_of(files, [])
  for minute in [0, 18, 19, 299, 300, 330, 331, 550, 551, 1439] {
    first = model.first_remaining(files, today * 1440 + minute)
    expect first_remaining_day(network.files, at(today, minute / 60, minute % 60)) == march(first)
  }

  expect Plan(network, march(today - 1), march(today)).retired.map(id => Int(id))
    == model.retired(files, today - 1, today)
}
