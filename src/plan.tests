import time
import ./samples { march, sample }

fn at(day: Int, hour: Int, minute: Int) -> zone.LocalTime {
  clock = time.TimeOfDay.of(hour, minute, 0) else panic("the test's time is valid")
  zone.LocalTime { date: calendar.date(march(day)), time: clock }
}

test "a day lasts until 05:00, or until its last train has arrived" {
  files = [timetable.parse("sleeper", "priority 0\nruns 2027-03-05\nline NJ\ntrain 1 21:40 09:10")]
  expect first_remaining_day(files, at(5, 0, 0)) == march(4)
  expect first_remaining_day(files, at(5, 4, 59)) == march(4)
  expect first_remaining_day(files, at(5, 5, 0)) == march(5)
  expect first_remaining_day(files, at(6, 9, 10)) == march(5)
  expect first_remaining_day(files, at(6, 9, 11)) == march(6)
}

test "the last train may be on any line of any file, and in any row" {
  (early, late) = ("train 1 23:00 06:00", "train 2 21:40 09:10")
  trains = each([early, late], [late, early]).join(each("\n", "\nline X\n"))
  files = [
    timetable.parse("a", "priority 9\nruns 2027-03-05\nline NJ"),
    timetable.parse("b", "priority 0\nruns 2027-03-05\nline NJ\n{trains}"),
  ]
  expect first_remaining_day(files, at(6, 9, 10)) == march(5)
  expect first_remaining_day(files, at(6, 9, 11)) == march(6)
}

test "days with the same governing files are grouped, whatever is outranked on them" {
  network = Network([
    sample("draft", -1, "S2", 2, 2),
    sample("regular", 0, "S1 S2", 1, 5),
    sample("works", 20, "S1", 3, 3),
    sample("extra", 0, "S1", 7, 7),
  ])
  groups = group_days(network, march(2))
  expect groups.map((_, days) => days.map(day => day - march(0))) == [[2, 4, 5], [3], [6], [7]]
  expect group_days(network, march(8)).is_empty()
  expect group_days(Network([]), march(1)).is_empty()
}

fn retired_names(files: List<Timetable>, first: Int) -> List<Text> {
  Plan(Network(files), march(first)).retired.map(id => files[id].name)
}

test "a file is retired once it has expired, or is outranked on all its remaining days" {
  files: List<Timetable> = [
    sample("regular", 0, "S1 S2", 1, 9),
    sample("holiday", 10, "S1", 2, 4),
    sample("works", 20, "S1", 3, 5),
    sample("next century", 0, "S1", 40_000, 40_000),
  ]
  expect retired_names(files, 2).is_empty()
  expect retired_names(files, each(3, 5)) == ["holiday"]
  expect retired_names(files, 6) == ["holiday", "works"]
}

test "a blocked day keeps its outranked files, and a companion with the wrong dates" {
  files: List<Timetable> = [
    sample("regular", 0, "S1", 5, 5),
    sample("works", 20, "S1", 5, 5, requires: "bus"),
    sample("bus", 20, "EV1", 1, 1),
    sample("old", 0, "S1", 1, 1),
  ]
  expect retired_names(files, 2) == ["old"]
}

// A small world, in which files often overlap, tie and require each other.
type SmallDay = Int where 1 <= it <= 4
type SmallNumber = Int where 0 <= it <= 3

table Lines | names: Str {
  a         | "A"
  b         | "B"
  both      | "B A"
  bus       | "C"
}

data SmallFile {
  priority: SmallNumber,
  lines: Lines,
  first: SmallDay,
  last: SmallDay,
  requires: SmallNumber?,
} where first <= last

type World = List<SmallFile> where it.size <= 6

fn network_of(world: World, without: [FileId]) -> Network {
  var files = List<Timetable>()
  for id, file in world {
    if without.has(id) { continue }
    requires = if file.requires is some(other) { "{other}" } else { "" }
    files.push(sample("{id}", file.priority, file.lines.names, file.first, file.last, requires))
  }

  Network(files)
}

// The spec's rules for one day. Gives each line's file, or none if the day is blocked.
fn model(world: World, day: Int) -> Map<Text, Text>? {
  var governors = Map<Text, Text>()
  for line in ["A", "B", "C"] {
    for priority in reverse 0..4 {
      for id, file in world {
        if file.priority == priority
            and file.first <= day <= file.last
            and file.lines.names.contains(line) {
          if governors.has(line) { return none }
          governors[line] = "{id}"
        }
      }

      if governors.has(line) { break }
    }
  }

  for id, file in world {
    if governors.values().has("{id}") and file.requires is some(other) {
      companion = try world.get(other)
      if companion.lines.names.words().any(line => governors.get(line) != "{other}") { return none }
    }
  }

  governors
}

fn planned(network: Network, day: Int) -> Map<Text, Text>? {
  for decided, days in Plan(network, march(2)).groups {
    if not days.has(march(day)) { continue }
    :governed(assignments) = decided else return none
    return Map.of(assignments, each => (each.line, network.files[each.file].name))
  }

  Map<Text, Text>()
}

test "the plan matches a model, both before and after its files are retired" (world: World) {
  network = network_of(world, [])
  plan = Plan(network, march(2))
  afterward = network_of(world, plan.retired)
  for day in 2..=4 {
    expect planned(network, day) == model(world, day)
    expect planned(afterward, day) == model(world, day)
    if model(world, day) is none or model(world, day) == Map<Text, Text>() { continue }
    for other in 2..=4 {
      is_shared = plan.groups.any((_, days) => days.has(march(day)) and days.has(march(other)))
      expect is_shared == (model(world, day) == model(world, other))
    }
  }

  expect Plan(afterward, march(2)).retired.is_empty()
  if plan.has_blocked_days() { return }
  for id in 0..world.size {
    governs = [2, 3, 4].any(day => model(world, day) is some(files) and files.values().has("{id}"))
    expect plan.retired.has(id) == not governs
  }
}
