import ./day_end
import ./model { Files, SmallDay, SmallFile }
import ./samples { march, march_at }
import ./timetable

type World = List<SmallFile> where it.size <= 6

fn files_of(world: World) -> Files {
  var files: Files = Map()
  for name, file in world { files[name] = file }
  files
}

fn network_of(files: Files, without: [FileId]) -> Network {
  kept = files.keys().filter(name => not without.any(id => id == name))
  Network(kept.map(name => timetable.parse("{name}", files[name].text())))
}

fn planned(network: Network, plan: Plan, day: Int) -> Map<Text, Int>? {
  for decided, days in plan.groups {
    if not days.has(march(day)) { continue }
    :governed(assignments) = decided else return none
    return Map.of(
      assignments,
      each => (each.line, network.files[each.file].name.to_int() else panic("it's a number")),
    )
  }

  Map<Text, Int>()
}

test "the plan matches a model, both before and after its files are retired" (world: World) {
  files = files_of(world)
  network = network_of(files, [])
  plan = Plan(network, march(2))
  afterward = network_of(files, plan.retired)
  second_plan = Plan(afterward, march(2))
  for day in 2..=model.last_day {
    expected = model.governors(files, day)
    expect planned(network, plan, day) == expected
    expect planned(afterward, second_plan, day) == expected
    if expected is none or expected == Map<Text, Int>() { continue }
    for other in 2..=model.last_day {
      is_shared = plan.groups.any((_, days) => days.has(march(day)) and days.has(march(other)))
      expect is_shared == (expected == model.governors(files, other))
    }
  }

  expect plan.retired.map(id => Int(id)) == model.retired(files, 2, 2)
  expect second_plan.retired.is_empty()
}

test "a plan up to a date has just those days, and keeps the files for later ones" (
  world: World,
  until: SmallDay,
) {
  files = files_of(world)
  network = network_of(files, [])
  plan = Plan(network, march(1), until: march(until))
  for day in 1..=until {
    expect planned(network, plan, day) == model.governors(files, day)
  }

  expect plan.groups.all((_, days) => days.max() is some(last) and last <= march(until))
  expect plan.retired.map(id => Int(id)) == model.retired(files, 1, 1, until)
}

test "the end of a day matches a model, at each train's arrival" (world: World, today: SmallDay) {
  files = files_of(world)
  network = network_of(files, [])
  for minute in [0, 18, 19, 299, 300, 330, 331, 550, 551, 1439] {
    first = model.first_remaining(files, today * 1440 + minute)
    expect day_end.first_remaining_day(network.files, march_at(today, minute / 60, minute % 60))
      == march(first)
  }

  expect Plan(network, march(today - 1), march(today)).retired.map(id => Int(id))
    == model.retired(files, today - 1, today)
}
