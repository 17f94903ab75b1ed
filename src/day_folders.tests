import ./plan { Plan }
import ./samples { march, sample }
import ./timetable { Timetable }

fn planned(files: List<Timetable>) -> DayFolders {
  network = Network(files)
  of_sets(network, daily_sets.of_plan(network, Plan(network, march(1))))
}

fn outline(found: Differences) -> List<Text> {
  found.map((each, days) => {
    "{each.line}: {each.from} -> {each.to} {days.map(day => day - march(0)).sorted()}"
  })
}

test "differences are ordered by line in byte order, and then by first day" {
  before = planned([sample("regular", 0, "S2 S10", 1, 5)])
  after = planned([
    sample("regular", 0, "S2 S10", 1, 4),
    sample("fair", 9, "S2", 3, 3),
    sample("works", 5, "S2 EV", 2, 4),
  ])
  expect outline(compare(before, after, Set())) == [
    "EV: (none) -> works [2, 3, 4]",
    "S10: regular -> (none) [5]",
    "S2: regular -> works [2, 4]",
    "S2: regular -> fair [3]",
    "S2: regular -> (none) [5]",
  ]
  expect compare(after, after, Set()).is_empty()
}

test "a skipped day isn't compared" {
  folders = planned([sample("regular", 0, "S1", 1, 3)])
  expect outline(compare(folders, DayFolders {}, Set.of([march(2)])))
    == ["S1: regular -> (none) [1, 3]"]
}

test "days share a difference, even if their files differ in other ways" {
  before = DayFolders {
    files: [concat(["train 1\ntrain 2"]), concat(["train 1\n# by hand\ntrain 2"])],
    sets: [Map.of_pairs([("S1", 0)]), Map.of_pairs([("S1", 1)])],
    days: Map.of_pairs([(march(3), 0), (march(2), 1), (march(1), 0)]),
  }

  expect outline(compare(before, DayFolders {}, Set())) == ["S1: ? -> (none) [1, 2, 3]"]
}
