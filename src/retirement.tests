import ./plan { Plan }
import ./samples { march, sample }
import ./timetable { Timetable }

fn retired_names(files: List<Timetable>, first: Int) -> List<Text> {
  Plan(Network(files), march(first)).retired.map(id => files[id].name)
}

test "a file is retired once it has expired, or is outranked on all its remaining days" {
  files: List<Timetable> = [
    sample("regular", 0, "S1 S2", 1, 9),
    sample("holiday", 10, "S1", 2, 4),
    sample("works", 20, "S1", 3, 5),
    sample("next century", 0, "S1", 40_000, 40_000),
  ]
  expect retired_names(files, 2).is_empty()
  expect retired_names(files, each(3, 5)) == ["holiday"]
  expect retired_names(files, 6) == ["holiday", "works"]
}

test "a blocked day keeps its outranked files, and a companion with the wrong dates" {
  files: List<Timetable> = [
    sample("regular", 0, "S1", 5, 5),
    sample("works", 20, "S1", 5, 5, requires: "bus"),
    sample("bus", 20, "EV1", 1, 1),
    sample("old", 0, "S1", 1, 1),
  ]
  expect retired_names(files, 2) == ["old"]
}
