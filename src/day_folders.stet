// What the days' folders hold, either as they're published or as they're planned.
import ./calendar { Day }
import ./daily_sets { DailySet }
import ./line_files { Difference }
import ./network { Network }
import ./outcome { Assignment }

// A position in a DayFolders' files.
pub type Version = Size

// Most days have the same files, so each is kept only once. A day that isn't here is empty.
pub data DayFolders {
  files: List<List<u8>> = [],
  sets: List<Map<Text, Version>> = [],  // each by the line's name
  days: Map<Day, Size> = Map(),         // a position in `sets`
}

// What this day's folder has for the line.
pub spec fn DayFolders.file(self, line: Text, day: Day) -> List<u8>? {
  set = try @sets.get(try @days.get(day))
  try @files.get(try set.get(line))
}

fn DayFolders.version(self, line: Text, set: Size?) -> Version? { @sets[try set].get(line) }

fn DayFolders.contents(self, version: Version?) -> List<u8>? { @files[try version] }

fn DayFolders.lines(self) -> List<Text> {
  claim every line: Text {
    every day: Day { @file(line, day) is none or result.has(line) }
  }

  var lines = Set<Text>()
  for set in @sets { lines.extend(set.keys()) }
  lines.keys()
}

// What `apply` would publish.
pub fn of_sets(network: Network, sets: [DailySet]) -> DayFolders {
  var folders = DayFolders {}, versions = Map<Assignment, Version>()
  for at, set in sets {
    for day in set.days { folders.days[day] = at }
    folders.sets.push(
      Map.of(set.assignments, each => (each.line, versions.get_or_insert(each, versions.size)))
    )
  }

  folders.files = versions.map((each, _) => daily_sets.extract(network, each).into_bytes())
  folders
}

// The days on which each difference is found.
pub type Differences = Map<Difference, List<Day>>

// Each day is listed under the very difference between its two files for that line.
pub spec fn are_true(found: Differences, before: DayFolders, after: DayFolders) -> Bool {
  every difference, days in found {
    every day in days {
      line = difference.line
      line_files.compare(line, before.file(line, day), after.file(line, day)) == difference
    }
  }
}

pub spec fn lists(found: Differences, line: Text, day: Day) -> Bool {
  any difference, days in found { difference.line == line and days.has(day) }
}

spec fn has_day(pairs: Pairs, day: Day) -> Bool {
  any _, days in pairs { days.has(day) }
}

spec fn are_by_sets(pairs: Pairs, before: DayFolders, after: DayFolders) -> Bool {
  every pair, days in pairs {
    every day in days { pair == (before.days.get(day), after.days.get(day)) }
  }
}

spec fn DayFolders.version_on(self, line: Text, day: Day) -> Version? {
  (try @sets.get(try @days.get(day))).get(line)
}

// Days by what they have before and after, which is a set or a version.
type Pairs = Map<(Size?, Size?), List<Day>>

fn group_by_sets(before: DayFolders, after: DayFolders, skipped: Set<Day>) -> Pairs {
  claim are_by_sets(result, before, after)
  claim every day: Day {
    has_day(result, day) == (not skipped.has(day) and (before.days.has(day) or after.days.has(day)))
  }

  days = Set.of(before.days.keys() + after.days.keys()).keys()
  compared = days.filter(day => not skipped.has(day)).sorted()
  prove every day: Day {
    compared.has(day) == (not skipped.has(day) and (before.days.has(day) or after.days.has(day)))
  }

  var pairs: Pairs = Map()
  for at, day in compared {
    invariant every other: Day { has_day(pairs, other) == compared[..at].has(other) }

    pairs.get_or_insert((before.days.get(day), after.days.get(day)), []).push(day)
  }

  pairs
}

fn group_by_versions(line: Text, before: DayFolders, after: DayFolders, by_sets: Pairs) -> Pairs {
  proved require are_by_sets(by_sets, before, after)
  claim every day: Day { has_day(result, day) == has_day(by_sets, day) }
  claim every pair, days in result {
    every day in days {
      pair == (before.version_on(line, day), after.version_on(line, day))
    }
  }

  var pairs: Pairs = Map()
  for (from, to), days in by_sets {
    pairs.get_or_insert((before.version(line, from), after.version(line, to)), []).extend(days)
  }

  pairs
}

fn add(edit found: Differences, difference: Difference, days: [Day]) {
  claim every line: Text {
    every day: Day {
      lists(found, line, day)
        == (lists(old found, line, day) or (line == difference.line and days.has(day)))
    }
  }

  found.get_or_insert(difference, []).extend(days)
}

// Each pair of versions is compared only once, however many days have it.
fn add_line(
  edit found: Differences,
  line: Text,
  before: DayFolders,
  after: DayFolders,
  by_sets: Pairs,
) {
  proved require are_by_sets(by_sets, before, after) and are_true(found, before, after)
  claim are_true(found, before, after)
  claim every other: Text {
    every day: Day {
      lists(found, other, day)
        == (lists(old found, other, day)
          or (other == line
            and has_day(by_sets, day)
            and before.file(line, day) != after.file(line, day)))
    }
  }

  pairs = group_by_versions(line, before, after, by_sets)
  for pair, days in pairs {
    invariant are_true(found, before, after)
    invariant every other: Text {
      every day: Day {
        lists(found, other, day)
          == (lists(old found, other, day)
            or (other == line
              and before.file(line, day) != after.file(line, day)
              and any done, alike in pairs { not _rest.has(done) and alike.has(day) }))
      }
    }

    (from, to) = (before.contents(pair.0), after.contents(pair.1))
    prove every day in days {
      from == before.file(line, day) and to == after.file(line, day)
    }

    if line_files.compare(line, from, to) is some(difference) { add(edit found, difference, days) }
  }
}

// The result is ordered by line, and then by first day.
pub fn compare(before: DayFolders, after: DayFolders, skipped: Set<Day>) -> Differences {
  claim are_true(result, before, after)

  // A line is listed on exactly the days when its file differs, but for the skipped ones.
  claim every line: Text {
    every day: Day {
      lists(result, line, day)
        == (not skipped.has(day) and before.file(line, day) != after.file(line, day))
    }
  }

  by_sets = group_by_sets(before, after, skipped)
  lines = Set.of(before.lines() + after.lines()).keys().sorted()
  var found: Differences = Map()
  for at, line in lines {
    invariant every done: Text {
      every day: Day {
        lists(found, done, day)
          == (lines[..at].has(done)
            and has_day(by_sets, day)
            and before.file(done, day) != after.file(done, day))
      }
    }

    add_line(edit found, line, before, after, by_sets)
  }

  found
}
