// What the days' folders hold, either as they're published or as they're planned.
import ./calendar { Day }
import ./daily_sets { DailySet }
import ./line_files { Difference }
import ./network { Network }
import ./outcome { Assignment }

// A position in a DayFolders' files.
pub type Version = Size

// Most days have the same files, so each is kept only once. A day that isn't here is empty.
pub data DayFolders {
  files: List<List<u8>> = [],
  sets: List<Map<Text, Version>> = [],  // each by the line's name
  days: Map<Day, Size> = Map(),         // a position in `sets`
}

fn DayFolders.version(self, line: Text, set: Size?) -> Version? { @sets[try set].get(line) }

fn DayFolders.contents(self, version: Version?) -> List<u8>? { @files[try version] }

// What `apply` would publish.
pub fn of_sets(network: Network, sets: [DailySet]) -> DayFolders {
  var folders = DayFolders {}, versions = Map<Assignment, Version>()
  for at, set in sets {
    for day in set.days { folders.days[day] = at }
    folders.sets.push(
      Map.of(set.assignments, each => (each.line, versions.get_or_insert(each, versions.size)))
    )
  }

  folders.files = versions.map((each, _) => daily_sets.extract(network, each).into_bytes())
  folders
}

// The days on which each difference is found.
pub type Differences = Map<Difference, List<Day>>

// Days by what they have before and after, which is a set or a version.
type Pairs = Map<(Size?, Size?), List<Day>>

fn by_versions(line: Text, before: DayFolders, after: DayFolders, by_sets: Pairs) -> Pairs {
  var pairs: Pairs = Map()
  for (from, to), days in by_sets {
    pairs.get_or_insert((before.version(line, from), after.version(line, to)), []).extend(days)
  }

  pairs
}

// Each pair of versions is compared only once, however many days have it.
fn add_line(
  edit found: Differences,
  line: Text,
  before: DayFolders,
  after: DayFolders,
  by_sets: Pairs,
) {
  for (from, to), days in by_versions(line, before, after, by_sets) {
    if line_files.compare(line, before.contents(from), after.contents(to)) is some(difference) {
      found.get_or_insert(difference, []).extend(days)
    }
  }
}

// The result is ordered by line, and then by first day.
pub fn compare(before: DayFolders, after: DayFolders, skipped: Set<Day>) -> Differences {
  var lines = Set<Text>(), days = Set.of(before.days.keys() + after.days.keys())
  for set in before.sets { lines.extend(set.keys()) }
  for set in after.sets { lines.extend(set.keys()) }
  compared = days.keys().filter(day => not skipped.has(day)).sorted()
  by_sets = compared.group_by(day => (before.days.get(day), after.days.get(day)))

  var found: Differences = Map()
  for line in lines.keys().sorted() { add_line(edit found, line, before, after, by_sets) }
  found
}
