// The dated links in days/, such as 2027-03-06, each of which leads to a set.
import file_details
import io
import ./calendar { Day }
import ./daily_sets { DailySet }
import ./set_folders

const folder = "days"
const draft = "days/.draft"

// Without a target, the day's link is removed.
pub data Change { day: Day, target: Text? }

pub data NotALink { path: Text }

fn target_of(top: io.Folder, path: Str) -> Text {
  file_details.link_target_in(top, path).utf8_lossy()
}

// Returns each link's target. A file or a folder in the place of a remaining day's link is
// somebody's own work, so it's refused and never replaced.
pub fn read_targets(top: io.Folder, first_day: Day) -> Map<Day, Text> {
  var targets = Map<Day, Text>()
  entries = top.list(folder) catch io.Error { reason: :missing, .. } { return targets }
  for entry in entries {
    day = calendar.parse_day(entry.name) else continue
    path = "{folder}/{entry.name}"
    if entry.stat.kind is :link {
      targets[day] = target_of(top, path)
    } else if day >= first_day {
      fail NotALink { path: top.name_of(path) }
    }
  }

  targets
}

fn wanted_targets(sets: [DailySet]) -> Map<Day, Text> {
  var targets = Map<Day, Text>()
  for set in sets {
    for day in set.days { targets[day] = "../{set_folders.folder}/{set.name}" }
  }

  targets
}

pub fn changes(current: Map<Day, Text>, sets: [DailySet], first_day: Day) -> List<Change> {
  proved require every set in sets {
    every day in set.days { day >= first_day }
  }

  // The links of past days are left alone.
  claim every change in result { change.day >= first_day }

  wanted = wanted_targets(sets)
  var found = List<Change>()
  for day, _ in current {
    if day >= first_day and not wanted.has(day) { found.push(Change { day, target: none }) }
  }

  for day, target in wanted {
    if current.get(day) != target { found.push(Change { day, target }) }
  }

  found
}

// A link is replaced by a rename, so a reader always finds either the old set or the new one.
pub fn apply(top: io.Folder, pending: [Change]) {
  top.make_folders(folder)
  top.remove(draft)
  for change in pending {
    path = "{folder}/{calendar.date(change.day)}"
    if change.target is some(target) {
      file_details.make_symlink_below(top, draft, target)
      top.rename(draft, path, durable: false)
    } else {
      top.remove(path, durable: false)
    }
  }

  top.sync(folder)
}

// Returns every name in every link's target, so a set is also kept for a link that was made by
// hand.
pub fn linked_names(top: io.Folder) -> Set<Text> {
  var names = Set<Text>()
  for entry in top.list(folder) {
    if entry.stat.kind is not :link { continue }
    target = target_of(top, "{folder}/{entry.name}")
    for name in target.split('/') { names.add(name) }
  }

  names
}
