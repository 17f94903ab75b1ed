// Reads and changes the dated links in days/, such as 2027-03-06, each of which leads to a set. It
// deals only with their text, and routes.stet follows them.
import file_details
import io
import system
import ../calendar { Day, Span }
import ../daily_sets { DailySet }
import ../set_folders

pub const folder = "days"
const draft = "days/.draft"

// Without a target, the day's link is removed.
pub data Change { day: Day, target: Text? }

pub data NotALink { path: Text }

// The text of the links that `apply` makes to this set.
pub fn target_for(set_name: Str) -> Text { "../{set_folders.folder}/{set_name}" }

pub fn read_target(top: io.Folder, path: Str) -> Text {
  system.decode_file_name(file_details.link_target_in(top, path))
}

// Returns each dated link's target. A file or a folder in the place of a link in the span is
// somebody's own work, so it's refused and never replaced.
pub fn read_targets(top: io.Folder, span: Span) -> Map<Day, Text> {
  var targets = Map<Day, Text>()
  entries = top.list(folder) catch io.Error { reason: :missing, .. } { return targets }
  for entry in entries {
    day = calendar.parse_day(entry.name) else continue
    path = "{folder}/{entry.name}"
    if entry.stat.kind is :link {
      targets[day] = read_target(top, path)
    } else if span.has(day) {
      fail NotALink { path: top.name_of(path) }
    }
  }

  targets
}

// Unlike `read_targets`, this also has those of links that aren't named by a date.
pub fn read_all_targets(top: io.Folder) -> Set<Text> {
  links = top.list(folder).filter(entry => entry.stat.kind is :link)
  Set.of(links.map(link => read_target(top, "{folder}/{link.name}")))
}

// Links with the same text lead to the same place, so only one of them has to be followed.
pub fn days_by_target(targets: Map<Day, Text>) -> Map<Text, List<Day>> {
  targets.keys().group_by(day => targets[day])
}

// A day that's in a set leads to that set, and any other day has no link.
pub spec fn is_wanted(sets: [DailySet], day: Day, target: Text?) -> Bool {
  if target is some(path) {
    any set in sets { set.days.has(day) and path == "../sets/{set.name}" }
  } else {
    every set in sets { not set.days.has(day) }
  }
}

fn wanted_targets(sets: [DailySet]) -> Map<Day, Text> {
  claim every day: Day { is_wanted(sets, day, result.get(day)) }

  var targets = Map<Day, Text>()
  for set in sets {
    target = target_for(set.name)
    spec earlier = targets
    for done, day in set.days {
      invariant every other: Day {
        targets.get(other) == if set.days[..done].has(other) { target } else { earlier.get(other) }
      }

      targets[day] = target
    }
  }

  targets
}

// After these changes, in any order, each link in the span is right and every other is as it was.
pub spec fn make_right(
  pending: [Change],
  current: Map<Day, Text>,
  sets: [DailySet],
  span: Span,
) -> Bool {
  opaque

  every change in pending {
    span.has(change.day) and is_wanted(sets, change.day, change.target)
  }
    and every day: Day {
      not span.has(day)
        or is_wanted(sets, day, current.get(day))
        or any change in pending { change.day == day }
    }
}

pub fn changes(current: Map<Day, Text>, sets: [DailySet], span: Span) -> List<Change> {
  proved require every set in sets {
    every day in set.days { span.has(day) }
  }

  // The links of past days, and of later ones, are left alone.
  claim every change in result { span.has(change.day) }
  claim make_right(result, current, sets, span)

  wanted = wanted_targets(sets)
  var found = List<Change>()
  for day, _ in current {
    if span.has(day) and not wanted.has(day) { found.push(Change { day, target: none }) }
  }

  for day, target in wanted {
    if current.get(day) != target { found.push(Change { day, target }) }
  }

  found
}

// Leads each of these days to its set, whatever link it has.
pub fn relink(days: [Day], sets: [DailySet]) -> List<Change> {
  claim every change in result {
    days.has(change.day) and is_wanted(sets, change.day, change.target)
  }

  claim every day in days {
    any change in result { change.day == day }
  }

  wanted = wanted_targets(sets)
  days.map(day => Change { day, target: wanted.get(day) })
}

pub fn unlink(days: [Day]) -> List<Change> { days.map(day => Change { day, target: none }) }

fn clear_draft(top: io.Folder) {
  claim before io.Folder.remove(_, path, _) { path == draft }
  claim never uses files except [io.Folder.make_folders, io.Folder.remove]

  top.make_folders(folder)
  top.remove(draft)
}

// A link is replaced by a rename, so a reader always finds either the old set or the new one.
fn make(top: io.Folder, change: Change) {
  claim before file_details.make_symlink_below(_, at, to) { at == draft and change.target == to }
  claim before io.Folder.rename(_, from, to, _, _) {
    from == draft
      and to == "days/{calendar.date(change.day)}"
      and file_details.make_symlink_below returned _
  }

  claim before io.Folder.remove(_, removed, _) {
    change.target is none and removed == "days/{calendar.date(change.day)}"
  }

  claim if succeeds { io.Folder.rename returned _ or io.Folder.remove returned _ }
  claim never uses files except [
    file_details.make_symlink_below,
    io.Folder.rename,
    io.Folder.remove,
  ]

  path = "{folder}/{calendar.date(change.day)}"
  if change.target is some(target) {
    file_details.make_symlink_below(top, draft, target)
    top.rename(draft, path, durable: false)
  } else {
    top.remove(path, durable: false)
  }
}

fn make_all(top: io.Folder, pending: [Change], syncs_each: Bool) {
  clear_draft(top)
  for change in pending {
    make(top, change)
    if syncs_each { top.sync(folder) }
  }
}

pub fn apply(top: io.Folder, pending: [Change]) {
  // It makes all of these changes, and no others.
  claim before make(_, change) { pending.has(change) }
  claim if succeeds {
    every change in pending {
      any make(_, made) returned _ { made == change }
    }
  }

  claim never uses files except [make, clear_draft, io.Folder.sync]

  make_all(top, pending, syncs_each: false)
  top.sync(folder)
}

// Like `apply`, but even a power cut keeps the changes in order.
pub fn apply_in_turn(top: io.Folder, pending: [Change]) {
  claim before make(_, change) { pending.has(change) }
  claim never uses files except [make, clear_draft, io.Folder.sync]

  make_all(top, pending, syncs_each: true)
}

// An earlier run may have stopped between changing a link and syncing that. A power cut could then
// lead the day back to a set that has been repaired since.
pub fn sync(top: io.Folder) {
  claim never uses files except [files.read, io.Folder.sync]

  if top.exists(folder) { top.sync(folder) }
}
