// Reads what's really in the days' folders, whatever has been done to them by hand.
import file_details
import io
import ./calendar { Day, Span }
import ./daily_sets
import ./day_folders { DayFolders, Version }
import ./day_links
import ./set_folders

fn set_paths(top: io.Folder) -> Set<Text> {
  entries = top.list(set_folders.folder) catch io.Error { reason: :missing, .. } { return Set() }
  sets = entries.filter(entry => entry.stat.kind is :folder and daily_sets.is_set_name(entry.name))
  Set.of(sets.map(entry => "{set_folders.folder}/{entry.name}"))
}

// A link that was made by hand may be spelled in any way, so it's followed, which a Folder can't
// do. Returns none if it leads to nothing, out of `dir` or around a loop.
fn destination(dir: Path, day: Day) -> Text? {
  link = "{day_links.folder}/{calendar.date(day)}"
  file_details.resolve_inside_text(dir, link, :follow) catch e {
    if e.reason is :missing | :not_folder | :denied | :invalid { return none }
    fail e
  }
}

data Identity { device: Int, inode: Int }

// Sets share their files by hard links, so each is read only once. Those that different runs wrote
// aren't linked, but are mostly the same, so each is also kept only once.
data Seen {
  by_identity: Map<Identity, Version> = Map(),
  by_contents: Map<List<u8>, Version> = Map(),
}

fn read_set(top: io.Folder, path: Str, edit seen: Seen) -> Map<Text, Version> {
  var versions = Map<Text, Version>()
  for entry in top.list(path) {
    if entry.stat.kind is not :file { continue }
    line = set_folders.line_of(entry.name) else continue
    identity = Identity { device: entry.stat.device, inode: entry.stat.inode }
    if not seen.by_identity.has(identity) {
      contents = top.read("{path}/{entry.name}")
      seen.by_identity[identity] = seen.by_contents.get_or_insert(contents, seen.by_contents.size)
    }

    versions[line] = seen.by_identity[identity]
  }

  versions
}

// Has each day of the span that has a link, even one that leads to no set. `top` is `dir`,
// opened and locked.
pub fn read(dir: Path, top: io.Folder, span: Span) -> DayFolders {
  targets = day_links.read_targets(top, span)
  days = targets.keys().filter(day => span.has(day))
  sets = set_paths(top)
  var folders = DayFolders {}, seen = Seen {}
  for target, linked in days.group_by(day => targets[day]) {
    for day in linked { folders.days[day] = folders.sets.size }

    // The links that `apply` made are read through `top` alone, which is what the lock is on.
    usual = target.strip_prefix("../").map(path => "{path}")
    leads_to = if usual is some(path) and sets.has(path) {
      usual
    } else {
      destination(dir, linked[0])
    }

    if leads_to is some(path) and sets.has(path) {
      folders.sets.push(read_set(top, path, edit seen))
    } else {
      folders.sets.push(Map())
    }
  }

  folders.files = seen.by_contents.keys()
  folders
}
