// Reads what's really in the days' folders, whatever has been done to them by hand.
import io
import ./calendar { Span }
import ./daily_sets
import ./day_folders { DayFolders, Version }
import ./links/day_links
import ./links/routes
import ./set_folders

// Each set's path, by the text of the links that `apply` makes to it.
fn set_paths(top: io.Folder) -> Map<Text, Text> {
  entries = top.list(set_folders.folder) catch io.Error { reason: :missing, .. } { return Map() }
  sets = entries.filter(entry => entry.stat.kind is :folder and daily_sets.is_set_name(entry.name))
  Map.of(sets, entry => (day_links.target_for(entry.name), "{set_folders.folder}/{entry.name}"))
}

data Identity { device: Int, inode: Int }

// Sets share their files by hard links, so each is read only once. Those that different runs wrote
// aren't linked, but are mostly the same, so each is also kept only once.
data Seen {
  by_identity: Map<Identity, Version> = Map(),
  by_contents: Map<List<u8>, Version> = Map(),
}

fn read_set(top: io.Folder, path: Str, edit seen: Seen) -> Map<Text, Version> {
  var versions = Map<Text, Version>()
  for entry in top.list(path) {
    if entry.stat.kind is not :file { continue }
    line = set_folders.line_of(entry.name) else continue
    identity = Identity { device: entry.stat.device, inode: entry.stat.inode }
    if not seen.by_identity.has(identity) {
      contents = top.read("{path}/{entry.name}")
      seen.by_identity[identity] = seen.by_contents.get_or_insert(contents, seen.by_contents.size)
    }

    versions[line] = seen.by_identity[identity]
  }

  versions
}

// Has each day of the span that has a link, even one that leads to no set. `top` is `dir`,
// opened and locked.
pub fn read(dir: Path, top: io.Folder, span: Span) -> DayFolders {
  targets = day_links.read_targets(top, span).filter((day, _) => span.has(day))
  usual = set_paths(top)
  sets = Set.of(usual.values())
  var folders = DayFolders {}, seen = Seen {}
  for target, days in day_links.days_by_target(targets) {
    for day in days { folders.days[day] = folders.sets.size }

    // The links that `apply` made are read through `top` alone, which is what the lock is on.
    leads_to = usual.get(target) else routes.destination(dir, days[0])
    if leads_to is some(path) and sets.has(path) {
      folders.sets.push(read_set(top, path, edit seen))
    } else {
      folders.sets.push(Map())
    }
  }

  folders.files = seen.by_contents.keys()
  folders
}
