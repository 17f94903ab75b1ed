// The folders in sets/, each of which has one read-only file for each running line.
import file_details
import io
import ./daily_sets { DailySet }
import ./network { Network }
import ./outcome { Assignment }

pub const folder = "sets"

// A set is only ever incomplete under this name, to which no day links.
const draft = "sets/.draft"

const read_only = 0o444

fn file_name(assignment: Assignment) -> Text { "{assignment.line}.txt" }

// `checked` has the inodes that were found right, so that a file which sets share is read only
// once.
fn is_intact(
  top: io.Folder,
  network: Network,
  set: DailySet,
  edit checked: Set<(Assignment, Int)>,
) -> Bool {
  path = "{folder}/{set.name}"
  entries = top.list(path) catch io.Error { reason: :missing, .. } { return false }
  stats = Map.of(
    entries.filter(entry => not entry.name.starts_with(".")),
    entry => (entry.name, entry.stat),
  )
  if stats.size != set.assignments.size { return false }

  for each in set.assignments {
    stat = stats.get(file_name(each)) else return false
    if stat.kind is not :file { return false }
    if checked.has((each, stat.inode)) { continue }
    if top.read("{path}/{file_name(each)}") != daily_sets.extract(network, each).bytes {
      return false
    }

    checked.add((each, stat.inode))
  }

  true
}

fn discard(top: io.Folder, name: Str) {
  top.rename("{folder}/{name}", draft)
  top.remove_tree(draft)
}

// Most lines are the same in most sets, so each extract is written once and then hard-linked.
// `written` only has this run's files, since Linux refuses a link to another user's read-only file.
fn build(top: io.Folder, network: Network, set: DailySet, edit written: Map<Assignment, Text>) {
  path = "{folder}/{set.name}"
  top.make_folders(draft)
  for each in set.assignments {
    name = file_name(each)
    if written.get(each) is some(original) {
      file_details.make_hard_link_in(top, original, "{draft}/{name}")
    } else {
      top.save_new("{draft}/{name}", daily_sets.extract(network, each), mode: read_only)
      written[each] = "{path}/{name}"
    }
  }

  top.sync(draft)
  top.rename(draft, path)
}

// Builds the sets that are missing, and rebuilds those that somebody has changed by hand.
pub fn provide(top: io.Folder, network: Network, sets: [DailySet]) {
  top.make_folders(folder)
  top.remove_tree(draft)
  var checked = Set<(Assignment, Int)>(), lacking = List<DailySet>()
  for set in sets {
    if not is_intact(top, network, set, edit checked) { lacking.push(set) }
  }

  var written = Map<Assignment, Text>()
  for set in lacking {
    if top.exists("{folder}/{set.name}") { discard(top, set.name) }
    build(top, network, set, edit written)
  }

  top.sync(folder)
}

// Each edit to a timetable makes new sets, so the ones that it replaces would pile up.
pub fn remove_unused(top: io.Folder, linked: Set<Text>) {
  claim before discard(_, name) { not linked.has(name) }

  for name in top.list_names(folder) {
    if daily_sets.is_set_name(name) and not linked.has(name) { discard(top, name) }
  }
}
