// The folders in sets/, each of which has one read-only file for each running line.
import file_details
import io
import ./daily_sets { DailySet }
import ./network { Network }
import ./outcome { Assignment }
import ./plan { Plan }
import ./timetable

pub const folder = "sets"

// A set is only ever incomplete under one of these names, to which no day links.
const draft = "sets/.draft"
const trash = "sets/.trash"

const read_only = 0o444

fn file_name(assignment: Assignment) -> Text { "{assignment.line}.txt" }

// Returns none if `build` gives no line's file this name.
pub fn line_of(name: Str) -> Text? {
  line = try name.strip_suffix(".txt")
  if timetable.parse_line_name(line) == line { line } else { none }
}

// `checked` has the inodes that were found right, so that a file which sets share is read only
// once.
fn is_intact(
  top: io.Folder,
  network: Network,
  set: DailySet,
  edit checked: Set<(Assignment, Int)>,
) -> Bool {
  path = "{folder}/{set.name}"
  if top.stat(path)?.kind != :folder { return false }
  entries = top.list(path)
  stats = Map.of(
    entries.filter(entry => not entry.name.starts_with(".")),
    entry => (entry.name, entry.stat),
  )
  if stats.size != set.assignments.size { return false }

  for each in set.assignments {
    stat = stats.get(file_name(each)) else return false
    if stat.kind is not :file { return false }
    if checked.has((each, stat.inode)) { continue }
    if top.read("{path}/{file_name(each)}") != daily_sets.extract(network, each).bytes {
      return false
    }

    checked.add((each, stat.inode))
  }

  true
}

// Returns those of `names` that `provide` would build or rebuild.
pub fn needing_repair(
  top: io.Folder,
  network: Network,
  sets: [DailySet],
  names: Set<Text>,
) -> List<Text> {
  var checked = Set<(Assignment, Int)>(), found = List<Text>()
  for set in sets {
    if names.has(set.name) and not is_intact(top, network, set, edit checked) {
      found.push(set.name)
    }
  }

  found
}

// Returns the plan's sets. One that's named in `untouchable` and needs repair is left as it is, and
// planned under another name.
pub fn sets_sparing(
  top: io.Folder,
  network: Network,
  plan: Plan,
  untouchable: Set<Text>,
) -> List<DailySet> {
  proved require plan.decides_every_day(network)
  claim if succeeds {
    daily_sets.are_right(network, result, plan.span) and daily_sets.are_shared(network, result)
  }

  var spared = List<Text>()
  loop {
    sets = daily_sets.of_plan(network, plan, reserved: spared)
    damaged = needing_repair(top, network, sets, untouchable)
    if damaged.is_empty() { return sets }
    spared.append(damaged)
  }
}

fn discard(top: io.Folder, name: Str) {
  claim before io.Folder.rename(_, from, to, _, _) { from == "sets/{name}" and to == "sets/.trash" }
  claim before io.Folder.remove_tree(_, path, _) { path == "sets/.trash" }
  claim never uses files except [io.Folder.rename, io.Folder.remove_tree]

  top.rename("{folder}/{name}", trash)
  top.remove_tree(trash)
}

// Days may link to an old folder of this name, so the two change places in one step. On a disk
// that can't do that, such as NFS, the name is missing for a moment.
fn publish_draft(top: io.Folder, name: Str) {
  // Deleting can be slow or fail, so it waits until the new folder is in place.
  claim before io.Folder.remove_tree(_, _, _) {
    io.Folder.swap returned true
      or any io.Folder.rename(_, from, _, _, _) returned _ { from == draft }
  }

  path = "{folder}/{name}"
  if not top.exists(path) {
    top.rename(draft, path)
  } else if top.swap(draft, path) {
    top.remove_tree(draft)
  } else {
    top.rename(path, trash)
    top.rename(draft, path)
    top.remove_tree(trash)
  }
}

// Most lines are the same in most sets, so each extract is written once and then hard-linked.
// `written` only has this run's files, since Linux refuses a link to another user's read-only file.
fn build(top: io.Folder, network: Network, set: DailySet, edit written: Map<Assignment, Text>) {
  path = "{folder}/{set.name}"
  top.make_folders(draft)
  for each in set.assignments {
    name = file_name(each)
    if written.get(each) is some(original) {
      file_details.make_hard_link_in(top, original, "{draft}/{name}")
    } else {
      top.save_new("{draft}/{name}", daily_sets.extract(network, each), mode: read_only)
      written[each] = "{path}/{name}"
    }
  }

  top.sync(draft)
  publish_draft(top, set.name)
}

spec fn is_inside(path: Str) -> Bool { path.starts_with("sets/") }

spec fn was_found_intact(set: DailySet) -> Bool {
  any is_intact(_, _, found, _) returned true { found == set }
}

spec fn was_built(set: DailySet) -> Bool {
  any build(_, _, built, _) returned _ { built == set }
}

// Builds the sets that are missing, and rebuilds those that somebody has changed by hand.
pub fn provide(top: io.Folder, network: Network, sets: [DailySet]) {
  claim if succeeds {
    every set in sets { was_found_intact(set) or was_built(set) }
  }

  // It changes nothing outside sets/, so no dated link and no timetable.
  claim before io.Folder.make_folders(_, path, _, _) { path == "sets" or is_inside(path) }
  claim before io.Folder.save_new(_, path, _, _, _) { is_inside(path) }
  claim before file_details.make_hard_link_in(_, _, path) { is_inside(path) }
  claim before io.Folder.rename(_, from, to, _, _) { is_inside(from) and is_inside(to) }
  claim before io.Folder.swap(_, from, to, _) { is_inside(from) and is_inside(to) }
  claim before io.Folder.remove_tree(_, path, _) { is_inside(path) }
  claim never uses files except [
    files.read,
    io.Folder.sync,
    io.Folder.make_folders,
    io.Folder.save_new,
    file_details.make_hard_link_in,
    io.Folder.rename,
    io.Folder.swap,
    io.Folder.remove_tree,
  ]

  top.make_folders(folder)

  // An earlier run may have stopped between swapping a folder out and syncing that.
  top.sync(folder)
  top.remove_tree(draft)
  top.remove_tree(trash)
  var checked = Set<(Assignment, Int)>(), lacking = List<DailySet>()
  for at, set in sets {
    invariant every done in sets[..at] { was_found_intact(done) or lacking.has(done) }

    if not is_intact(top, network, set, edit checked) { lacking.push(set) }
  }

  var written = Map<Assignment, Text>()
  for at, set in lacking {
    invariant every done in lacking[..at] { was_built(done) }

    build(top, network, set, edit written)
  }

  top.sync(folder)
}

// Each edit to a timetable makes new sets, so the ones that it replaces would pile up.
pub fn remove_unused(top: io.Folder, linked: Set<Text>) {
  claim before discard(_, name) { not linked.has(name) }
  claim never uses files except [files.read, discard]

  for name in top.list_names(folder) {
    if daily_sets.is_set_name(name) and not linked.has(name) { discard(top, name) }
  }
}
