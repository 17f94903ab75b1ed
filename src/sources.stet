// The schedulers' own files, in timetables/, and the shelf to which they retire.
import io
import ./network { Network }
import ./plan { Plan }
import ./timetable { Timetable }

const folder = "timetables"
const shelf = "shelf"

pub data EditedMeanwhile {}

// Hidden files and editors' backups are skipped. Anything else has to be a timetable, since a
// change that was silently left out would publish the wrong trains.
fn is_skipped(name: Str) -> Bool { name.starts_with(".") or name.ends_with("~") }

pub fn load(top: io.Folder) -> List<Timetable> {
  top.list_names(folder)
    .filter(name => not is_skipped(name))
    .map(name => timetable.parse(name, top.read_text("{folder}/{name}")))
}

// People keep other things on the shelf too, so all but the timetables in plain files are ignored.
// They come in order of name.
pub fn load_shelf(top: io.Folder) -> List<Timetable> {
  if top.stat(shelf)?.kind != :folder { return [] }
  top.list(shelf).filter(entry => entry.stat.kind is :file).filter_map(entry => {
    text = try top.read("{shelf}/{entry.name}").into_text()
    file = timetable.parse(entry.name, text) catch timetable.Mistake(_) { return none }
    file
  })
}

// If the shelf already has the name, the file becomes NAME.2, NAME.3 and so on.
fn move_to_shelf(top: io.Folder, name: Str) {
  claim before io.Folder.rename_new(_, from, to, _, _) {
    from == "timetables/{name}" and to.starts_with("shelf/{name}")
  }

  claim if succeeds { io.Folder.rename_new returned _ }

  var place = "{shelf}/{name}", number = 1
  while top.exists(place) {
    number += 1
    place = "{shelf}/{name}.{number}"
  }

  top.rename_new("{folder}/{name}", place)
}

pub fn shelve(top: io.Folder, network: Network, plan: Plan) {
  proved require plan.retires_safely(network) and plan.retires_fully(network)

  // The files that are moved are the ones that the plan retired, and all of them.
  claim before io.Folder.rename_new(_, from, _, _, _) {
    any id in plan.retired { from == "timetables/{network.files[id].name}" }
  }

  claim if succeeds {
    every id in plan.retired {
      any move_to_shelf(_, name) returned _ { name == network.files[id].name }
    }
  }

  // Nothing is removed or replaced.
  claim never uses files except [
    files.read,
    io.Folder.make_folders,
    io.Folder.rename_new,
    io.Folder.sync_all,
  ]

  // An earlier run may have stopped between moving a file and syncing that.
  if top.exists(shelf) { top.sync_all([shelf, folder]) }
  if plan.retired.is_empty() { return }

  // Editors don't take our lock, and an edit to any file can make another one govern again.
  if load(top) != network.files { fail EditedMeanwhile {} }
  top.make_folders(shelf)
  for id in plan.retired { move_to_shelf(top, network.files[id].name) }
}
