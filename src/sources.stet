// The schedulers' own files, in timetables/.
import io
import ./timetable { Timetable }

const folder = "timetables"

// Hidden files and editors' backups are skipped. Anything else has to be a timetable, since a
// change that was silently left out would publish the wrong trains.
fn is_skipped(name: Str) -> Bool { name.starts_with(".") or name.ends_with("~") }

pub fn load(top: io.Folder) -> List<Timetable> {
  top.list_names(folder)
    .filter(name => not is_skipped(name))
    .map(name => timetable.parse(name, top.read_text("{folder}/{name}")))
}
