// What each distinct day's folder holds, and what it's called.
import codec
import printf
import sha256
import ./calendar { Day }
import ./network { Network }
import ./outcome { Assignment }
import ./plan { Plan }

const name_bytes = 8

// The name is a hash of the contents, so an edit to a timetable makes a new set, and leaves the
// old one as it was for the past days that link to it.
pub data DailySet { name: Text, assignments: List<Assignment>, days: List<Day> }

// A set holds only the line's own part of the governing file, since the file's other lines may be
// outranked on that day.
pub fn extract(network: Network, assignment: Assignment) -> Text {
  file = network.files[assignment.file]
  service = file.services.get(assignment.line) else panic("a file names the lines that it governs")
  "# from {printf.replace_control_chars(file.name)}\nline {assignment.line}\n{service.trains}"
}

// Blocked days have no set, and nor do days on which no line runs.
pub fn of_plan(network: Network, plan: Plan) -> List<DailySet> {
  claim every set in result { plan.groups.get(:governed(set.assignments)) == set.days }
  claim every i in 0..result.size {
    every j in 0..i { result[j].name != result[i].name }
  }

  var sets = List<DailySet>(), taken = Set<Text>(), digests = Map<Assignment, [u8; 32]>()
  for decided, days in plan.groups {
    invariant every set in sets { taken.has(set.name) }

    if decided is :governed(assignments) and not assignments.is_empty() {
      name = name_of(network, assignments, taken, edit digests)
      taken.add(name)
      sets.push(DailySet { name, assignments, days })
    }
  }

  sets
}

fn name_of(
  network: Network,
  assignments: [Assignment],
  taken: Set<Text>,
  edit digests: Map<Assignment, [u8; 32]>,
) -> Text {
  claim not taken.has(result)

  var hash = sha256.Sha256.new()
  for each in assignments {
    hash.add(digests.get_or_insert_by(each, () => sha256.sha256(extract(network, each))))
  }

  // Two sets hash alike if their files differ only in a part of a name that `extract` replaces.
  var digest = hash.digest()
  loop {
    name = codec.hex(digest[..name_bytes])
    if not taken.has(name) { return name }
    digest = sha256.sha256(digest)
  }
}

pub fn is_set_name(name: Str) -> Bool { codec.from_hex(name)?.size == name_bytes }
