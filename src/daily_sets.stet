// What each distinct day's folder holds, and what it's called.
import codec
import printf
import sha256
import ./calendar { Day, Span }
import ./day_groups { Groups }
import ./network { Network }
import ./outcome { Assignment }
import ./plan { Plan }

const name_bytes = 8

// The name is a hash of the contents, so an edit to a timetable makes a new set, and leaves the
// old one as it was for the past days that link to it.
pub data DailySet { name: Text, assignments: List<Assignment>, days: List<Day> }

// A set holds only the line's own part of the governing file, since the file's other lines may be
// outranked on that day.
pub fn extract(network: Network, assignment: Assignment) -> Text {
  file = network.files[assignment.file]
  service = file.services.get(assignment.line) else panic("a file names the lines that it governs")
  "# from {printf.replace_control_chars(file.name)}\nline {assignment.line}\n{service.trains}"
}

// Each day of the span that gets a folder is in a set, which has the files that govern it. No other
// day is.
pub spec fn are_right(network: Network, sets: [DailySet], span: Span) -> Bool {
  every set in sets {
    every day in set.days {
      span.has(day)
        and outcome.gets_folder(network, day)
        and outcome.is_right(network, :governed(set.assignments), day)
    }
  }
    and every day: Day {
      if span.has(day) and outcome.gets_folder(network, day) {
        any set in sets { set.days.has(day) }
      }
    }
}

// Identical days have the same folder, and different days never do.
pub spec fn are_shared(network: Network, sets: [DailySet]) -> Bool {
  every a in sets {
    every b in sets {
      every a_day in a.days {
        every b_day in b.days {
          (a.name == b.name) == outcome.are_identical(network, a_day, b_day)
        }
      }
    }
  }
}

// Each governed group in which a line runs has one set, with a name of its own.
spec fn match_groups(sets: [DailySet], groups: Groups) -> Bool {
  every set in sets {
    set.assignments.size > 0 and groups.get(:governed(set.assignments)) == set.days
  }
    and every decided, days in groups {
      if decided is :governed(assignments) and assignments.size > 0 {
        any set in sets { set.days == days }
      }
    }
    and every i in 0..sets.size {
      every j in 0..i {
        sets[j].name != sets[i].name and sets[j].assignments != sets[i].assignments
      }
    }
}

proof fn matching_sets_are_right(network: Network, plan: Plan, sets: [DailySet]) {
  require plan.decides_every_day(network), match_groups(sets, plan.groups)
  claim are_right(network, sets, plan.span)

  prove every decided, days in plan.groups {
    every day in days {
      outcome.gets_folder(network, day)
        == (decided is :governed(assignments) and assignments.size > 0)
    }
  } by {
    outcome.folder_if_governed(network, decided, day)
  }
}

proof fn matching_sets_are_shared(network: Network, plan: Plan, sets: [DailySet]) {
  require plan.decides_every_day(network), match_groups(sets, plan.groups)
  claim are_shared(network, sets)
}

// Blocked days have no set, and nor do days on which no line runs. No set gets a reserved name.
pub fn of_plan(network: Network, plan: Plan, reserved: [Text] = []) -> List<DailySet> {
  proved require plan.decides_every_day(network)
  claim match_groups(result, plan.groups)
  claim are_right(network, result, plan.span) and are_shared(network, result)

  var sets = List<DailySet>(), taken = Set.of(reserved), digests = Map<Assignment, [u8; 32]>()
  for decided, days in plan.groups {
    invariant every set in sets {
      taken.has(set.name) and not _rest.has(:governed(set.assignments))
    }

    if decided is :governed(assignments) and not assignments.is_empty() {
      name = name_of(network, assignments, taken, edit digests)
      taken.add(name)
      sets.push(DailySet { name, assignments, days })
    }
  }

  proof matching_sets_are_right(network, plan, sets)
  proof matching_sets_are_shared(network, plan, sets)
  sets
}

fn name_of(
  network: Network,
  assignments: [Assignment],
  taken: Set<Text>,
  edit digests: Map<Assignment, [u8; 32]>,
) -> Text {
  claim not taken.has(result)

  var hash = sha256.Sha256.new()
  for each in assignments {
    hash.add(digests.get_or_insert_by(each, () => sha256.sha256(extract(network, each))))
  }

  // The name may be reserved, for a damaged set that has to stay as it is. More rarely, another set
  // has it, since their files differ only in a part of a name that `extract` replaces. Hashing
  // again gives a name that the next run will find too.
  var digest = hash.digest()
  loop {
    name = codec.hex(digest[..name_bytes])
    if not taken.has(name) { return name }
    digest = sha256.sha256(digest)
  }
}

pub fn is_set_name(name: Str) -> Bool { codec.from_hex(name)?.size == name_bytes }
