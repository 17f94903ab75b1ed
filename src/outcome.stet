// Decides one operating day: which file governs each line, or why the day is blocked.
import ./calendar { Day }
import ./network { FileId, Network }

pub data Assignment { line: Text, file: FileId }

pub data Clash { line: Text, files: List<FileId> }

// A companion that a governing file requires, and that doesn't apply.
pub data Shortfall { file: FileId, companion: Text, reason: Absence }

pub type Absence = no_such_file | not_in_calendar | displaced(line: Text)

pub type Outcome =
  | governed(List<Assignment>)  // It's empty if no line runs.
  | blocked(clashes: List<Clash>, shortfalls: List<Shortfall>)

spec fn is_idle(network: Network, line: Text, day: Day) -> Bool {
  every id in 0..network.files.size { not network.covers(id, line, day) }
}

// The line runs, but no file outranks all the others.
spec fn is_contested(network: Network, line: Text, day: Day) -> Bool {
  any a in 0..network.files.size {
    any b in 0..network.files.size {
      a != b and network.leads(a, line, day) and network.leads(b, line, day)
    }
  }
}

// Each running line is listed once, with the file that governs it, and no other line is listed.
spec fn is_complete(network: Network, assignments: [Assignment], day: Day) -> Bool {
  every each in assignments { network.governs(each.file, each.line, day) }
    and every i in 0..assignments.size {
      every j in 0..i { assignments[j].line != assignments[i].line }
    }
    and every file in network.files {
      every line, _ in file.services {
        if file.calendar.has(day) {
          any each in assignments { each.line == line }
        }
      }
    }
}

spec fn is_in_order(assignments: [Assignment]) -> Bool {
  assignments.strictly_sorted((a, b) => a.line < b.line)
}

// There's a file of this name, and it governs all of its lines.
spec fn applies(network: Network, name: Text, day: Day) -> Bool {
  network.find(name) is some(id)
    and network.files[id].calendar.has(day)
    and every line, _ in network.files[id].services { network.governs(id, line, day) }
}

spec fn has_companions(network: Network, id: Int, day: Day) -> Bool {
  0 <= id < network.files.size
    and every name in network.files[id].companions { applies(network, name, day) }
}

type Ruling = idle | governed(FileId) | contested(List<FileId>)

fn rule_on(network: Network, line: Text, day: Day) -> Ruling {
  claim if result is :idle { is_idle(network, line, day) }
  claim if result is :governed(id) { network.governs(id, line, day) }
  claim if result is :contested(_) { is_contested(network, line, day) }
  claim every id in 0..network.files.size {
    if network.governs(id, line, day) { result is :governed(file) and file == id }
  }

  leaders = network.leaders(line, day)
  match leaders {
    [] => :idle
    [file] => :governed(file)
    else => :contested(leaders)
  }
}

fn assign(network: Network, day: Day) -> (List<Assignment>, List<Clash>) {
  claim if result.1.is_empty() { is_complete(network, result.0, day) }
  claim every each in result.0 { network.governs(each.file, each.line, day) }
  claim every clash in result.1 { is_contested(network, clash.line, day) }
  claim is_in_order(result.0)

  var assignments = List<Assignment>(), clashes = List<Clash>()
  for line, _ in network.lines {
    invariant every each in assignments { not _rest.has(each.line) }
    invariant every each in assignments {
      every later, _ in network.lines {
        if _rest.has(later) { each.line < later }
      }
    }

    invariant every done, _ in network.lines {
      _rest.has(done)
        or not clashes.is_empty()
        or is_idle(network, done, day)
        or any each in assignments { each.line == done }
    }

    match rule_on(network, line, day) {
      :idle => {}
      :governed(file) => assignments.push(Assignment { line, file })
      :contested(files) => clashes.push(Clash { line, files })
    }
  }

  (assignments, clashes)
}

fn absence(network: Network, companion: Text, day: Day) -> Absence? {
  claim (result is none) == applies(network, companion, day)

  id = network.find(companion) else return :no_such_file
  if not network.files[id].calendar.has(day) { return :not_in_calendar }
  for line, _ in network.files[id].services {
    if rule_on(network, line, day) != :governed(id) { return :displaced(line) }
  }

  none
}

spec fn are_true(absences: Map<Text, Absence?>, network: Network, day: Day) -> Bool {
  every name, found in absences { (found is none) == applies(network, name, day) }
}

// A companion that applies is among the governing files, so its own companions are checked too.
fn find_shortfalls(network: Network, governing: [FileId], day: Day) -> List<Shortfall> {
  proved require every file in governing { file < network.files.size }
  claim if result.is_empty() {
    every file in governing { has_companions(network, file, day) }
  }

  claim every each in result {
    governing.has(each.file) and not has_companions(network, each.file, day)
  }

  // Many lines may require the same large companion, so each is checked only once.
  var shortfalls = List<Shortfall>(), absences = Map<Text, Absence?>()
  for file in governing {
    invariant are_true(absences, network, day)

    for companion in network.files[file].companions {
      found = absences.get_or_insert_by(companion, () => absence(network, companion, day))
      if found is some(reason) {
        shortfalls.push_unique(Shortfall { file, companion, reason })
      }
    }
  }

  shortfalls
}

pub spec fn is_right(network: Network, decided: Outcome, day: Day) -> Bool {
  match decided {
    // Each running line has exactly one file, and no change appears without its companions.
    :governed(assignments) => is_complete(network, assignments, day)
      and is_in_order(assignments)
      and every each in assignments { has_companions(network, each.file, day) }
    // No day is blocked without a reason, and each reason is true.
    :blocked(clashes, shortfalls) => clashes.size + shortfalls.size > 0
      and every clash in clashes { is_contested(network, clash.line, day) }
      and every each in shortfalls {
        not has_companions(network, each.file, day)
          and any line: Text { network.governs(each.file, line, day) }
      }
  }
}

// Neither a tie nor a missing companion blocks the day.
pub spec fn is_clear(network: Network, day: Day) -> Bool {
  every line: Text { not is_contested(network, line, day) } and every id in 0..network.files.size {
    every line: Text {
      if network.governs(id, line, day) { has_companions(network, id, day) }
    }
  }
}

// Some line runs, and the day isn't blocked.
pub spec fn gets_folder(network: Network, day: Day) -> Bool {
  any line: Text { not is_idle(network, line, day) } and is_clear(network, day)
}

pub proof fn clear_if_governed(network: Network, decided: Outcome, day: Day) {
  require is_right(network, decided, day)
  claim is_clear(network, day) == (decided is :governed(_))
}

pub proof fn folder_if_governed(network: Network, decided: Outcome, day: Day) {
  require is_right(network, decided, day)
  claim gets_folder(network, day) == (decided is :governed(assignments) and assignments.size > 0)

  if decided is :governed(assignments) { lists_governors(network, assignments, day) }
}

// Each line has the same governing file on both days, or none on either.
pub spec fn are_identical(network: Network, a: Day, b: Day) -> Bool {
  every line: Text {
    every id in 0..network.files.size {
      network.governs(id, line, a) == network.governs(id, line, b)
    }
  }
}

// A day's assignments are exactly the lines and the files that govern them.
proof fn lists_governors(network: Network, assignments: [Assignment], day: Day) {
  require is_complete(network, assignments, day)
  claim every each: Assignment {
    assignments.has(each) == network.governs(each.file, each.line, day)
  }
}

pub proof fn equal_if_identical(network: Network, a: Outcome, a_day: Day, b: Outcome, b_day: Day) {
  require is_right(network, a, a_day), is_right(network, b, b_day)
  claim if a is :governed(_) and b is :governed(_) {
    (a == b) == are_identical(network, a_day, b_day)
  }

  if a is :governed(on_a) and b is :governed(on_b) {
    // Identical days have the same assignments, and those can only be sorted in one way.
    lists_governors(network, on_a, a_day)
    lists_governors(network, on_b, b_day)  // The argument is the same for both days.
    if are_identical(network, a_day, b_day) {
      same_members_sorted(on_a, on_b, (x, y) => x.line < y.line)
    }
  }
}

pub fn decide(network: Network, day: Day) -> Outcome {
  claim is_right(network, result, day)

  // A tie blocks the day.
  claim every line: Text {
    if is_contested(network, line, day) { result is :blocked(_, _) }
  }

  (assignments, clashes) = assign(network, day)
  shortfalls = find_shortfalls(network, assignments.map(each => each.file), day)
  if clashes.is_empty() and shortfalls.is_empty() {
    :governed(assignments)
  } else {
    :blocked(clashes, shortfalls)
  }
}
