// Decides one operating day: which file governs each line, or why the day is blocked.
import ./calendar { Day }
import ./network { FileId, Network }

pub data Assignment { line: Text, file: FileId }

pub data Clash { line: Text, files: List<FileId> }

pub type Outcome =
  | governed(List<Assignment>)  // It's empty if no line runs.
  | blocked(clashes: List<Clash>)

spec fn is_idle(network: Network, line: Text, day: Day) -> Bool {
  every id in 0..network.files.size { not network.covers(id, line, day) }
}

// The line runs, but no file outranks all the others.
pub spec fn is_contested(network: Network, line: Text, day: Day) -> Bool {
  any a in 0..network.files.size {
    any b in 0..network.files.size {
      a != b and network.leads(a, line, day) and network.leads(b, line, day)
    }
  }
}

// Each running line is listed once, with the file that governs it, and no other line is listed.
pub spec fn is_complete(network: Network, assignments: [Assignment], day: Day) -> Bool {
  every each in assignments { network.governs(each.file, each.line, day) }
    and every i in 0..assignments.size {
      every j in 0..i { assignments[j].line != assignments[i].line }
    }
    and every file in network.files {
      every line, _ in file.services {
        if file.calendar.has(day) {
          any each in assignments { each.line == line }
        }
      }
    }
}

type Ruling = idle | governed(FileId) | contested(List<FileId>)

fn rule_on(network: Network, line: Text, day: Day) -> Ruling {
  claim if result is :idle { is_idle(network, line, day) }
  claim if result is :governed(id) { network.governs(id, line, day) }
  claim if result is :contested(_) { is_contested(network, line, day) }

  leaders = network.leaders(line, day)
  match leaders {
    [] => :idle
    [file] => :governed(file)
    else => :contested(leaders)
  }
}

fn assign(network: Network, day: Day) -> (List<Assignment>, List<Clash>) {
  claim if result.1.is_empty() { is_complete(network, result.0, day) }
  claim every each in result.0 { network.governs(each.file, each.line, day) }
  claim every clash in result.1 { is_contested(network, clash.line, day) }

  var assignments = List<Assignment>(), clashes = List<Clash>()
  for line, _ in network.lines {
    invariant every each in assignments { not _rest.has(each.line) }
    invariant every done, _ in network.lines {
      _rest.has(done)
        or not clashes.is_empty()
        or is_idle(network, done, day)
        or any each in assignments { each.line == done }
    }

    match rule_on(network, line, day) {
      :idle => {}
      :governed(file) => assignments.push(Assignment { line, file })
      :contested(files) => clashes.push(Clash { line, files })
    }
  }

  (assignments, clashes)
}

pub fn decide(network: Network, day: Day) -> Outcome {
  claim if result is :governed(assignments) { is_complete(network, assignments, day) }

  (assignments, clashes) = assign(network, day)
  if clashes.is_empty() { :governed(assignments) } else { :blocked(clashes) }
}
