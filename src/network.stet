// All the timetable files, and which of them governs a line on a day.
import ./calendar { Day }
import ./timetable { Timetable }

// A position in a Network's files.
pub type FileId = Size

pub type Network {
  pub readonly files: List<Timetable>,
  pub readonly lines: Map<Text, List<FileId>>,  // the files that name each line
}
  claim every file in @files {
    every line, _ in file.services { @lines.has(line) }
  }
  claim every line, ids in @lines { is_index(ids, @files, line) }
  claim @lines.keys().strictly_sorted((a, b) => a < b)

spec fn is_rising(ids: [FileId]) -> Bool {
  every i in 0..ids.size {
    every j in 0..i { ids[j] < ids[i] }
  }
}

// The file names the line, and has the day in its calendar.
pub spec fn Network.covers(self, id: Int, line: Text, day: Day) -> Bool {
  0 <= id < @files.size and @files[id].services.has(line) and @files[id].calendar.has(day)
}

// No file that covers the line has a higher priority.
pub spec fn Network.leads(self, id: Int, line: Text, day: Day) -> Bool {
  @covers(id, line, day) and every other in 0..@files.size {
    if @covers(other, line, day) { @files[other].priority <= @files[id].priority }
  }
}

// Every other file that covers the line has a lower priority.
pub spec fn Network.governs(self, id: Int, line: Text, day: Day) -> Bool {
  @covers(id, line, day) and every other in 0..@files.size {
    if other != id and @covers(other, line, day) { @files[other].priority < @files[id].priority }
  }
}

// The ids are those of all the files that name the line, once each.
spec fn is_index(ids: [FileId], files: [Timetable], line: Text) -> Bool {
  is_rising(ids)
    and every id in ids { id < files.size and files[id].services.has(line) }
    and every id, file in files {
      if file.services.has(line) { ids.has(id) }
    }
}

fn files_naming(files: [Timetable], line: Text) -> List<FileId> {
  claim is_index(result, files, line)

  var ids = List<FileId>()
  for id, file in files {
    if file.services.has(line) { ids.push(id) }
  }

  ids
}

fn line_names(files: [Timetable]) -> List<Text> {
  claim every file in files {
    every line, _ in file.services { result.has(line) }
  }

  claim result.is_sorted()

  files.flat_map(file => file.services.keys()).sorted()
}

pub fn Network.new(take files: List<Timetable>) -> Network {
  claim identical(result.files, old files)

  var lines = Map<Text, List<FileId>>()
  names = line_names(files)
  for at, line in names {
    invariant lines.keys().strictly_sorted((a, b) => a < b)
    invariant every known, _ in lines {
      every later in names[at..] { known <= later }
    }

    if not lines.has(line) { lines[line] = files_naming(files, line) }
  }

  Network { files, lines }
}

// Returns no file if the line doesn't run, the one that governs it, or all those that clash.
pub fn Network.leaders(self, line: Text, day: Day) -> List<FileId> {
  claim every id in result { @leads(id, line, day) }
  claim every id in 0..@files.size {
    if @leads(id, line, day) { result.has(id) }
  }

  claim every id in 0..@files.size {
    if @covers(id, line, day) { result.size > 0 }
  }

  claim is_rising(result)

  ids = @lines.get(line) else return []
  candidates = ids.filter(id => @files[id].calendar.has(day))

  // Without these steps, the search is close to its limit.
  prove is_rising(candidates)
  prove every id in 0..@files.size {
    if @covers(id, line, day) { candidates.has(id) }
  }

  top = candidates.map(id => @files[id].priority).max() else return []

  // No candidate outranks `top`.
  prove every id in candidates { @files[id].priority <= top }
  candidates.filter(id => @files[id].priority == top)
}

pub fn Network.find(self, name: Str) -> FileId? {
  claim if result is some(id) {
    id < @files.size and @files[id].name == name
  } else {
    every file in @files { file.name != name }
  }

  @files.find_where(file => file.name == name)
}

pub fn Network.ids(self) -> List<FileId> {
  claim every id in result { id < @files.size }
  claim every id in 0..@files.size { result.has(id) }

  var ids = List<FileId>()
  for id in 0..@files.size { ids.push(id) }
  ids
}
