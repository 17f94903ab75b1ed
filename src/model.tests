// A slow model of SPEC.md and NOTES.md, for a small world in which files often overlap, tie and
// require each other. It uses none of the program's code. Its days are March 1 to 8, 2027.

pub const last_day = 8

pub type SmallDay = Int where 1 <= it <= last_day
pub type SmallNumber = Int where 0 <= it <= 3

pub table Lines | names: Str {
  a             | "A"
  b             | "B"
  both          | "B A"
  bus           | "C"
}

pub table Weekdays | written: Str | days: Str {
  daily            | ""           | "12345678"
  working          | "mon-fri"    | "123458"
  weekend          | "sat,sun"    | "67"
  wrapping         | "sun-tue"    | "1278"
  scattered        | "wed,fri"    | "35"
}

// The arrival is in minutes since the start of the train's day.
pub table Train | times: Str    | arrival: Int {
  daytime       | "06:00 07:00" | 420
  late          | "23:46 00:18" | 1458
  night         | "28:50 05:30" | 1770
  sleeper       | "21:40 09:10" | 1990
  longest       | "24:00 23:59" | 2879
}

pub data Dates { first: SmallDay, last: SmallDay, weekdays: Weekdays }
  where has_a_day(first, last, weekdays)  // The program refuses a row without any.

fn has_a_day(first: Int, last: Int, weekdays: Weekdays) -> Bool {
  weekdays.days.bytes.any(digit => first <= Int(digit) - Int('0') <= last)
}

fn Dates.has(self, day: Int) -> Bool { @first <= day <= @last and has_a_day(day, day, @weekdays) }

fn Dates.text(self) -> Text { "2027-03-0{@first}..2027-03-0{@last} {@weekdays.written}" }

pub type Few<T> = List<T> where it.size <= 2

pub data SmallFile {
  priority: SmallNumber,
  lines: Lines,
  runs: Dates,
  also_runs: Dates?,
  exceptions: Few<Dates>,
  requires: Few<SmallNumber>,
  trains: Few<Train>,
}

fn SmallFile.runs_on(self, day: Int) -> Bool {
  if @exceptions.any(dates => dates.has(day)) { return false }
  @runs.has(day) or (@also_runs is some(dates) and dates.has(day))
}

// Each train's number names its line, so that no two lines have the same rows.
pub fn SmallFile.rows_of(self, line: Str) -> Text {
  "line {line}\n" + @trains.map(train => "train {line}1 {train.times}\n").join("")
}

pub fn SmallFile.text(self) -> Text {
  var text = "priority {@priority}\nruns {@runs.text()}\n"
  for dates in @exceptions { text.add("except {dates.text()}\n") }
  if @also_runs is some(dates) { text.add("runs {dates.text()}\n") }
  for other in @requires { text.add("requires {other}\n") }
  for line in @lines.names.words() { text.add(@rows_of(line)) }
  text
}

// A file's name is a number.
pub type Files = Map<Int, SmallFile>

// Gives each line's file, or none if the day is blocked.
pub fn governors(files: Files, day: Int) -> Map<Text, Int>? {
  var found = Map<Text, Int>()
  for line in ["A", "B", "C"] {
    for priority in reverse 0..4 {
      for name, file in files {
        if file.priority == priority and file.runs_on(day) and file.lines.names.contains(line) {
          if found.has(line) { return none }
          found[line] = name
        }
      }

      if found.has(line) { break }
    }
  }

  for name in found.values() {
    for other in files[name].requires {
      companion = try files.get(other)
      if companion.lines.names.words().any(line => found.get(line) != other) { return none }
    }
  }

  found
}

// `now` is in minutes since the start of day 0.
pub fn first_remaining(files: Files, now: Int) -> Int {
  var day = 0
  loop {
    age = now - day * 1440
    if age < 29 * 60 { return day }
    for _, file in files {
      if file.runs_on(day) and file.trains.any(train => train.arrival >= age) { return day }
    }

    day += 1
  }
}

// The days from `first_remaining` to just before `first_open` are closed, but not over. Those, the
// blocked days and the ones after `until` keep every file that has them, and what it requires.
pub fn retired(
  files: Files,
  first_remaining: Int,
  first_open: Int,
  until: Int? = none,
) -> List<Int> {
  var kept = Set<Int>()
  for day in first_remaining..=last_day {
    if first_open <= day <= (until else day) and governors(files, day) is some(found) {
      kept.extend(found.values())
      continue
    }

    for name, file in files {
      if file.runs_on(day) { kept.extend([name] + file.requires.map(other => Int(other))) }
    }
  }

  files.keys().filter(name => not kept.has(name)).sorted()
}

// Brought back alone, the shelved file would be the only one at the top for one of its lines.
pub fn would_govern(files: Files, shelved: SmallFile, day: Int) -> Bool {
  for line in shelved.lines.names.words() {
    rivals = files.values().filter(file => file.runs_on(day) and file.lines.names.contains(line))
    top = rivals.map(file => Int(file.priority)).max() else -1
    if shelved.runs_on(day) and shelved.priority > top { return true }
  }

  false
}

// A line's file in a day's listing, in which each file's name is followed by its rows.
fn file_in(listing: Str, line: Str) -> List<Text> {
  (_, some(rest)) = listing.cut_text("{line}.txt\n") else return []
  var rows = List<Text>()
  for row in rest.lines() {
    if row.ends_with(".txt") { break }
    rows.push(row)
  }

  rows
}

fn train_rows(sign: Str, file: [Text], other: [Text]) -> Text {
  var left = file.filter(row => row.starts_with("train"))
  for row in other {
    if left.find(row) is some(at) { _ = left.remove(at) }
  }

  left.map(row => "  {sign} {row}\n").join("")
}

// The heading and the train rows that the report has for this line, given a day's two listings.
pub fn line_change(line: Str, before: Str, after: Str) -> Text? {
  (published, wanted) = (file_in(before, line), file_in(after, line))
  if published == wanted { return none }
  from = published.first()?.trim_prefix("# from ") else "(none)"
  to = wanted.first()?.trim_prefix("# from ") else "(none)"
  "{line}: {from} -> {to}\n"
    + train_rows("-", published, wanted)
    + train_rows("+", wanted, published)
}
