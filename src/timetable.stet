// One timetable file, and how it's read. README.md describes the format.
import ./calendar { Calendar }

pub const minutes_per_day = 24 * 60

// Minutes since the midnight at which the operating day starts, so 25:10 is 01:10 the next morning.
pub type Minute = Int where 0 <= it < 2 * minutes_per_day

// What a file says about one line. Without any trains, it closes the line.
pub data Service { trains: Text = "", arrivals: List<Minute> = [] }

pub data Timetable {
  name: Text,
  priority: Int,
  calendar: Calendar,
  companions: List<Text>,
  services: Map<Text, Service>,  // by the line's name
}

pub data Mistake { file: Text, row: Int?, message: Text }

pub Mistake is Shown {
  fn text(self) -> Text {
    if @row is some(row) { "{@file}:{row}: {@message}" } else { "{@file}: {@message}" }
  }
}

data Refusal { message: Text }

// The part of a file that has been read so far.
data Draft {
  priority: Int? = none,
  calendar: Calendar = Calendar {},
  companions: List<Text> = [],
  services: Map<Text, Service> = Map(),
  current_line: Text? = none,
}

fn parse_time(text: Str) -> Minute? {
  claim if result is some(time) {
    text.cut(':') is (hours, some(minutes))
      and hours.parse_digits(10) == time / 60
      and minutes.parse_digits(10) == time % 60
  }

  (hours, some(minutes)) = text.cut(':') else return none
  if hours.size > 2 or minutes.size != 2 { return none }
  minute = try minutes.parse_digits(10)
  if minute >= 60 { return none }
  Minute.of((try hours.parse_digits(10)) * 60 + minute)
}

// A train stays with the day on which it starts, so one from 23:48 to 00:39 arrives at 24:39.
spec fn arrival_of(departure: Int, written: Int) -> Int {
  if written >= departure {
    written
  } else if written + 1440 >= departure {
    written + 1440
  } else {
    written + 2 * 1440
  }
}

fn arrival_minute(departure: Minute, written: Minute) -> Minute? {
  claim if result is some(arrival) {
    arrival >= departure and arrival % minutes_per_day == written % minutes_per_day
  }

  claim if result is some(arrival) {
    arrival == arrival_of(departure, written)
  } else {
    arrival_of(departure, written) >= 48 * 60
  }

  midnights = max(departure - written, 0).ceil_div(minutes_per_day)
  Minute.of(written + midnights * minutes_per_day)
}

// Reads "NUMBER DEPARTURE ARRIVAL", which any text may follow, and returns the arrival.
fn parse_train(text: Str) -> Minute {
  claim if succeeds {
    text.word_list().size >= 3
      and parse_time(text.word_list()[1]) is some(departure)
      and parse_time(text.word_list()[2]) is some(written)
      and result == arrival_of(departure, written)
  }

  [_, from, to, ..] = text.words().list()
    else fail Refusal { message: "expected a train's number, departure and arrival" }
  (some(departure), some(arrival)) = (parse_time(from), parse_time(to))
    else fail Refusal { message: "expected times from 00:00 to 47:59" }
  arrival_minute(departure, arrival)
    else fail Refusal { message: "the train has to arrive by the end of the next day" }
}

// A line's name becomes a file's name. It's kept in capitals, or s1 and S1 would be two lines.
pub fn parse_line_name(text: Str) -> Text? {
  is_valid = text.bytes.all(byte => byte.is_letter() or byte.is_digit() or byte is '-' | '_' | '.')
  if is_valid and not text.is_empty() and not text.starts_with(".") {
    text.upper_ascii()
  } else {
    none
  }
}

fn Draft.set_priority(edit self, text: Str) {
  if @priority is not none { fail Refusal { message: "the file already has a priority" } }
  priority = text.to_int() else fail Refusal { message: "expected a whole number" }
  @priority = priority
}

fn Draft.start_line(edit self, text: Str) {
  line = parse_line_name(text)
    else fail Refusal { message: "expected one line's name, such as S1, IC61 or EV-S1" }
  if @services.has(line) { fail Refusal { message: "the file already has line {line}" } }
  @services[line] = Service {}
  @current_line = line
}

fn Draft.add_train(edit self, text: Str) {
  line = @current_line else fail Refusal { message: "a train has to come after its line" }
  arrival = parse_train(text)
  edit service = @services.get(line) else panic("the current line has a service")
  service.trains.add("train {text}\n")
  service.arrivals.push(arrival)
}

spec fn has_arrival(services: Map<Text, Service>, arrival: Minute) -> Bool {
  any _, service in services { service.arrivals.has(arrival) }
}

// If the row is a train, one of the services has its arrival.
spec fn is_counted(row: Str, services: Map<Text, Service>) -> Bool {
  if row.words().first() == "train" {
    parse_train(row.trim_prefix("train").trim()) returns arrival and has_arrival(services, arrival)
  }
}

// If the row requires a file, that's one of the companions.
spec fn is_listed(row: Str, companions: [Text]) -> Bool {
  if row.words().first() == "requires" {
    any name in companions { name == row.trim_prefix("requires").trim() }
  }
}

// An editor may show what follows one of these as a new row. A comment or a train's free text would
// swallow that row.
fn is_line_break(char: Char) -> Bool {
  char is '\r' | '\u{b}' | '\u{c}' | '\u{85}' | '\u{2028}' | '\u{2029}'
}

fn Draft.add_row(edit self, row: Str) {
  claim if succeeds { is_counted(row, @services) }
  claim every arrival: Minute {
    if has_arrival(old @services, arrival) { has_arrival(@services, arrival) }
  }

  claim if succeeds { is_listed(row, @companions) }
  claim every name in old @companions { @companions.has(name) }

  if row.chars.any(is_line_break) {
    fail Refusal { message: "a row has to end with LF or CR LF" }
  }

  if row.starts_with("#") { return }
  keyword = row.words().first() else return
  rest = row.trim_prefix(keyword).trim()
  match keyword {
    // Below a line, these would look as if they applied to that line alone.
    "priority" | "runs" | "except" | "requires" if @current_line is not none => {
      fail Refusal { message: "this applies to the whole file, so put it before the first line" }
    }
    "priority" => @set_priority(rest)
    "runs" => @calendar.runs.push(calendar.parse_period(rest))
    "except" => @calendar.exceptions.push(calendar.parse_period(rest))
    "requires" if rest.is_empty() => fail Refusal { message: "expected a file's name" }
    "requires" => @companions.push_unique(rest)
    "line" => @start_line(rest)
    "train" => @add_train(rest)
    else => fail Refusal { message: "expected priority, runs, except, requires, line or train" }
  }
}

fn lacks(file: Str, keyword: Str) -> Mistake {
  Mistake { file, row: none, message: "the file has no \"{keyword}\" row" }
}

pub fn parse(name: Str, text: Str) -> Timetable {
  // No train's arrival is lost, so none can be overlooked when a day is found over.
  claim if succeeds {
    every row in text.trim_prefix("\u{feff}").lines() { is_counted(row.trim(), result.services) }
  }

  // No companion is lost, so a change can't appear without it.
  claim if succeeds {
    every row in text.trim_prefix("\u{feff}").lines() { is_listed(row.trim(), result.companions) }
  }

  var draft = Draft {}
  rows = text.trim_prefix("\u{feff}").lines()
  for index, row in rows {
    invariant every done in rows[..index] { is_counted(done.trim(), draft.services) }

    draft.add_row(row.trim()) catch e {
      message: Text = match e {
        Refusal(refusal) => refusal.message
        calendar.BadPeriod(problem) => problem.message
      }

      fail Mistake { file: name, row: index + 1, message }
    }
  }

  priority = draft.priority else fail lacks(name, "priority")
  if draft.calendar.runs.is_empty() { fail lacks(name, "runs") }
  if draft.services.is_empty() { fail lacks(name, "line") }
  Timetable {
    name,
    priority,
    calendar: draft.calendar,
    companions: draft.companions,
    services: draft.services,
  }
}
