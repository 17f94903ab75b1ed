// A model of what each `apply` leaves on the disk, and of the report that leads there. It decides
// the days by model.tests, and takes from the program only the notation of dates.
import ../calendar
import ../model { Files, SmallFile }
import ../samples { march }
import ./machine { sections_of }

// What the model expects on the disk. `now` is in minutes since the start of February 28.
pub data Expected {
  now: Int = 1440 + 10 * 60,
  first_open: Int = 0,
  files: Files = Map(),
  shelf: Map<Text, SmallFile> = Map(),
  folders: Map<Int, Text> = Map(),  // each day's, as `folder_on` gives it
}

fn listing_of(files: Files, governors: Map<Text, Int>) -> Text {
  governors.map((line, name) => "{line}.txt\n# from {name}\n{files[name].rows_of(line)}").join("")
}

// Returns the exit code.
pub fn Expected.apply(edit self, until: Int?) -> Int {
  if @first_open * 1440 > @now { return 2 }
  first_remaining = model.first_remaining(@files, @now)
  first_open = max(@first_open, first_remaining)
  if until is some(last) and last < first_open { return 2 }
  @first_open = first_open

  var exit_code = 0
  for day in @first_open..=(until else model.last_day) {
    _ = @folders.swap_remove(day)
    match model.governors(@files, day) {
      none => exit_code = 1
      some(governors) => if not governors.is_empty() {
        @folders[day] = listing_of(@files, governors)
      }
    }
  }

  for name in model.retired(@files, first_remaining, @first_open, until) {
    file = @files.swap_remove(name) else panic("it's one of the files")
    earlier = @shelf.count((place, _) => place.starts_with("{name}"))
    @shelf[if earlier == 0 { "{name}" } else { "{name}.{earlier + 1}" }] = file
  }

  exit_code
}

fn date_rows(days: [Int]) -> Text {
  calendar.summarize(days.map(day => march(day))).map(period => "  on {period}\n").join("")
}

// The sections on the files that are on the shelf, but would govern.
pub fn expected_would_govern(before: Expected, first_open: Int, until: Int?) -> Text {
  var text = ""
  for name in before.shelf.keys().sorted() {
    var days = List<Int>()
    for day in first_open..=(until else model.last_day) {
      if model.would_govern(before.files, before.shelf[name], day) { days.push(day) }
    }

    if not days.is_empty() {
      text.add("Shelved, but would govern: {name}\n{date_rows(days)}\n")
    }
  }

  text
}

// The report of the run that led from `before` to `after`. The sections that it shares with the
// preview are taken from that.
pub fn expected_report(before: Expected, after: Expected, until: Int?, preview_text: Str) -> Text {
  var changes = Map<Text, List<Int>>(), withdrawn = List<Int>()
  for line in ["A", "B", "C"] {
    for day in after.first_open..=(until else model.last_day) {
      (published, wanted) = (before.folders.get(day) else "", after.folders.get(day) else "")
      if model.governors(before.files, day) is none {
        if before.folders.has(day) { withdrawn.push_unique(day) }
      } else if model.line_change(line, published, wanted) is some(change) {
        changes.get_or_insert(change, []).push(day)
      }
    }
  }

  if not withdrawn.is_empty() { changes["Blocked, so withdrawn:\n"] = withdrawn }
  sections_of(preview_text, "Closed")
    + changes.map((change, days) => "{change}{date_rows(days)}\n").join("")
    + sections_of(preview_text, "BLOCKED")
    + sections_of(preview_text, "Shelved")
    + "Days changed: {Set.of(changes.values().flat_map(days => days)).size}\n"
}
