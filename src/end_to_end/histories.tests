// Generated histories of edits, pauses and runs. After each run, the disk and the output are
// compared with the model in expected_disk.tests.
import server/scenarios { move_clock, read_file, remove_file, run_command, write_file }
import ../calendar
import ../model { SmallFile, SmallNumber }
import ../samples { march }
import ./expected_disk { Expected, expected_report, expected_would_govern }
import ./machine { apply_approved, folder_on, link_of, names_in, sections_of }
import ./networks { with_no_timetables }

fn contents_of(folder: Str) -> Map<Text, Text> {
  if not names_in("net").has(folder) { return Map() }
  Map.of(
    names_in("net/{folder}"),
    name => (name, read_file("net/{folder}/{name}") else panic("it was listed")),
  )
}

fn expect_on_disk(expected: Expected) {
  days = expected.folders.keys().sorted()
  expect names_in("net/days") == days.map(day => "2027-03-0{day}")
  for day in days { expect folder_on(day) == expected.folders[day] }

  // Each day has the right contents, so with these counts the identical days share their set.
  distinct = Set.of(expected.folders.values()).size
  expect Set.of(days.map(day => link_of(day))).size == distinct
  expect names_in("net/sets").size == distinct

  timetables = Map.of_pairs(expected.files.map((name, file) => ("{name}", file.text())))
  expect contents_of("timetables") == timetables
  expect contents_of("shelf")
    == Map.of_pairs(expected.shelf.map((name, file) => (name, file.text())))
}

type Edit = write(SmallNumber, SmallFile) | remove(SmallNumber)
type Pause = next_morning | no_time | four_hours | one_day | set_back

fn minutes_of(pause: Pause, now: Int) -> Int {
  match pause {
    :next_morning => 1440 - (now - 6 * 60) % 1440  // At 06:00, a sleeper is still under way.
    :no_time => 0
    :four_hours => 4 * 60
    :one_day => 1440
    :set_back => -4 * 60
  }
}

// Makes the edits, runs all three commands and checks them, and then moves the clock.
fn run_round(
  edit expected: Expected,
  edits: [Edit],
  is_approved: Bool,
  pause: Pause,
  until: Int? = none,
) {
  for change in edits {
    match change {
      :write(name, file) => {
        write_file("net/timetables/{name}", file.text())
        expected.files[name] = file
      }
      :remove(name) => if expected.files.swap_remove(name) is not none {
        remove_file("net/timetables/{name}")
      }
    }
  }

  options: Text = if until is some(day) { " --until {calendar.date(march(day))}" } else { "" }
  previewed = run_command("preview net{options}")
  reported = run_command("changes net{options}")
  write_file("ok", reported.stdout)
  command = if is_approved { apply_approved } else { "apply net" }
  applied = run_command("{command}{options}")
  before = copy expected
  exit_code = expected.apply(until)
  expect (previewed.exit_code, applied.exit_code) == (exit_code, exit_code)
  expect applied.stdout.starts_with(if is_approved { reported.stdout } else { previewed.stdout })
  expect_on_disk(expected)

  expect reported.exit_code == exit_code
  if exit_code != 2 {
    expect sections_of(previewed.stdout, "Shelved")
      == expected_would_govern(before, expected.first_open, until)
    expect reported.stdout == expected_report(before, expected, until, previewed.stdout)
    expect run_command("changes net{options}").stdout.ends_with("Days changed: 0\n")
  }

  minutes = minutes_of(pause, expected.now)
  move_clock(1m * minutes)
  expected.now += minutes
}

type Edits = List<Edit> where it.size <= 4
type History = List<(Edits, Bool, Pause)> where it.size <= 8

test "the disk and the report match a model, as files and the clock change" (history: History)
    with scenarios {
  set_time_limit(120s)
  with_no_timetables(() => {
    var expected = Expected {}
    for (edits, is_approved, pause) in history {
      run_round(edit expected, edits, is_approved, pause)
    }
  })
}

// How many days --until is after today's date. Two days back is always too early.
type Ahead = Int where -2 <= it <= 7
type Releases = List<(Edits, Bool, Pause, Ahead?)> where it.size <= 6

test "the disk and the report match the model when runs stop at different dates" (
  first: Edits,
  releases: Releases,
) with scenarios {
  set_time_limit(120s)
  with_no_timetables(() => {
    var expected = Expected {}
    run_round(edit expected, first, false, :no_time)  // This gives the later days links to keep.
    for (edits, is_approved, pause, ahead) in releases {
      until = ahead.map(days => expected.now / 1440 + days)
      run_round(edit expected, edits, is_approved, pause, until)
    }
  })
}

type SmallShelf = List<SmallFile> where it.size <= 3

test "the shelved files that are mentioned match the model, whatever is on the shelf" (
  shelf: SmallShelf,
  edits: Edits,
  is_approved: Bool,
  pause: Pause,
  until: model.SmallDay?,
) with scenarios {
  set_time_limit(120s)
  with_no_timetables(() => {
    var expected = Expected {}
    run_round(edit expected, [], false, pause)
    for name, file in shelf {
      write_file("net/shelf/{name}", file.text())
      expected.shelf["{name}"] = file
    }

    run_round(edit expected, edits, is_approved, :no_time, until.map(day => Int(day)))
  })
}
