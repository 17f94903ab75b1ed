// `--until`, which ends a run at a date and leaves the later days as they are.
import server/scenarios {
  CommandResult, move_clock, read_file, remove_file, run_command, write_file,
}
import ../main { with_files }
import ./machine {
  Substitute, apply_approved, approve, approve_and_apply, expect_apply, expect_refusal,
  expect_report, failure, folder_on, link_of, names_in, set_of, snapshot, substitute,
}
import ./networks {
  first_preview, first_report, prepare_every_kind_of_change, regular_day, regular_s3, sleeper,
  ten_days, with_ten_days, with_three_days, works_day,
}

test "a preview up to a date shows just those days, and the usual files to shelve" with scenarios {
  with_three_days(() => {
    expected = """
      From operating day 2027-03-01 until 2027-03-01: 1 distinct set

      Set 9befcd381db23248, 1 day:
        regular: S1, S3
        on 2027-03-01

      To shelve, with no remaining date to govern:
        carnival

      """
    expect run_command("preview net --until 2027-03-01") == CommandResult { stdout: expected }
  })
}

test "a date beyond every calendar only changes the preview's first row" with scenarios {
  with_three_days(() => {
    expect run_command("preview net --until 9999-12-31")
      == CommandResult { stdout: first_preview.replace("03-01:", "03-01 until 9999-12-31:") }
    expect_report(first_report, " --until 9999-12-31")
  })
}

test "a month is previewed of calendars that run until further notice" with scenarios {
  expected = """
    From operating day 2127-03-01 until 2127-03-31: 1 distinct set

    Set 0163ce4df394690a, 31 days:
      regular.txt: S1
      on 2127-03-01..2127-03-31

    """
  with_ten_days(() => {
    write_file("net/timetables/regular.txt", ten_days.replace("2127-03-10", "9999-12-31"))
    write_file(
      "net/timetables/spare.txt",
      "priority -1\nruns 2127-03-01..9999-12-31 sun\nline S1\n",
    )
    expect run_command("preview net --at 2127-03-01T12:00 --until 2127-03-31")
      == CommandResult { stdout: expected }
  })
}

test "an --until that isn't a date, or isn't open any more, changes nothing" with scenarios {
  command = each("preview net", "changes net", "apply net", apply_approved)
  with_three_days(() => {
    move_clock(44h)  // It's 06:00 on March 3.
    expect_apply()
    write_file("net/timetables/sleeper", sleeper)  // So March 2 is closed, but isn't over.
    approve()
    before = snapshot()
    for date in ["soon", "2027-03-32", "2027-3-3", "2027-03-03T12:00"] {
      outcome = run_command("{command} --until {date}")
      expect (outcome.exit_code, outcome.stdout) == (2, "")
      expect outcome.stderr.lines()[0].contains("--until")
    }

    for date in ["0000-01-01", "2027-03-01", "2027-03-02"] {
      expect run_command("{command} --until {date}")
        == failure("--until is before the first open day, 2027-03-03")
    }

    expect snapshot() == before
  })
}

test "later days keep their links, sets and files, even if they're out of date" with scenarios {
  with_three_days(() => {
    prepare_every_kind_of_change()
    remove_file("net/timetables/bus")  // That blocks March 2.
    write_file("net/timetables/summer", "priority 5\nruns 2027-03-04..2027-03-05\nline S1")
    write_file("net/days/2027-03-05", "by hand")
    later = (link_of(2), link_of(3))
    expect_apply(options: " --until 2027-03-01")

    expect folder_on(1) == regular_day.replace("06:08", "06:09")
    expect (link_of(2), link_of(3)) == later
    expect (folder_on(2), folder_on(3)) == (works_day, regular_day)
    expect link_of(4) is none
    expect read_file("net/days/2027-03-05") == "by hand"
    expect names_in("net/timetables") == ["regular", "summer", "works"]
    expect_report("Days changed: 0\n", " --until 2027-03-01")
  })
}

test "only a plain apply repairs a set for the days after --until" with scenarios {
  is_approved = each(true, false)
  with_three_days(() => {
    expect_apply()
    shared = link_of(3)
    remove_file("{set_of(3)}/S1.txt")
    if is_approved {
      approve_and_apply(" --until 2027-03-02")
      expect folder_on(3) == "S3.txt\n{regular_s3}"

      // The next run finds the same new name.
      renamed = link_of(1)
      approve_and_apply(" --until 2027-03-02")
      expect link_of(1) == renamed
    } else {
      expect_apply(options: " --until 2027-03-02")
      expect (link_of(1), folder_on(3)) == (shared, regular_day)
    }

    expect (folder_on(1), folder_on(2), link_of(3)) == (regular_day, works_day, shared)

    approve_and_apply(" --until 2027-03-03")
    expect (link_of(1), link_of(3), folder_on(3)) == (shared, shared, regular_day)
    expect names_in("net/sets").size == 2
  })
}

test "an approved apply leaves a later day's set, whatever has taken its place" with scenarios {
  (inside, kind) = (each("", "/S1.txt"), each(Substitute.all))
  with_three_days(() => {
    expect_apply()
    substitute(set_of(3) + inside, kind)
    unapproved = run_command("changes net --at 2027-03-03T12:00").stdout
    expect unapproved.ends_with("Days changed: 1\n")
    approve_and_apply(" --until 2027-03-02")
    expect folder_on(1) == regular_day
    expect_report(unapproved)
  })
}

test "an approved apply spares a renamed set too, once that's been edited" with scenarios {
  with_three_days(() => {
    remove_file("net/timetables/works")
    remove_file("net/timetables/bus")
    expect_apply()
    for day in [3, 2] {
      write_file("{set_of(day)}/S9.txt", "train {day}")
      approve_and_apply(" --until 2027-03-0{day - 1}")
    }

    expect folder_on(1) == regular_day
    for day in [2, 3] { expect folder_on(day) == "{regular_day}S9.txt\ntrain {day}" }
  })
}

const first_days_preview = """
  From operating day 2127-03-01 until 2127-03-05: 2 distinct sets

  Set 935068bc7356042d, 3 days:
    regular.txt: S1, S3
    on 2127-03-03..2127-03-05

  Set 3aceeabad325d892, 2 days, like the first except:
    bus.txt: EV1
    works.txt: S1
    on 2127-03-01..2127-03-02

  To shelve, with no remaining date to govern:
    old.txt

  """

const first_days_report = """
  EV1: (none) -> bus.txt
    + train 951 24:08 24:35 Wichtrach - Thun
    on 2127-03-01..2127-03-02

  S1: (none) -> works.txt
    + train 199 23:46 00:03 Bern - Wichtrach
    on 2127-03-01..2127-03-02

  S1: (none) -> regular.txt
    + train 199 23:46 00:18 Bern - Thun
    on 2127-03-03..2127-03-05

  S3: (none) -> regular.txt
    + train 301 05:30 06:08 Bern - Biel
    on 2127-03-01..2127-03-05

  Days changed: 5

  """

const later_days_report = """
  EV1: (none) -> bus.txt
    + train 951 24:08 24:35 Wichtrach - Thun
    on 2127-03-08..2127-03-09

  S1: (none) -> regular.txt
    + train 199 23:46 00:18 Bern - Thun
    on 2127-03-06..2127-03-10 mon,thu,fri

  S1: (none) -> works.txt
    + train 199 23:46 00:03 Bern - Wichtrach
    on 2127-03-08..2127-03-09

  S3: (none) -> regular.txt
    + train 301 05:30 06:08 Bern - Biel
    on 2127-03-06..2127-03-10

  Days changed: 5

  """

const fair_report = """
  S1: regular.txt -> fair.txt
    - train 199 23:46 00:18 Bern - Thun
    on 2127-03-03

  S3: regular.txt -> regular.txt
    - train 301 05:30 06:08 Bern - Biel
    + train 301 05:32 06:10 Bern - Biel
    on 2127-03-01..2127-03-03

  Days changed: 3

  """

const draft_report = """
  S1: (none) -> regular.txt
    + train 199 23:46 00:18 Bern - Thun
    on 2127-03-06..2127-03-07

  S3: regular.txt -> regular.txt
    - train 301 05:30 06:08 Bern - Biel
    + train 301 05:32 06:10 Bern - Biel
    on 2127-03-04..2127-03-05

  S3: (none) -> regular.txt
    + train 301 05:32 06:10 Bern - Biel
    on 2127-03-06..2127-03-07

  BLOCKED, 1 day:
    fair.txt and works.txt clash on S1 at priority 20
    on 2127-03-08

  Days changed: 4

  """

const one_night_report = """
  S3: regular.txt -> regular.txt
    - train 301 05:30 06:08 Bern - Biel
    + train 301 05:32 06:10 Bern - Biel
    on 2127-03-04

  Days changed: 1

  """

test "a season is published up to a date, while its later days are drafted" with scenarios {
  base = "priority 0\nruns 2127-03-01..2127-03-10\n"
    + "line S1\ntrain 199 23:46 00:18 Bern - Thun\nline S3\ntrain 301 05:30 06:08 Bern - Biel\n"
  weekends = "priority 20\nruns 2127-03-01..2127-03-09 sat,sun\n"
  shortened = "{weekends}requires bus.txt\nline S1\ntrain 199 23:46 00:03 Bern - Wichtrach\n"
  by_bus = "{weekends}line EV1\ntrain 951 24:08 24:35 Wichtrach - Thun\n"
  fair = "priority 20\nruns 2127-03-03\nruns 2127-03-08\nline S1\n"
  with_files([("net/timetables/regular.txt", base)], () => {
    write_file("net/timetables/works.txt", shortened)
    write_file("net/timetables/bus.txt", by_bus)
    write_file("net/timetables/old.txt", "priority 10\nruns 2020-08-01\nline S3\n")
    expect run_command("preview net --at 2127-03-01T12:00 --until 2127-03-05")
      == CommandResult { stdout: first_days_preview }
    write_file("ok", first_days_report)
    expect run_command("apply net --until 2127-03-05 --approved ok") == CommandResult {
      stdout: "{first_days_report}\nTo shelve, with no remaining date to govern:\n  old.txt\n\n"
        + "Linked 5 days, and unlinked 0.\nShelved 1 file.\n",
    }

    expect_report(later_days_report)
    write_file("ok", later_days_report)
    expect_refusal(options: " --until 2127-03-09")

    write_file("net/timetables/regular.txt", base.replace("05:30 06:08", "05:32 06:10"))
    write_file("net/timetables/fair.txt", fair)
    write_file("ok", fair_report)
    expect run_command("apply net --until 2127-03-03 --approved ok") == CommandResult {
      stdout: "{fair_report}\nLinked 3 days, and unlinked 0.\nShelved 0 files.\n",
    }

    expect run_command("changes net --until 2127-03-08")
      == CommandResult { exit_code: 1, stdout: draft_report }
    expect_report(one_night_report, " --at 2127-03-05T04:59 --until 2127-03-04")
    expect run_command("changes net --at 2127-03-05T05:00 --until 2127-03-04")
      == failure("--until is before the first open day, 2127-03-05")
  })
}
