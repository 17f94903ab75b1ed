// When files are shelved, and what's said of those that are on the shelf.
import server/scenarios {
  CommandResult, move_clock, read_file, remove_file, run_command, write_file,
}
import ./machine {
  apply_approved, expect_apply, expect_approved_output, expect_report, failure, folder_on,
  link_by_hand, names_in, sections_of, set_mode,
}
import ./networks {
  carnival, first_report, ten_days, with_ten_days, with_three_days, works, works_day,
}

test "a change is shelved only after its last bus, and its day can still be read" with scenarios {
  with_three_days(() => {
    move_clock(43h + 15m)  // It's 05:15 on March 3, and the bus of March 2 arrives at 05:30.
    expect_apply()
    expect names_in("net/shelf") == ["carnival"]
    move_clock(20m)
    expect_apply()
    expect names_in("net/timetables") == ["regular"]
    expect read_file("net/shelf/works") == works
    expect folder_on(2) == works_day
  })
}

test "nothing on the shelf is overwritten" with scenarios {
  with_three_days(() => {
    write_file("net/shelf/carnival", "2025")
    write_file("net/shelf/carnival.2", "2026")
    expect_apply()
    expect read_file("net/shelf/carnival") == "2025"
    expect read_file("net/shelf/carnival.2") == "2026"
    expect read_file("net/shelf/carnival.3") == carnival
  })
}

const holiday_report = """
  S1: (none) -> regular.txt
    + train 1 05:16 05:48 Bern - Thun
    on 2127-03-01..2127-03-08
    on 2127-03-10

  S1: (none) -> holiday.txt
    + train 7 08:16 08:48 Bern - Thun
    on 2127-03-09

  Days changed: 10

  """

const released_draft_report = """
  S1: regular.txt -> draft.txt
    - train 1 05:16 05:48 Bern - Thun
    on 2127-03-08..2127-03-10 mon,sat

  S1: holiday.txt -> draft.txt
    - train 7 08:16 08:48 Bern - Thun
    on 2127-03-09

  Days changed: 3

  """

test "a draft retires no file until its days are released" with scenarios {
  holiday = "priority 10\nruns 2127-03-09\nline S1\ntrain 7 08:16 08:48 Bern - Thun\n"
  to_shelve = "To shelve, with no remaining date to govern:\n"
  with_ten_days(() => {
    write_file("net/timetables/holiday.txt", holiday)
    expect_approved_output(
      holiday_report,
      "",
      "Linked 10 days, and unlinked 0.\nShelved 0 files.\n",
    )

    for (name, head) in [
      ("draft.txt", "priority 20\nruns 2127-03-08..2127-03-10"),
      ("spare.txt", "priority -1\nruns 2127-03-04..2127-03-05"),
      ("fair.txt", "priority -1\nruns 2127-03-06\nrequires old-bus.txt"),
    ] {
      write_file("net/timetables/{name}", "{head}\nline S1\n")
    }

    write_file("net/timetables/old-bus.txt", "priority 5\nruns 2020-08-01\nline EV1\n")
    expect_approved_output(
      "Days changed: 0\n",
      " --until 2127-03-05",
      "{to_shelve}  spare.txt\n\nLinked 0 days, and unlinked 0.\nShelved 1 file.\n",
    )
    expect_approved_output(
      released_draft_report,
      " --until 2127-03-10",
      "{to_shelve}  fair.txt\n  holiday.txt\n  old-bus.txt\n\n"
        + "Linked 3 days, and unlinked 0.\nShelved 3 files.\n",
    )
  })
}

test "a corrected date says that the shelved base would govern again" with scenarios {
  closure = "priority 20\nruns 2127-03-01..2127-03-20\nline S1\n"
  closing = "S1: (none) -> closure.txt\n  on 2127-03-01..2127-03-20\n\nDays changed: 20\n"
  with_ten_days(() => {
    write_file("net/timetables/closure.txt", closure)
    write_file("ok", closing)
    expect run_command(apply_approved) == CommandResult {
      stdout: "{closing}\nTo shelve, with no remaining date to govern:\n  regular.txt\n\n"
        + "Linked 20 days, and unlinked 0.\nShelved 1 file.\n",
    }

    write_file("net/timetables/closure.txt", closure.replace("03-20", "03-02"))
    expect_report("""
      S1: closure.txt -> (none)
        on 2127-03-03..2127-03-20

      Shelved, but would govern: regular.txt
        on 2127-03-03..2127-03-10

      Days changed: 18

      """)

    write_file("net/timetables/old.txt", "priority 5\nruns 2020-08-01\nline S1\n")
    expected = """
      From operating day 2127-03-02 until 2127-03-05: 1 distinct set

      Set 17215fdc5f958303, 1 day:
        closure.txt: S1
        on 2127-03-02

      Shelved, but would govern: regular.txt
        on 2127-03-03..2127-03-05

      To shelve, with no remaining date to govern:
        old.txt

      """
    expect run_command("preview net --at 2127-03-02T12:00 --until 2127-03-05")
      == CommandResult { stdout: expected }
  })
}

test "each shelved file that would govern has a section, after the blocked days" with scenarios {
  with_ten_days(() => {
    for name in ["a.txt", "b.txt"] {
      write_file("net/timetables/{name}", "priority 5\nruns 2127-03-10\nline S1\n")
    }

    write_file("net/shelf/regular.txt", ten_days.replace("05:16", "05:15"))
    write_file(
      "net/shelf/holiday.txt",
      "priority 10\nruns 2127-03-01\nruns 2127-03-09..2127-03-10\nrequires gone.txt\nline s1\n",
    )
    write_file("net/shelf/holiday.txt.2", "priority 5\nruns 2127-03-09..2127-03-10\nline S1\n")
    write_file("net/shelf/bus.txt", "priority -1\nruns 2127-03-04\nline S1\nline EV1\n")
    write_file("net/shelf/readme.txt", "Retired files are kept here.\n")
    expected = """
      S1: (none) -> regular.txt
        + train 1 05:16 05:48 Bern - Thun
        on 2127-03-02..2127-03-09

      BLOCKED, 1 day:
        a.txt and b.txt clash on S1 at priority 5
        on 2127-03-10

      Shelved, but would govern: bus.txt
        on 2127-03-04

      Shelved, but would govern: holiday.txt
        on 2127-03-09..2127-03-10

      Shelved, but would govern: holiday.txt.2
        on 2127-03-09

      Days changed: 8

      """
    expect run_command("changes net --at 2127-03-02T12:00")
      == CommandResult { exit_code: 1, stdout: expected }
  })
}

test "only the valid timetables in plain files on the shelf are mentioned" with scenarios {
  fair = "priority 9\nruns 2027-03-03\nline S1\n"
  command = each("preview net", "changes net", "apply net")
  with_three_days(() => {
    write_file("net/shelf/fair\u{1b}~", fair)
    write_file("net/shelf/2026/fair", fair)
    write_file("net/shelf/latin", concat([fair, "# Z", [0xfc], "rich"]))
    write_file("net/shelf/typo", "{fair}trian")
    link_by_hand("shelf/link", "2026/fair")
    outcome = run_command(command)
    expect (outcome.exit_code, outcome.stderr) == (0, "")
    expect sections_of(outcome.stdout, "Shelved, but")
      == "Shelved, but would govern: fair\u{fffd}~\n  on 2027-03-03\n\n"
  })
}

test "a file in the shelf's place is an empty shelf, but one that can't be read stops the run"
    with scenarios {
  with_three_days(() => {
    write_file("net/shelf", works)
    expect_report(first_report)

    remove_file("net/shelf")
    write_file("net/shelf/works", works)
    set_mode("net/shelf/works", 0)
    expect run_command("apply net") == failure("net/shelf/works: access is denied")
    expect names_in("net") == ["shelf", "timetables"]
  })
}
