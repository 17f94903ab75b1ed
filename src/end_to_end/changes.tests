// The report that `changes` prints.
import server/scenarios { move_clock, remove_file, run_command, write_file }
import ../main { with_files }
import ./machine { Substitute, expect_apply, expect_report, names_in, set_of, substitute }
import ./networks { first_report, regular, regular_s1, sleeper, with_three_days }

test "changes only reads, and finds nothing straight after an apply" with scenarios {
  with_three_days(() => {
    expect_report(first_report)
    expect names_in("net") == ["timetables"]
    expect_apply()
    expect_report("Days changed: 0\n")
  })
}

test "changes leaves out the days that are past or closed" with scenarios {
  with_three_days(() => {
    expect_apply()
    write_file("net/timetables/regular", regular.replace("05:30", "05:31"))
    retimed = "S3: regular -> regular\n  - train 3 05:30 06:08\n  + train 3 05:31 06:08\n"
    expect_report("{retimed}  on 2027-03-03\n\nDays changed: 1\n", " --at 2027-03-03T05:31")

    move_clock(44h)  // It's 06:00 on March 3.
    expect_apply()
    write_file("net/timetables/sleeper", sleeper)
    expect_report("""
      Closed by an earlier run, 1 day:
        not over yet, but too late for any change
        on 2027-03-02

      Days changed: 0

      """)
  })
}

test "changes shows what was edited by hand in a day's folder" with scenarios {
  with_three_days(() => {
    expect_apply()
    remove_file("{set_of(2)}/S1.txt")
    remove_file("{set_of(2)}/EV1.txt")
    write_file("{set_of(2)}/EV1.txt", "# from bus\nline EV1\ntrain 9 28:55 05:30\n")
    write_file("{set_of(2)}/S9.txt", concat(["train 4\tZ", [0xfc], "rich"]))
    expect_report("""
      EV1: bus -> bus
        - train 9 28:55 05:30
        + train 9 28:50 05:30
        on 2027-03-02

      S1: (none) -> works
        on 2027-03-02

      S9: ? -> (none)
        - train 4\tZ\\u\{10fefc}rich
        on 2027-03-02

      Days changed: 1

      """)
    expect_apply()
    expect_report("Days changed: 0\n")
  })
}

test "changes ignores the entries that aren't a line's file" with scenarios {
  with_three_days(() => {
    expect_apply()
    for name in [
      "notes.txt", "s1.txt", "S1 copy.txt", "S1.txt~", ".S1.txt", "S9", "S8.txt/S7.txt",
    ] {
      write_file("{set_of(1)}/{name}", regular_s1)
    }

    expect_report("Days changed: 0\n")
  })
}

test "a day's folder counts as empty if anything else is in its set's place" with scenarios {
  (inside, kind) = (each("", "/S3.txt"), each(Substitute.all))
  with_three_days(() => {
    expect_apply()
    substitute(set_of(2) + inside, kind)
    others = "EV1: (none) -> bus\n  + train 9 28:50 05:30\n  on 2027-03-02\n\n"
      + "S1: (none) -> works\n  on 2027-03-02\n\n"
    s3 = "S3: (none) -> regular\n  + train 3 05:30 06:08\n  on 2027-03-02\n\nDays changed: 1\n"
    if inside == "" {
      expect_report(others + s3)
    } else if kind is :file {
      expect_report(s3.replace("(none)", "?"))
    } else {
      expect_report(s3)
    }
  })
}

test "a file from Windows is reported, with a code for its control character" with scenarios {
  weekend = "\u{feff}# Long weekends\r\npriority 0\r\nruns 2127-03-01..2127-03-10 fri-mon\r\n"
    + "line s1\r\ntrain 1 25:10 01:42 Bern\u{1b} - Thun\r\n"
  with_files([("net/timetables/weekend.txt", weekend)], () => {
    expect_report("""
      S1: (none) -> weekend.txt
        + train 1 25:10 01:42 Bern\\u\{1b} - Thun
        on 2127-03-01..2127-03-10 mon,fri-sun

      Days changed: 7

      """)
  })
}

test "whatever stops apply before it changes anything stops changes too" with scenarios {
  (path, contents) = each(
    ("timetables/typo", ""),
    ("days/2027-03-02/mine", "by hand"),
    ("days", "a file"),
    ("first-open-day", "yesterday"),
    ("first-open-day", "2027-03-02"),
  )
  with_three_days(() => {
    write_file("net/{path}", contents)
    outcome = run_command("changes net")
    expect (outcome.exit_code, outcome.stdout) == (2, "")
    expect outcome == run_command("apply net")
  })
}
