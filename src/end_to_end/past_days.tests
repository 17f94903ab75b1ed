// When a day is over, and that it then stays as it is.
import server/scenarios { CommandResult, move_clock, run_command, write_file }
import ./machine { expect_apply, expect_report, failure, folder_on, names_in }
import ./networks { regular, regular_day, sleeper, with_ten_days, with_three_days, works_day }

test "the clock is read in Swiss time" with scenarios {
  with_three_days(() => {
    move_clock(18h + 58m)
    expect run_command("preview net").stdout.starts_with("From operating day 2027-03-01")
    move_clock(3m)
    expect run_command("preview net").stdout.starts_with("From operating day 2027-03-02")
  })
}

test "a day ends at 05:00 on the wall clock, also when the clocks change" with scenarios {
  // The hours from the test's start until 05:00 on March 28 and on October 31.
  (hours, ending, next) = each((27 * 24 - 6, "03-27", "03-28"), (244 * 24 - 5, "10-30", "10-31"))
  with_three_days(() => {
    move_clock(1h * hours - 2m)
    expect run_command("preview net").stdout.starts_with("From operating day 2027-{ending}")
    move_clock(3m)
    expect run_command("preview net").stdout.starts_with("From operating day 2027-{next}")
  })
}

test "a sleeper keeps its day open until it arrives, unless a run has closed it" with scenarios {
  under_way = """
    From operating day 2127-03-01: 2 distinct sets

    Set 0163ce4df394690a, 3 days:
      regular.txt: S1
      on 2127-03-02..2127-03-04

    Set e56a0b57e44604c2, 1 day, like the first except:
      sleeper.txt: NJ
      not running: S1
      on 2127-03-01

    """
  arrived = """
    From operating day 2127-03-02: 1 distinct set

    Set 0163ce4df394690a, 3 days:
      regular.txt: S1
      on 2127-03-02..2127-03-04

    To shelve, with no remaining date to govern:
      sleeper.txt

    """
  closed = """
    Closed by an earlier run, 1 day:
      not over yet, but too late for any change
      on 2127-03-01

    S1: (none) -> regular.txt
      + train 1 05:16 05:48 Bern - Thun
      on 2127-03-02..2127-03-04

    Days changed: 3

    """
  head = "priority 0\nruns 2127-03-02..2127-03-04\nline S1\n"
  with_ten_days(() => {
    write_file("net/timetables/regular.txt", "{head}train 1 05:16 05:48 Bern - Thun\n")
    write_file("net/timetables/regular.txt~", head)
    write_file("net/timetables/.notes", "not a timetable\n")
    write_file(
      "net/timetables/sleeper.txt",
      "priority 0\nruns 2127-03-01\nline NJ\ntrain 467 21:40 09:10 Zürich - Wien\n",
    )
    expect run_command("preview net --at 2127-03-02T09:10") == CommandResult { stdout: under_way }
    expect run_command("preview net --at 2127-03-02T09:11") == CommandResult { stdout: arrived }

    write_file("net/first-open-day", "2127-03-02\n")
    expect_report(closed, " --at 2127-03-02T09:10")
    expect run_command("apply net") == failure(
      "net/first-open-day: 2127-03-02 is still to come, so correct the clock or this date"
    )
  })
}

test "an edit changes the remaining days, and not the past ones" with scenarios {
  with_three_days(() => {
    expect_apply()
    move_clock(24h)
    write_file("net/timetables/regular", regular.replace("05:30", "05:31"))
    expect_apply()
    expect folder_on(1) == regular_day
    expect folder_on(3) == regular_day.replace("05:30", "05:31")
  })
}

test "a day that a run found over isn't reopened by a train that's added later" with scenarios {
  with_three_days(() => {
    expect_apply()
    move_clock(44h)  // It's 06:00 on March 3.
    expect_apply()
    expect names_in("net/timetables") == ["regular"]

    write_file("net/timetables/sleeper", sleeper)
    command = each("preview net", "preview net --at 2027-03-03T07:00", "apply net")
    expect run_command(command).stdout.starts_with("""
      From operating day 2027-03-03: 1 distinct set

      Closed by an earlier run, 1 day:
        not over yet, but too late for any change
        on 2027-03-02

      """)
    expect folder_on(2) == works_day

    // The new file still isn't shelved until its train has arrived.
    expect names_in("net/timetables") == ["regular", "sleeper"]
    move_clock(4h)
    expect_apply()
    expect names_in("net/timetables") == ["regular"]
    expect folder_on(2) == works_day
  })
}

test "a clock that's set back reopens no day" with scenarios {
  with_three_days(() => {
    expect_apply()
    move_clock(44h)
    expect_apply()
    move_clock(-2h)  // It's 04:00 on March 3.
    expect_apply()
    expect folder_on(2) == works_day

    move_clock(-5h)
    expect run_command(each("apply net", "preview net", "changes net")) == failure(
      "net/first-open-day: 2027-03-03 is still to come, so correct the clock or this date"
    )
    expect folder_on(2) == works_day
    expect run_command("preview net --at 2027-03-02T12:00").stdout
      .starts_with("From operating day 2027-03-02")
  })
}

test "a damaged record of the closed days stops the run" with scenarios {
  with_three_days(() => {
    write_file("net/first-open-day", each("", "2027-03", "yesterday"))
    expect run_command("apply net")
      == failure("net/first-open-day: expected a date such as 2027-03-01")
    expect names_in("net") == ["first-open-day", "timetables"]
  })
}
