// The text that `preview` prints.
import server/scenarios { CommandResult, run_command, write_file }
import ./networks { first_preview, ten_days, with_ten_days, with_three_days, works }

test "preview lists the sets and the files to shelve, and skips backups" with scenarios {
  with_three_days(() => {
    write_file("net/timetables/works~", works)
    write_file("net/timetables/.works.swp", [0xff])
    expect run_command("preview net") == CommandResult { stdout: first_preview }
  })
}

test "preview explains blocked days, and shows gaps in the service" with scenarios {
  with_three_days(() => {
    write_file("net/timetables/fair", "priority 5\nruns 2027-03-05\nline S1")
    write_file("net/timetables/race", "priority 5\nruns 2027-03-05\nline S1")
    write_file(
      "net/timetables/tour",
      "priority 5\nruns 2027-03-05\nrequires bus\nrequires boat\nrequires race\nline S3",
    )
    expected = """
      From operating day 2027-03-04: 0 distinct sets

      No line runs, 1 day:
        on 2027-03-04

      BLOCKED, 1 day:
        fair and race clash on S1 at priority 5
        tour requires bus, which doesn't run then
        tour requires boat, which isn't among the timetables
        tour requires race, which doesn't govern S1 then
        on 2027-03-05

      To shelve, with no remaining date to govern:
        carnival
        regular
        works

      """
    expect run_command("preview net --at 2027-03-04T12:00")
      == CommandResult { exit_code: 1, stdout: expected }
  })
}

test "preview gives each reason why a companion doesn't apply" with scenarios {
  expected = """
    From operating day 2127-03-01: 1 distinct set

    Set 0163ce4df394690a, 2 days:
      regular.txt: S1
      on 2127-03-01..2127-03-02

    No line runs, 1 day:
      on 2127-03-03

    BLOCKED, 2 days:
      works.txt requires bus.txt, which doesn't run then
      works.txt requires boat.txt, which isn't among the timetables
      works.txt requires regular.txt, which doesn't govern S1 then
      on 2127-03-04..2127-03-05

    """
  with_ten_days(() => {
    write_file("net/timetables/regular.txt", ten_days.replace("03-10", "03-05\nexcept 2127-03-03"))
    write_file(
      "net/timetables/works.txt",
      "priority 20\nruns 2127-03-04..2127-03-05\n"
        + "requires bus.txt\nrequires boat.txt\nrequires regular.txt\nline S1\n",
    )
    write_file("net/timetables/bus.txt", "priority 20\nruns 2126-03-04..2126-03-05\nline EV1\n")
    expect run_command("preview net --at 2127-03-01T12:00")
      == CommandResult { exit_code: 1, stdout: expected }
  })
}

test "preview names a usual line that doesn't run" with scenarios {
  with_three_days(() => {
    write_file("net/timetables/fair", "priority 5\nruns 2027-03-04\nline S1")
    expect run_command("preview net").stdout
      .contains("  fair: S1\n  not running: S3\n  on 2027-03-04\n")
  })
}
