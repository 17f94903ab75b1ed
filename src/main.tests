// These tests run the real main on a simulated machine. Its clock starts on Monday 2027-03-01, at
// 10:00 in Switzerland.
import server/scenarios { CommandResult, move_clock, run_command, write_file }

const regular = """
  priority 0
  runs 2027-02-01..2027-03-03
  line S1
  train 1 23:46 00:18 Bern - Thun
  line S3
  train 3 05:30 06:08
  """
const works = "priority 20\nruns 2027-03-02\nrequires bus\nline S1"
const bus = "priority 20\nruns 2027-03-02\nline EV1\ntrain 9 28:50 05:30"
const carnival = "priority 10\nruns 2027-02-11\nline S1"

fn with_tool(scene: fn()) {
  scenarios.run(
    main,
    autostart: false,
    files: [
      ("net/timetables/regular", regular),
      ("net/timetables/works", works),
      ("net/timetables/bus", bus),
      ("net/timetables/carnival", carnival),
    ],
    scene,
  )
}

const example_preview = """
  From operating day 2027-03-01: 2 distinct sets

  Set 9befcd381db23248, 2 days:
    regular: S1, S3
    on 2027-03-01..2027-03-03 mon,wed

  Set edcb7f479dec2654, 1 day, like the first except:
    bus: EV1
    works: S1
    on 2027-03-02

  To shelve, with no remaining date to govern:
    carnival

  """

test "preview lists the sets and the files to shelve, and skips backups" with scenarios {
  with_tool(() => {
    write_file("net/timetables/works~", works)
    write_file("net/timetables/.works.swp", [0xff])
    expect run_command("preview net") == CommandResult { stdout: example_preview }
  })
}

test "preview explains blocked days, and shows gaps in the service" with scenarios {
  with_tool(() => {
    write_file("net/timetables/fair", "priority 5\nruns 2027-03-05\nline S1")
    write_file("net/timetables/race", "priority 5\nruns 2027-03-05\nline S1")
    write_file(
      "net/timetables/tour",
      "priority 5\nruns 2027-03-05\nline S3\nrequires bus\nrequires boat\nrequires race",
    )
    expected = """
      From operating day 2027-03-04: 0 distinct sets

      No line runs, 1 day:
        on 2027-03-04

      BLOCKED, 1 day:
        fair and race clash on S1 at priority 5
        tour requires bus, which doesn't run then
        tour requires boat, which isn't among the timetables
        tour requires race, which doesn't govern S1 then
        on 2027-03-05

      To shelve, with no remaining date to govern:
        carnival
        regular
        works

      """
    expect run_command("preview net --at 2027-03-04T12:00")
      == CommandResult { exit_code: 1, stdout: expected }
  })
}

test "preview names a usual line that doesn't run" with scenarios {
  with_tool(() => {
    write_file("net/timetables/fair", "priority 5\nruns 2027-03-04\nline S1")
    expect run_command("preview net").stdout
      .contains("  fair: S1\n  not running: S3\n  on 2027-03-04\n")
  })
}

test "the clock is read in Swiss time" with scenarios {
  with_tool(() => {
    move_clock(18h + 58m)
    expect run_command("preview net").stdout.starts_with("From operating day 2027-03-01")
    move_clock(3m)
    expect run_command("preview net").stdout.starts_with("From operating day 2027-03-02")
  })
}

fn failure(message: Str) -> CommandResult {
  CommandResult { exit_code: 2, stderr: "dayfolders: {message}\n" }
}

test "input that can't be read exits with 2" with scenarios {
  with_tool(() => {
    expect run_command("preview nowhere") == failure("nowhere: no such file or folder")
    expect run_command("preview net --at noon").exit_code == 2
    write_file("net/timetables/typo", "priority 1\npriority 2")
    expect run_command("preview net") == failure("typo:2: the file already has a priority")
  })
}
