// `apply --approved`, which publishes only what a saved report says.
import sim
import server/scenarios {
  CommandResult, move_clock, remove_file, run_command, start_command, write_file,
}
import ../main { with_files }
import ./machine {
  apply_approved, approve, expect_apply, expect_approved_output, expect_refusal, expect_report,
  folder_on, names_in, set_of,
}
import ./networks {
  bus, first_report, prepare_every_kind_of_change, regular, regular_day, with_three_days, works_day,
}

test "an approved apply prints the report, the files to shelve and its last rows" with scenarios {
  with_three_days(() => {
    write_file("ok", first_report.replace("\n", each("\n", "\r\n")))
    expect run_command(apply_approved) == CommandResult {
      stdout: "{first_report}\nTo shelve, with no remaining date to govern:\n  carnival\n\n"
        + "Linked 3 days, and unlinked 0.\nShelved 1 file.\n",
    }

    expect (folder_on(1), folder_on(2)) == (regular_day, works_day)
    expect_refusal()  // Those changes have been made.
  })
}

test "an approval that's unreadable or isn't the report changes nothing" with scenarios {
  with_three_days(() => {
    expect_refusal("ok: no such file or folder")
    write_file("ok", concat([first_report, [0xff]]))
    expect_refusal()
    expect names_in("net") == ["timetables"]
  })
}

type Event = timetable_edited | day_ended | set_edited | applied

test "an approval lapses if the changes are no longer the same" with scenarios {
  event = each(Event.all)
  with_three_days(() => {
    prepare_every_kind_of_change()
    approve()
    match event {
      :timetable_edited => write_file("net/timetables/bus", bus.replace("28:50", "28:51"))
      :day_ended => move_clock(24h)
      :set_edited => remove_file("{set_of(2)}/EV1.txt")
      :applied => expect_apply()
    }

    expect_refusal()
  })
}

test "an approval doesn't fit a train that differs only in a control character" with scenarios {
  (approved, other) = each(("\t", "\u{1}"), ("\u{1}", "\u{2}"), ("\u{1}", `\u{1}`))
  with_three_days(() => {
    write_file("net/timetables/bus", "{bus} Bern{approved}Thun")
    approve()
    write_file("net/timetables/bus", "{bus} Bern{other}Thun")
    expect_refusal()
  })
}

test "an approved apply whose reader has gone changes nothing" with scenarios {
  with_three_days(() => {
    approve()
    process = start_command(apply_approved)
    process.close_output()
    expect process.wait_for_exit(10s) == 2
    expect names_in("net") == ["timetables"]
  })
}

test "an edit at any point of an approved apply isn't published" with scenarios {
  set_time_limit(120s)
  operation = each(1..=200)
  with_three_days(() => {
    approve()
    (outcome, edited) = sim.pause_at_file_operation(
      operation,
      1m,
      () => run_command(apply_approved),
      _ => write_file("net/timetables/regular", regular.replace("06:08", "06:09")),
    )

    if operation == 200 { expect edited is none }  // So no operation was left out.
    if outcome.stdout.is_empty() {
      expect (outcome.exit_code, names_in("net")) == (2, ["timetables"])
    } else {
      expect [1, 2, 3].map(day => folder_on(day) else "") == [regular_day, works_day, regular_day]
    }
  })
}

const opening_report = """
  S1: (none) -> regular.txt
    + train 101 05:16 05:48 Bern - Thun
    + train 199 23:46 00:18 Bern - Thun
    on 2127-03-01..2127-03-10

  S3: (none) -> regular.txt
    + train 301 05:30 06:08 Bern - Biel
    on 2127-03-01..2127-03-10

  Days changed: 10

  """

const works_report = """
  EV1: (none) -> bus.txt
    + train 951 24:08 24:35 Wichtrach - Thun
    on 2127-03-01..2127-03-09 sat,sun

  S1: regular.txt -> works.txt
    - train 199 23:46 00:18 Bern - Thun
    + train 199 23:46 00:03 Bern - Wichtrach
    on 2127-03-01..2127-03-09 sat,sun

  S1: regular.txt -> fair.txt
    - train 101 05:16 05:48 Bern - Thun
    - train 199 23:46 00:18 Bern - Thun
    on 2127-03-04

  S3: regular.txt -> fair.txt
    on 2127-03-04

  Days changed: 5

  """

const last_night_report = """
  EV1: (none) -> bus.txt
    + train 951 24:08 24:35 Wichtrach - Thun
    on 2127-03-09

  S1: regular.txt -> works.txt
    - train 199 23:46 00:18 Bern - Thun
    + train 199 23:46 00:04 Bern - Wichtrach
    on 2127-03-09

  Days changed: 1

  """

const clash_report = """
  EV1: (none) -> bus.txt
    + train 951 24:08 24:35 Wichtrach - Thun
    on 2127-03-01..2127-03-02
    on 2127-03-09

  S1: regular.txt -> works.txt
    - train 199 23:46 00:18 Bern - Thun
    + train 199 23:46 00:04 Bern - Wichtrach
    on 2127-03-01..2127-03-02
    on 2127-03-09

  S1: regular.txt -> fair.txt
    - train 101 05:16 05:48 Bern - Thun
    - train 199 23:46 00:18 Bern - Thun
    on 2127-03-04

  S1: regular.txt -> (none)
    - train 101 05:16 05:48 Bern - Thun
    - train 199 23:46 00:18 Bern - Thun
    on 2127-03-10

  S3: regular.txt -> regular.txt
    + train 301 05:30 06:08 Bern - Biel
    on 2127-03-01..2127-03-07 mon,wed-sun
    on 2127-03-09

  S3: regular.txt -> fair.txt
    on 2127-03-04

  S3: regular.txt -> (none)
    - train 301 05:30 06:08 Bern - Biel
    on 2127-03-10

  Blocked, so withdrawn:
    on 2127-03-08

  BLOCKED, 1 day:
    tie.txt and works.txt clash on S1 at priority 20
    on 2127-03-08

  Days changed: 10

  """

test "a season's edits are reported, approved and published" with scenarios {
  s1 = "line S1\ntrain 101 05:16 05:48 Bern - Thun\ntrain 199 23:46 00:18 Bern - Thun\n"
  to_biel = "train 301 05:30 06:08 Bern - Biel\n"
  base = "priority 0\nruns 2127-03-01..2127-03-10\n{s1}line S3\n{to_biel}"
  weekends = "priority 20\nruns 2127-03-01..2127-03-09 sat,sun\n"
  shortened =
    "{weekends}requires bus.txt\n" + s1.replace("00:18 Bern - Thun", "00:03 Bern - Wichtrach")
  by_bus = "{weekends}line EV1\ntrain 951 24:08 24:35 Wichtrach - Thun\n"
  fair = "priority 10\nruns 2127-03-04\nline S3\n{to_biel}line S1\n"
  with_files([("net/timetables/regular.txt", base)], () => {
    expect_report(opening_report)
    expect_approved_output(
      opening_report,
      "",
      "Linked 10 days, and unlinked 0.\nShelved 0 files.\n",
    )

    write_file("net/timetables/works.txt", shortened)
    write_file("net/timetables/bus.txt", by_bus)
    write_file("net/timetables/fair.txt", fair)
    expect_report(works_report)
    write_file("ok", works_report)
    write_file("net/timetables/works.txt", shortened.replace("00:03", "00:04"))
    expect_refusal()
    expect_report(last_night_report, " --at 2127-03-10T00:20")

    write_file("net/timetables/regular.txt", base.replace("03-10", "03-09") + to_biel)
    write_file("net/timetables/tie.txt", "priority 20\nruns 2127-03-08\nline S1\n")
    write_file("net/timetables/spare.txt", "priority -1\nruns 2127-03-05\nline S3\n")
    expect run_command("changes net") == CommandResult { exit_code: 1, stdout: clash_report }
    write_file("ok", clash_report.replace("\n", "\r\n"))
    expect run_command(apply_approved) == CommandResult {
      exit_code: 1,
      stdout: "{clash_report}\nTo shelve, with no remaining date to govern:\n  spare.txt\n\n"
        + "Linked 8 days, and unlinked 2.\nShelved 1 file.\n",
    }

    expect run_command("changes net") == CommandResult {
      exit_code: 1,
      stdout: "BLOCKED, 1 day:\n  tie.txt and works.txt clash on S1 at priority 20\n"
        + "  on 2127-03-08\n\nDays changed: 0\n",
    }
  })
}
