// The dated links: those that `apply` makes, and those that were made by hand. tangled_links.tests
// has the generated ones.
import server/scenarios { CommandResult, read_file, remove_file, run_command, write_file }
import ./machine {
  apply_approved, approve, approve_and_apply, expect_apply, expect_refusal, expect_report, failure,
  folder_on, link_by_hand, link_of, names_in, s1_on, set_mode, set_name_of, set_of, snapshot,
  substitute, would_follow,
}
import ./networks {
  bus, first_preview, regular, regular_day, ten_days, with_ten_days, with_three_days, works_day,
}

test "apply links each day, and identical days share a folder" with scenarios {
  with_three_days(() => {
    expect run_command("apply net") == CommandResult {
      stdout: "{first_preview}\nLinked 3 days, and unlinked 0.\nShelved 1 file.\n",
    }

    expect names_in("net/days") == ["2027-03-01", "2027-03-02", "2027-03-03"]
    expect folder_on(1) == regular_day
    expect folder_on(2) == works_day
    expect link_of(3) == link_of(1)
    expect run_command("apply net").stdout
      .ends_with("\nLinked 0 days, and unlinked 0.\nShelved 0 files.\n")
  })
}

test "a day loses its link when it's blocked, or when no line runs any more" with scenarios {
  with_three_days(() => {
    expect_apply()
    remove_file("net/timetables/bus")
    write_file("net/timetables/regular", regular.replace("03-03", "03-02"))
    expect_apply(exit_code: 1)
    expect names_in("net/days") == ["2027-03-01"]

    write_file("net/timetables/bus", bus)
    expect_apply()
    expect folder_on(2) == works_day
  })
}

test "a folder in a link's place stops apply before it writes its record or a set" with scenarios {
  with_ten_days(() => {
    write_file("net/days/2127-03-02/S1.txt", "by hand\n")
    before = snapshot()
    expect run_command("apply net")
      == failure("net/days/2127-03-02: isn't a link, so move it away first")
    expect snapshot() == before
  })
}

test "a link that was made by hand keeps its set, and other entries in days/ stay" with scenarios {
  with_three_days(() => {
    expect_apply()
    works_set = set_name_of(2)
    link_by_hand("days/works", "../sets/{works_set}")
    write_file("net/days/2027-02-01", "a past day, by hand")
    remove_file("net/timetables/works")
    expect_apply()
    expect set_name_of(2) != works_set
    expect names_in("net/sets").has(works_set)
    expect read_file("net/days/2027-02-01") == "a past day, by hand"
  })
}

test "a link that was made by hand counts by where it leads" with scenarios {
  (written, leads_to_set) = each(
    ("../SET/", true),
    ("2027-03-01", true),
    ("2027-03-09", false),
    ("../timetables", false),
    ("../SET/S1.txt", false),
  )
  with_three_days(() => {
    expect_apply()
    link_by_hand("days/2027-03-09", written.replace("SET", "sets/{set_name_of(1)}"))
    going = "S1: regular -> (none)\n  - train 1 23:46 00:18 Bern - Thun\n  on 2027-03-09\n\n"
      + "S3: regular -> (none)\n  - train 3 05:30 06:08\n  on 2027-03-09\n\nDays changed: 1\n"
    expect_report(if leads_to_set { going } else { "Days changed: 0\n" })
  })
}

test "a blocked day is withdrawn even if its link leads to no set" with scenarios {
  with_three_days(() => {
    expect_apply()
    substitute(set_of(2), :nothing)
    remove_file("net/timetables/bus")
    outcome = run_command("changes net")
    expect outcome.exit_code == 1
    expect outcome.stdout.starts_with("Blocked, so withdrawn:\n  on 2027-03-02\n\nBLOCKED")
    expect outcome.stdout.ends_with("Days changed: 1\n")
  })
}

test "no apply changes or removes a link that a past day leads through" with scenarios {
  edited =
    each(ten_days.replace("05:16", "05:17"), ten_days.replace("line", "except 2127-03-02\nline"))
  command = each(apply_approved, "apply net")
  with_ten_days(() => {
    expect_apply()
    link_by_hand("days/2027-01-03", "2127-03-02")
    write_file("net/timetables/regular.txt", edited)
    approve()
    before = snapshot()
    expect run_command(command) == failure(would_follow("2027-01-03", "2127-03-02"))
    expect snapshot() == before
    expect s1_on("2027-01-03")?.contains("05:16") == true
  })
}

test "no apply changes a link that a later day leads through" with scenarios {
  target = each("2027-03-01", "../days/2027-03-01/", "monday")
  with_three_days(() => {
    expect_apply()
    link_by_hand("days/monday", "2027-03-01")
    link_by_hand("days/2027-03-08", "2027-03-08")
    link_by_hand("days/2027-03-09", target)

    write_file("net/timetables/bus", bus.replace("28:50", "28:51"))
    approve_and_apply(" --until 2027-03-02")  // Only March 2 changes.

    write_file("net/timetables/regular", regular.replace("06:08", "06:09"))
    approve(" --until 2027-03-02")
    refusal = would_follow("2027-03-09", "2027-03-01")
    expect_refusal(refusal, " --until 2027-03-02")
    expect run_command("apply net --until 2027-03-02") == failure(refusal)
    expect link_of(9) == target
  })
}

test "a past day's link stops no apply where it can't be followed" with scenarios {
  target = each(
    "../../other/days/2027-03-01",
    "/",
    "../private/days",
    "x".repeat(300),
    "2027-02-01",
    "../first-open-day/../days/2027-03-01",
  )
  with_three_days(() => {
    expect_apply()
    write_file("net/private/notes", "mine")
    set_mode("net/private", 0)
    link_by_hand("days/2027-02-01", target)
    write_file("net/timetables/regular", regular.replace("06:08", "06:09"))
    expect_apply()
  })
}

test "a later link isn't in the way just because its path has a date in it" with scenarios {
  with_three_days(() => {
    expect_apply()
    write_file("net/manual/2027-03-01/S1.txt", "by hand")
    link_by_hand("days/2027-03-03", "../manual/2027-03-01")
    write_file("net/timetables/regular", regular.replace("06:08", "06:09"))
    approve_and_apply(" --until 2027-03-02")
    expect s1_on("2027-03-03") == "by hand"
  })
}
