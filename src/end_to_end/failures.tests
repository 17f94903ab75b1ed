// Runs that lose their reader, meet a failing disk, are killed, or overlap with another.
import server/scenarios {
  check_concurrent, main_host, move_clock, read_file, remove_file, run_command, start_command,
  write_file,
}
import ./machine {
  apply_approved, approve, expect_apply, folder_on, link_of, names_in, s1_on, set_of,
}
import ./networks {
  carnival, prepare_every_kind_of_change, regular_day, sleeper, with_ten_days, with_three_days,
  works_day,
}

test "a run whose reader has gone says so, and changes nothing" with scenarios {
  with_three_days(() => {
    process = start_command(each("apply net", "preview net", "changes net"))
    process.close_output()
    expect process.wait_for_exit(10s) == 2
    expect process.stderr().starts_with("dayfolders: standard output: ")
    expect names_in("net") == ["timetables"]
  })
}

test "whatever fails, each day is whole, no file is lost and the next run finishes" with scenarios {
  set_time_limit(120s)
  new_regular_day = regular_day.replace("06:08", "06:09")
  new_works_day = works_day.replace("06:08", "06:09")
  with_three_days(() => {
    prepare_every_kind_of_change()

    // A jump of the date would rightly change which days remain.
    first_run = simulate(except: [:clock_jump], () => run_command("apply net"))
    expect folder_on(1) == regular_day or folder_on(1) == new_regular_day
    expect folder_on(2) == works_day or folder_on(2) == new_works_day
    expect folder_on(3) == regular_day or folder_on(3) is none
    expect (read_file("net/timetables/fair") else read_file("net/shelf/fair")) == carnival

    if first_run.exit_code != 0 { expect_apply() }
    scenarios.power_loss()
    expect names_in("net/days") == ["2027-03-01", "2027-03-02"]
    expect folder_on(1) == new_regular_day
    expect folder_on(2) == new_works_day
    expect names_in("net/timetables") == ["bus", "regular", "works"]
    expect read_file("net/shelf/fair") == carnival
    expect names_in("net/sets").size == 2
  })
}

test "whatever fails, a day whose files were shelved stays closed" with scenarios {
  set_time_limit(120s)
  with_three_days(() => {
    expect_apply()
    move_clock(44h)
    _ = simulate(except: [:clock_jump], () => run_command("apply net"))
    scenarios.power_loss()
    was_shelved = names_in("net/timetables") != ["bus", "regular", "works"]

    write_file("net/timetables/sleeper", sleeper)
    expect_apply()
    with_sleeper =
      works_day.replace("S1.txt", "NJ.txt\n# from sleeper\nline NJ\ntrain 7 21:40 09:10\nS1.txt")
    expect folder_on(2) == works_day or (not was_shelved and folder_on(2) == with_sleeper)
  })
}

test "whatever fails, a day has a folder while its set is rebuilt" with scenarios {
  set_time_limit(120s)
  with_three_days(() => {
    expect_apply()
    set = set_of(1)
    write_file("{set}/notes", "by hand")

    _ = simulate(except: [:clock_jump], () => run_command("apply net"))
    expect folder_on(1) == regular_day or folder_on(1) == "{regular_day}notes\nby hand"
    expect_apply()
    scenarios.power_loss()
    expect folder_on(1) == regular_day
    expect folder_on(2) == works_day
    expect names_in("net/sets").size == 2
  })
}

test "whatever fails, the days after --until keep their links and folders" with scenarios {
  set_time_limit(120s)
  with_three_days(() => {
    prepare_every_kind_of_change()
    later = (link_of(2), link_of(3))

    // A jump of the date would rightly change which days remain.
    _ = simulate(except: [:clock_jump], () => run_command("apply net --until 2027-03-01"))
    scenarios.power_loss()
    expect (link_of(2), link_of(3)) == later
    expect (folder_on(2), folder_on(3)) == (works_day, regular_day)
  })
}

test "a failed apply doesn't repair a set under a day that's leaving it" with scenarios {
  command = each(apply_approved, "apply net")
  trains = "train 1 05:20 05:48 Bern - Thun\n".repeat(100)
  with_ten_days(() => {
    expect_apply()
    retimed = (s1_on("2127-03-05") else panic("it was published")).replace("05:16", "05:20")
    path = "net/sets/{names_in("net/sets")[0]}/S1.txt"
    remove_file(path)
    write_file(path, retimed)
    write_file("net/timetables/works.txt", "priority 9\nruns 2127-03-05\nline S1\n{trains}")
    approve()
    main_host().edit_disk(disk => { disk.max_file_size = 512 })
    expect run_command(command).exit_code == 2
    expect s1_on("2127-03-05") == retimed

    main_host().edit_disk(disk => { disk.max_file_size = 1 << 20 })
    expect run_command(command).stdout
      .ends_with("Linked 1 day, and unlinked 0.\nShelved 0 files.\n")
    expect s1_on("2127-03-04")?.contains("05:16") == true
    expect names_in("net/sets").size == 2
  })
}

test "two commands at once act as if one ran after the other" with scenarios {
  set_time_limit(120s)
  (first, second) = each(("apply", "apply"), ("apply", "preview"), ("preview", "apply"))
  with_three_days(() => {
    prepare_every_kind_of_change()
    check_concurrent("{first} net", "{second} net")
  })
}

test "two runs up to different dates act as if one ran after the other" with scenarios {
  set_time_limit(120s)
  with_three_days(() => {
    prepare_every_kind_of_change()
    approve(" --until 2027-03-01")
    check_concurrent("{apply_approved} --until 2027-03-01", "apply net --until 2027-03-02")
  })
}

test "a report or an approved apply acts wholly before or after another apply" with scenarios {
  set_time_limit(120s)
  (first, second) = each(
    (apply_approved, "apply net"),
    ("apply net", apply_approved),
    ("apply net", "changes net"),
    ("changes net", "apply net"),
  )
  with_three_days(() => {
    prepare_every_kind_of_change()
    approve()
    check_concurrent(first, second)
  })
}
