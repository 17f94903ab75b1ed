// How the sets are told apart, repaired and removed.
import server/scenarios { main_host, move_clock, read_file, remove_file, run_command, write_file }
import ./machine {
  Substitute, expect_apply, folder_on, link_of, names_in, set_mode, set_name_of, set_of, substitute,
}
import ./networks { regular, regular_day, regular_s1, regular_s3, with_three_days, works_day }

test "days stay apart if their files differ only by a name that can't be shown" with scenarios {
  with_three_days(() => {
    write_file("net/timetables/fair\u{1}", "priority 5\nruns 2027-03-01\nline S1")
    write_file("net/timetables/fair\u{2}", "priority 5\nruns 2027-03-03\nline S1")
    expect_apply()
    expect link_of(1) != link_of(3)
    expect folder_on(each(1, 3)) == "S1.txt\n# from fair\u{fffd}\nline S1\nS3.txt\n{regular_s3}"
    expect run_command("apply net").stdout.contains("Linked 0 days")
  })
}

test "a set that was changed by hand is rebuilt" with scenarios {
  (removed, added) = each(
    ("S1.txt", "S1.txt"),
    ("S1.txt", "S9.txt"),
    ("", "S1 copy.txt"),
    ("S1.txt", "S1.txt/inside"),
  )
  can_swap = each(true, false)
  with_three_days(() => {
    main_host().edit_disk(disk => { disk.supports_swaps = can_swap })
    expect_apply()
    set = set_of(1)
    if removed != "" { remove_file("{set}/{removed}") }
    write_file("{set}/{added}", "wrong")
    expect_apply()
    expect folder_on(1) == regular_day
    expect folder_on(2) == works_day
    expect names_in("net/sets").size == 2
  })
}

test "a day has its rebuilt folder even if the old one can't be deleted" with scenarios {
  can_swap = each(true, false)
  with_three_days(() => {
    main_host().edit_disk(disk => { disk.supports_swaps = can_swap })
    expect_apply()
    write_file("{set_of(1)}/locked/notes", "by hand")
    set_mode("{set_of(1)}/locked", 0o555)
    expect run_command("apply net").exit_code == 2
    expect folder_on(1) == regular_day
  })
}

test "a set is rebuilt, whatever has taken its place or its file's" with scenarios {
  (inside, kind, can_swap) = (each("", "/S1.txt"), each(Substitute.all), each(true, false))
  with_three_days(() => {
    main_host().edit_disk(disk => { disk.supports_swaps = can_swap })
    expect_apply()
    substitute(set_of(1) + inside, kind)
    expect_apply()
    expect folder_on(1) == regular_day
    expect names_in("net/sets").size == 2
    expect read_file(if inside == "" { "net/original/S1.txt" } else { "net/original" })
      == regular_s1
  })
}

test "a set is removed once no link leads to it" with scenarios {
  with_three_days(() => {
    expect_apply()
    write_file("net/sets/notes", "mine")
    move_clock(24h)
    write_file("net/timetables/regular", regular.replace("05:30", "05:31"))
    expect_apply()
    linked = [1, 2, 3].map(day => set_name_of(day))
    expect names_in("net/sets") == linked.sorted() + ["notes"]
  })
}
