import ./samples { march, march_at }

test "a day lasts until 05:00, or until its last train has arrived" {
  files = [timetable.parse("sleeper", "priority 0\nruns 2027-03-05\nline NJ\ntrain 1 21:40 09:10")]
  expect first_remaining_day(files, march_at(5, 0, 0)) == march(4)
  expect first_remaining_day(files, march_at(5, 4, 59)) == march(4)
  expect first_remaining_day(files, march_at(5, 5, 0)) == march(5)
  expect first_remaining_day(files, march_at(6, 9, 10)) == march(5)
  expect first_remaining_day(files, march_at(6, 9, 11)) == march(6)
}

test "the last train may be on any line of any file, and in any row" {
  (early, late) = ("train 1 23:00 06:00", "train 2 21:40 09:10")
  trains = each([early, late], [late, early]).join(each("\n", "\nline X\n"))
  files = [
    timetable.parse("a", "priority 9\nruns 2027-03-05\nline NJ"),
    timetable.parse("b", "priority 0\nruns 2027-03-05\nline NJ\n{trains}"),
  ]
  expect first_remaining_day(files, march_at(6, 9, 10)) == march(5)
  expect first_remaining_day(files, march_at(6, 9, 11)) == march(6)
}
