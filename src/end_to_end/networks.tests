// The timetables with which the tests start, and what the program makes of them.
import server/scenarios { remove_file, write_file }
import ../main { with_files }
import ./machine { expect_apply }

pub fn with_no_timetables(scene: fn()) {
  with_files([("net/timetables/.keep", "")], () => {
    remove_file("net/timetables/.keep")
    scene()
  })
}

pub const regular = """
  priority 0
  runs 2027-02-01..2027-03-03
  line S1
  train 1 23:46 00:18 Bern - Thun
  line S3
  train 3 05:30 06:08
  """
pub const works = "priority 20\nruns 2027-03-02\nrequires bus\nline S1"
pub const bus = "priority 20\nruns 2027-03-02\nline EV1\ntrain 9 28:50 05:30"
pub const carnival = "priority 10\nruns 2027-02-11\nline S1"

// March 1 to 3 run, with works and their bus on March 2. The carnival is over.
pub fn with_three_days(scene: fn()) {
  with_files(
    [
      ("net/timetables/regular", regular),
      ("net/timetables/works", works),
      ("net/timetables/bus", bus),
      ("net/timetables/carnival", carnival),
    ],
    scene,
  )
}

pub const first_preview = """
  From operating day 2027-03-01: 2 distinct sets

  Set 9befcd381db23248, 2 days:
    regular: S1, S3
    on 2027-03-01..2027-03-03 mon,wed

  Set edcb7f479dec2654, 1 day, like the first except:
    bus: EV1
    works: S1
    on 2027-03-02

  To shelve, with no remaining date to govern:
    carnival

  """

pub const first_report = """
  EV1: (none) -> bus
    + train 9 28:50 05:30
    on 2027-03-02

  S1: (none) -> regular
    + train 1 23:46 00:18 Bern - Thun
    on 2027-03-01..2027-03-03 mon,wed

  S1: (none) -> works
    on 2027-03-02

  S3: (none) -> regular
    + train 3 05:30 06:08
    on 2027-03-01..2027-03-03

  Days changed: 3

  """

pub const regular_s1 = "# from regular\nline S1\ntrain 1 23:46 00:18 Bern - Thun\n"
pub const regular_s3 = "# from regular\nline S3\ntrain 3 05:30 06:08\n"
pub const regular_day = "S1.txt\n{regular_s1}S3.txt\n{regular_s3}"

pub const works_day = "EV1.txt\n# from bus\nline EV1\ntrain 9 28:50 05:30\n"
  + "S1.txt\n# from works\nline S1\nS3.txt\n{regular_s3}"

// Its train leaves on March 2, and arrives at 09:10 on March 3.
pub const sleeper = "priority 0\nruns 2027-03-02\nline NJ\ntrain 7 21:40 09:10"

// Leaves the next run with a day to relink, a day to unlink, a file to shelve and sets to remove.
pub fn prepare_every_kind_of_change() {
  expect_apply()
  write_file("net/timetables/regular", regular.replace("06:08", "06:09").replace("03-03", "03-02"))
  write_file("net/timetables/fair", carnival)
}

pub const ten_days =
  "priority 0\nruns 2127-03-01..2127-03-10\nline S1\ntrain 1 05:16 05:48 Bern - Thun\n"

// These days are a century ahead, so none of them is over.
pub fn with_ten_days(scene: fn()) {
  with_files([("net/timetables/regular.txt", ten_days)], scene)
}
