import ./samples { march, sample }
import ./timetable { Timetable }

// March 1 isn't over, and `first_open` is in March too.
fn report_of(before: List<Timetable>, after: List<Timetable>, first_open: Int = 1) -> Text {
  (earlier, network) = (Network(before), Network(after))
  built = daily_sets.of_plan(earlier, Plan(earlier, march(first_open)))
  plan = Plan(network, march(1), march(first_open))
  text(network, plan, daily_sets.of_plan(network, plan), day_folders.of_sets(earlier, built), [])
}

test "with no change, there's only the count" {
  files: List<Timetable> = [sample("regular", 0, "S1", 1, 5)]
  expect report_of(files, files) == "Days changed: 0\n"
  expect report_of([], []) == "Days changed: 0\n"
}

test "the sections come in order, and each changed day counts once" {
  regular = sample("regular", 0, "S1 S2", 1, 5)
  after: List<Timetable> = [
    regular,
    sample("fair", 5, "S1 S2", 1, 3),
    sample("race\u{1b}", 9, "S1", 5, 6, requires: "bus"),
  ]
  expect report_of([regular], after, first_open: 2) == """
    Closed by an earlier run, 1 day:
      not over yet, but too late for any change
      on 2027-03-01

    S1: regular -> fair
      on 2027-03-02..2027-03-03

    S2: regular -> fair
      on 2027-03-02..2027-03-03

    Blocked, so withdrawn:
      on 2027-03-05

    BLOCKED, 2 days:
      race\u{fffd} requires bus, which isn't among the timetables
      on 2027-03-05..2027-03-06

    Days changed: 3

    """
}

test "a saved report has to be exact, but for CR LF" {
  report = "S1: a -> b\n\nDays changed: 1\n"
  expect is_saved_as(report, each(report, report.replace("\n", "\r\n"), report.replace("b", "b\r")))
  altered =
    each("", report.trim(), "{report}\n", "\u{feff}{report}", report.replace("\n", "\r\r\n"))
  expect not is_saved_as(report, altered)
}
