import ./samples { march, sample }

test "days with the same governing files are grouped, whatever is outranked on them" {
  network = Network([
    sample("draft", -1, "S2", 2, 2),
    sample("regular", 0, "S1 S2", 1, 5),
    sample("works", 20, "S1", 3, 3),
    sample("extra", 0, "S1", 7, 7),
  ])
  groups = group_days(network, Span { first: march(2) })
  expect groups.map((_, days) => days.map(day => day - march(0))) == [[2, 4, 5], [3], [6], [7]]
  expect group_days(network, Span { first: march(8) }).is_empty()
  expect group_days(Network([]), Span { first: march(1) }).is_empty()
}
