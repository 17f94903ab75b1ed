import ./samples { march, sample }

test "the highest priority leads, for each line and day by itself" {
  network = Network([
    sample("works", 20, "S2", 3, 4),
    sample("regular", -1, "S2 S1", 1, 9),
    sample("holiday", 10, "S1 S2", 4, 5),
    sample("festival", 10, "S2", 4, 5),
  ])
  expect network.lines.keys() == ["S1", "S2"]
  expect network.leaders("S1", march(3)) == [1]
  expect network.leaders("S1", march(4)) == [2]
  expect network.leaders("S2", march(4)) == [0]
  expect network.leaders("S2", march(5)) == [2, 3]
  expect network.leaders("S2", march(10)).is_empty()
  expect network.leaders("S3", march(3)).is_empty()
}
