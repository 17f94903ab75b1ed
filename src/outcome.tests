import ./samples { march, sample }

fn governed(pairs: [(Str, FileId)]) -> Outcome {
  :governed(pairs.map(((line, file)) => Assignment { line, file }))
}

test "a tie blocks its day, unless a higher priority settles it" {
  network = Network([
    sample("regular", 0, "S1 S2", 1, 9),
    sample("works", 20, "S1", 2, 4),
    sample("festival", 20, "S1", 3, 4),
    sample("storm", 30, "S1", 4, 4),
  ])
  expect decide(network, march(1)) == governed([("S1", 0), ("S2", 0)])
  expect decide(network, march(2)) == governed([("S1", 1), ("S2", 0)])
  expect decide(network, march(3)) == :blocked([Clash { line: "S1", files: [1, 2] }])
  expect decide(network, march(4)) == governed([("S1", 3), ("S2", 0)])
  expect decide(network, march(10)) == governed([])
}

test "equal priorities on different lines don't clash" {
  network = Network([sample("a", 0, "S2", 1, 1), sample("b", 0, "S1", 1, 1)])
  expect decide(network, march(1)) == governed([("S1", 1), ("S2", 0)])
}
