import ./samples { march, sample }

fn governed(pairs: [(Str, FileId)]) -> Outcome {
  :governed(pairs.map(((line, file)) => Assignment { line, file }))
}

test "a tie blocks its day, unless a higher priority settles it" {
  network = Network([
    sample("regular", 0, "S1 S2", 1, 9),
    sample("works", 20, "S1", 2, 4),
    sample("festival", 20, "S1", 3, 4),
    sample("storm", 30, "S1", 4, 4),
  ])
  expect decide(network, march(1)) == governed([("S1", 0), ("S2", 0)])
  expect decide(network, march(2)) == governed([("S1", 1), ("S2", 0)])
  expect decide(network, march(3)) == :blocked([Clash { line: "S1", files: [1, 2] }], [])
  expect decide(network, march(4)) == governed([("S1", 3), ("S2", 0)])
  expect decide(network, march(10)) == governed([])
}

test "equal priorities on different lines don't clash" {
  network = Network([sample("a", 0, "S2", 1, 1), sample("b", 0, "S1", 1, 1)])
  expect decide(network, march(1)) == governed([("S1", 1), ("S2", 0)])
}

fn lacking(file: FileId, companion: Str, reason: Absence) -> Outcome {
  :blocked([], [Shortfall { file, companion, reason }])
}

test "a day is blocked unless the companion governs all of its lines" {
  network = Network([
    sample("works", 20, "S1 S2", 1, 3, requires: "bus"),
    sample("bus", 20, "EV1 EV2", 1, 2),
    sample("parade", 30, "EV2", 2, 2),
  ])
  expect decide(network, march(1)) == governed([("EV1", 1), ("EV2", 1), ("S1", 0), ("S2", 0)])
  expect decide(network, march(2)) == lacking(0, "bus", :displaced("EV2"))
  expect decide(network, march(3)) == lacking(0, "bus", :not_in_calendar)
}

test "a companion's own companions are required too" {
  network = Network([
    sample("works", 20, "S1", 1, 1, requires: "bus"),
    sample("bus", 20, "EV1", 1, 1, requires: "connection"),
  ])
  expect decide(network, march(1)) == lacking(1, "connection", :no_such_file)
}

test "files may require each other, and an outranked change requires nothing" {
  network = Network([
    sample("works", 20, "S1", 1, 1, requires: "bus works"),
    sample("bus", 20, "EV1", 1, 1, requires: "works"),
    sample("holiday", 10, "S1", 1, 1, requires: "nowhere"),
  ])
  expect decide(network, march(1)) == governed([("EV1", 1), ("S1", 0)])
}
