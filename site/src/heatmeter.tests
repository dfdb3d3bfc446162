// The rings' accounts when so much has gone from ring 36 to ring 35.
fn across_36(heat: Int) -> ByRing {
  var carried_in = caps.zeros()
  (carried_in[35], carried_in[36]) = (heat, -heat)
  carried_in
}

// Each second carries in so many millions, evenly, after 500 million that came before the meter.
fn reading_after(ticks: Int, each_second: [Int]) -> Tenths? {
  var carried_in = 500_000_000, meter = HeatMeter(across_36(carried_in))
  for tick in 0..ticks {
    carried_in += each_second[tick / 60] * 1_000_000 / 60
    meter.tick(across_36(carried_in))
  }

  meter.millions_a_second(36)
}

test reading_after {
  0, []                                    => none
  59, [3]                                  => none
  60, [3]                                  => 3
  119, [3, 900]                            => 3
  120, [3, -6]                             => -1.5
  659, [300, 3, 0, 0, 0, 0, 0, 0, 0, 0, 9] => 30.3
  660, [300, 3, 0, 0, 0, 0, 0, 0, 0, 0, 9] => 1.2
}

test "each edge has only the heat that has crossed there" {
  var meter = HeatMeter(across_36(500_000_000))
  for _ in 0..60 { meter.tick(across_36(503_000_000)) }
  expect [35, 36, 37].map(edge => meter.millions_a_second(Edge(edge))) == [0, 3, 0]
}
