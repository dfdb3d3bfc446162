// These read the cap of a real pan at many edges.
import shading { vec2 }
import ./bare_pan { run_with_meter }
import ./figures { Tenths }
import ./pan { Dials, Pan }

// This goes by each cell's distance from the middle, and not by its ring.
fn warm_within(pan: Pan, radius: Int) -> Int {
  var warm = 0
  for cell, units in pan.water.warm {
    if grid.place_of(cell).length() < F32(radius) { warm += units }
  }

  warm
}

test "one pan has the accounts and the heat to the pole for every edge" {
  set_time_limit(12m)
  var pan = Pan.under_way(Dials {})
  meter = run_with_meter(edit pan, Dials {}, 10)
  tally = pan.tally()
  read = [Edge(25), Edge(36), Edge(45)].map(
    edge => (tally.rings.cap(edge).at_start, tally.warm_in_cap(edge), meter.millions_a_second(edge))
  )
  expected: List<(Int, Int, Tenths?)> = [
    (141_441_438, 305_650_129, 71.2),
    (664_084_391, 1_346_390_462, 88.7),
    (1_968_969_023, 2_938_641_975, 91.3),
  ]

  expect read == expected
}

test "the accounts add up at every edge, with the ice, the rim and the hand astride some" {
  set_time_limit(12m)
  var pan = Pan.under_way(Dials {})
  pan.touch(vec2(12, 3), :warm)
  pan.touch(vec2(-30, 47), :chill)
  _ = run_with_meter(edit pan, Dials {}, 1)
  tally = pan.tally()
  for edge in 10..=60 {
    (cap, warm) = (tally.rings.cap(edge), warm_within(pan, edge))
    expect tally.warm_in_cap(edge) == warm
    expect cap.at_start + cap.carried_in + cap.rim + cap.ice + cap.pointer == warm
    expect (cap.rim != 0) == (edge > 52) and (cap.ice != tally.ledger.ice) == (edge < 21)
  }
}
