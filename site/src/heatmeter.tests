// Each second carries in so many millions, evenly, after 500 million that came before the meter.
fn reading_after(ticks: Int, each_second: [Int]) -> Tenths? {
  var carried_in = 500_000_000, meter = HeatMeter(carried_in)
  for tick in 0..ticks {
    carried_in += each_second[tick / 60] * 1_000_000 / 60
    meter.tick(carried_in)
  }

  meter.millions_a_second()
}

test reading_after {
  0, []                                    => none
  59, [3]                                  => none
  60, [3]                                  => 3
  119, [3, 900]                            => 3
  120, [3, -6]                             => -1.5
  659, [300, 3, 0, 0, 0, 0, 0, 0, 0, 0, 9] => 30.3
  660, [300, 3, 0, 0, 0, 0, 0, 0, 0, 0, 9] => 1.2
}
