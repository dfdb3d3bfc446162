// Times the heat that's carried into the polar cap, for every place that its edge could be.
import ./caps { ByRing, total_inside }
import ./clock { ticks_per_second }
import ./figures { Tenths }
import ./grid { Edge }

const seconds_averaged = 10

// `totals` has all that had been carried into each ring as each of the averaged seconds began, and
// then as the last of them ended.
pub type HeatMeter { pub readonly ticks: Size = 0, pub readonly totals: List<ByRing> }
  claim @totals.size == min(@ticks / 60, 10) + 1

pub fn HeatMeter.new(carried_in: ByRing) -> HeatMeter { HeatMeter { totals: [carried_in] } }

pub fn HeatMeter.tick(edit self, carried_in: ByRing) {
  claim @ticks == old @ticks + 1
  claim if @ticks % 60 != 0 {
    @totals == old @totals
  } else {
    @totals == (old @totals)[if @ticks > 600 { 1 } else { 0 }..] + [carried_in]
  }

  @ticks += 1
  if @ticks % ticks_per_second != 0 { return }
  if @totals.size > seconds_averaged { _ = @totals.remove(0) }
  @totals.push(carried_in)
}

pub fn HeatMeter.millions_a_second(self, edge: Edge) -> Tenths? {
  spec seconds = min(@ticks / 60, 10)
  claim (result is none) == (seconds == 0)

  // A tenth of a million is 100,000, and it's off by no more than half of that.
  claim if result is some(rate) {
    rise = @totals[seconds][..edge].sum() - @totals[0][..edge].sum()
    (rate.units * 100_000 * seconds - rise).abs() <= 50_000 * seconds
  }

  completed = @totals.size - 1
  if completed == 0 { return none }
  carried_in = total_inside(@totals[completed], edge) - total_inside(@totals[0], edge)
  Tenths.from_ratio(carried_in, completed * 1_000_000, :half_up)
    else panic("an average is no larger than the total")
}
