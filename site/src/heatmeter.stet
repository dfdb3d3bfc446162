// Times the heat that's carried into the polar cap.
import ./figures { Tenths }

pub const ticks_per_second = 60
const seconds_averaged = 10

// `totals` has all that had been carried in as each of the averaged seconds began, and then as the
// last of them ended.
pub type HeatMeter { pub readonly ticks: Size = 0, pub readonly totals: List<Int> }
  claim @totals.size == min(@ticks / 60, 10) + 1

pub fn HeatMeter.new(carried_in: Int) -> HeatMeter { HeatMeter { totals: [carried_in] } }

pub fn HeatMeter.tick(edit self, carried_in: Int) {
  claim @ticks == old @ticks + 1
  claim if @ticks % 60 != 0 {
    @totals == old @totals
  } else {
    @totals == (old @totals)[if @ticks > 600 { 1 } else { 0 }..] + [carried_in]
  }

  @ticks += 1
  if @ticks % ticks_per_second != 0 { return }
  if @totals.size > seconds_averaged { _ = @totals.remove(0) }
  @totals.push(carried_in)
}

pub fn HeatMeter.millions_a_second(self) -> Tenths? {
  spec seconds = min(@ticks / 60, 10)
  claim (result is none) == (seconds == 0)

  // A tenth of a million is 100,000, and it's off by no more than half of that.
  claim if result is some(rate) {
    (rate.units * 100_000 * seconds - (@totals[seconds] - @totals[0])).abs() <= 50_000 * seconds
  }

  completed = @totals.size - 1
  if completed == 0 { return none }
  Tenths.from_ratio(@totals[completed] - @totals[0], completed * 1_000_000, :half_up)
    else panic("an average is no larger than the total")
}
