// How much water a current carries from one cell into the next.

// One layer's water in four cells in a line. The edge that's being crossed is between `here` and
// `next`.
pub data FourCells { behind: F32, here: F32, next: F32, beyond: F32 }

// `speed` is the share of a cell's width that crosses the edge, and is negative going backward.
// What crosses is taken from the near side of the upstream cell, which keeps the fronts between
// warm and cold much sharper than that cell's average would.
pub inline fn FourCells.carried_at(self, speed: F32) -> F32 {
  step = @next - @here
  upstream = if speed > 0 { @here } else { @next }
  step_upstream = if speed > 0 { @here - @behind } else { @beyond - @next }
  speed * upstream + speed.abs() * (1 - speed.abs()) * safe_slope(step_upstream, step) / 2
}

// The slope across a cell, from the steps on its two sides. It's limited so that carrying never
// makes a new peak or hollow.
inline fn safe_slope(before: F32, after: F32) -> F32 {
  mean = (before + after) / 2
  rising = max(min(2 * min(before, after), mean), 0)
  falling = min(max(2 * max(before, after), mean), 0)
  rising + falling
}

expect FourCells { behind: 8, here: 8, next: 8, beyond: 8 }.carried_at(-0.25) == -2

// On an even slope, the half of `here` that's nearest the edge averages 22.5.
expect FourCells { behind: 10, here: 20, next: 30, beyond: 40 }.carried_at(0.5) == 11.25

// An empty cell gives nothing, whatever its neighbors hold.
expect FourCells { behind: 50, here: 0, next: 90, beyond: 0 }.carried_at(0.5) == 0
