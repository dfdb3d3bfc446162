type Percent = Int where 0 <= it <= 100

// The page says this beside the accounts.
test "the ice brings water toward 8% warm, and the rim toward 8% to 92%, from either side" (
  percent_warm: Percent,
  heater: Percent,
) {
  var pool = Water.new(
    _ => water.Units(percent_warm * 10_000),
    _ => water.Units((100 - percent_warm) * 10_000),
  )
  _ = at_rim_and_ice(edit pool, F32(heater) / 100)

  // These are in hundredths of a percent.
  (ice_gap, rim_gap) = (800 - percent_warm * 100, 800 + 84 * heater - percent_warm * 100)
  expect pool.ledger.ice.clamp(-1, 1) == ice_gap.clamp(-1, 1)
  expect pool.ledger.rim.clamp(-1, 1) == rim_gap.clamp(-1, 1)
}
