// The weather's time. The page moves the world on in ticks, and the physics takes a few shorter
// steps for each.

pub const ticks_per_second = 60
pub const steps_per_tick = 3

pub const tick_seconds = 1.0 / ticks_per_second
pub const steps_per_second = steps_per_tick * ticks_per_second
