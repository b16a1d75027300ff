// The forest moves on in ticks of the same length, whatever the frame rate.

pub const ticks_a_second = 20
pub const tick: F32 = 1 / F32(ticks_a_second)
