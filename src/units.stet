// The quantities that the simulation counts in.

// A SIMD lane counts bytes and ticks in 32 bits. This limit leaves it room to add two such numbers.
pub const max_amount = 1_000_000_000

pub type Amount = Int where 0 <= it <= max_amount
pub type PositiveAmount = Int where 1 <= it <= max_amount

// Milliseconds since a visit began.
pub type Tick = Int

// The tick at which a page is usable. There's one for every visitor at every step, so it's narrow.
pub type LoadTime = u32
