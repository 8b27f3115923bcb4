// A favorite means nothing unless it beat something.
pub const min_pots = 2

// With no more than these in a cook-off, its scores are exact in 64 bits. See src/scoring.stet.
pub const max_pots = 40
pub const max_tasters = 1_000

// The largest team that one pot can have.
pub const max_cooks = 8
