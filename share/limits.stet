// A favorite means nothing unless it beat something.
pub const min_pots = 2

// With more pots than this, scores couldn't be exact in 64 bits. See src/scoring.stet.
pub const max_pots = 40

// They can all sign up at once from one office, since the server takes 600 an hour from a network.
pub const max_tasters = 500

// The largest team that one pot can have.
pub const max_cooks = 8

// The most cook-offs that one account can host, so that it can't fill the server.
pub const max_hosted = 100

// The most extra prizes that a cook-off can give, and the most characters in one's name.
pub const max_prizes = 5
pub const max_prize_name = 40
