// The old C module's limit. It's apart from legacy.stet, which imports the types that it bounds.

// That module counts passengers, lanes and the rate in C's int, which is the only reason to limit
// them.
pub const max_count = 2_147_483_647
