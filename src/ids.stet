import codec

// The store's own ids start with a counter, whose gaps would tell an occupant how many other
// showings a tour has asked for.
pub fn new() -> Text { codec.hex(Random.bytes(16)) }
