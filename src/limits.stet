// How large a game can be. The proofs that nothing overflows, and that every game ends, rest on
// these.

pub const most_hamsters = 4
pub const most_trips = 9
pub const undos_per_trip = 3

// Four hamsters get six dishes of nine morsels.
pub const most_morsels_per_trip = 6 * 9

pub const most_morsels = most_trips * most_morsels_per_trip
