// How large a game can be. The proofs that nothing overflows rest on these.

pub const most_trips = 9

// Four hamsters get six dishes of nine morsels.
pub const most_morsels_per_trip = 6 * 9

pub const most_morsels = most_trips * most_morsels_per_trip
