// How long an angler has to withdraw a session that they reported by mistake. After that its hours
// stay on its bait, so that nobody can tidy away their empty trips at the end of a season.
pub const hours_to_withdraw = 48
