// How long an angler has to withdraw a session that they reported by mistake. After that its hours
// stay on its bait and its day, so that nobody can tidy away their empty trips at a season's end.
pub const hours_to_withdraw = 48
