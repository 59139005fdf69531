// Whether people can create their own accounts. Leaving out one angler means nothing if one person
// can be several, so a secretary invites each of them.
pub const anyone_may_join = false
