// Whether people can create their own accounts. They can't, since a stranger could then read the
// team's changes, and an author could make a second account to review their own.
pub const anyone_may_join = false
