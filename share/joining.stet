// Whether people can create their own accounts. If not, a manager has to invite each of them.
// Anyone with an account can read the cannery's records, and shoppers don't need one.
pub const anyone_may_join = false
