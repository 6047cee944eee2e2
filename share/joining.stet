// Whether people can create their own accounts. The counts are the plant's business, so a leader
// has to invite each member.
pub const anyone_may_join = false
