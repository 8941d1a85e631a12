// Whether people can create their own accounts. They can't, so a technician invites each of them.
// `State.rules` refuses any other new account too.
pub const anyone_may_join = false
