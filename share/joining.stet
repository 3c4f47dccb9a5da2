// Whether people can create their own accounts. If not, staff have to invite each of them.
// Leave it false, since a stranger could pass for a member. `State.rules` would refuse them anyway.
pub const anyone_may_join = false
