// Whether people can create their own accounts. A film's choreography is private until it's
// released, so everyone has to be invited.
pub const anyone_may_join = false
