// The kinds of fence that a farm is built with.

pub const max_kinds = 9

// A kind's number is the key that chooses it. It stays the same when another kind is removed.
pub type KindNumber = Int where 1 <= it <= max_kinds

// The kind that a new farm has.
pub const first_kind: KindNumber = 1
