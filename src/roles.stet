// Members' roles. Each may do all that those below it may.

pub const artist = 0
pub const curator = 1

// The first admin's role. Each admin who is added later gets a higher one than any that's in use.
pub const admin = 2
