// Members' roles. Each may do all that those below it may.

pub const artist = 0
pub const curator = 1
pub const admin = 2
