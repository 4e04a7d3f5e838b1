// Fine mode, in which dials and clicks move less so that a hand can home in on a value.

// They move this many times less.
pub const fine_ratio = 10
