// Compares lengths as they were written, in millimetres.

// Floats don't hold decimals exactly. This is more than they can move a corner or a bolt, and far
// less than a drawing can show.
pub const float_error = 1e-8

// Use this wherever a sum or a difference may be just at its limit. To a float, 111.6 - 100 is less
// than 11.6.
pub fn exceeds(length: F64, limit: F64) -> Bool { length > limit + float_error }
