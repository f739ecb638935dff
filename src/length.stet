// How far a length may be from what was meant, in millimetres.

// Floats don't hold decimals exactly. This is more than they can move a corner or a bolt, and far
// less than a drawing can show.
pub const float_noise = 1e-8

// Drawings round their coordinates, so a load that's this near a line is taken to be on it.
pub const allowed_load_offset = 0.01

// Rounding to whole millimetres moves a bolt by up to 0.71 mm. So bolts that stray from a line or a
// circle by no more than this, as a root mean square, are taken to be on it.
pub const allowed_bolt_stray = 0.75

// Use this wherever a sum or a difference may be just at its limit. To a float, 111.6 - 100 is less
// than 11.6.
pub fn exceeds(length: F64, limit: F64) -> Bool { length > limit + float_noise }
