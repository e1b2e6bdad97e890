// What's true of letters in any script, whether it's lines, pictures or columns that are looked
// for.

// Writing can't be read at less than this height in pixels.
pub const min_body_height = 4

// Even narrow letters have fewer strokes than this, in a stretch that's as wide as they're tall.
pub const densest_writing = 8

// An ordinary space is at most a quarter wider than the letters are tall.
pub fn widest_space(height: Int) -> Int { 5 * height / 4 }

// A stroke that's over this many times the usual height is seldom a letter's.
pub const tallest_letters = 3
