part of samples

spec fn weighted(red: Int, green: Int, blue: Int) -> Int { 77 * red + 150 * green + 29 * blue }

// What the vector code works out for the pixel of six bytes from `at` on.
spec fn deep_mixture(bytes: [u8], at: Int) -> Int {
  require 0 <= at, at + 6 <= bytes.size

  low = weighted(bytes[at + 1], bytes[at + 3], bytes[at + 5])
  (128 + 128 * 256 + low) / 256 + weighted(bytes[at], bytes[at + 2], bytes[at + 4])
}

proof fn color_is_right(bytes: [u8], pixel: Int, mixed: i32) {
  require 0 <= pixel, 3 * pixel + 3 <= bytes.size
  require mixed == 128 + weighted(bytes[3 * pixel], bytes[3 * pixel + 1], bytes[3 * pixel + 2])
  claim u8.wrap(mixed >> 8) == gray_at(bytes, pixel, true, 255)
}

proof fn deep_color_is_right(bytes: [u8], pixel: Int, mixed: i32) {
  require 0 <= pixel, 6 * pixel + 6 <= bytes.size, mixed == deep_mixture(bytes, 6 * pixel)
  claim u8.wrap((mixed -% (mixed >> 8)) >> 8) == gray_at(bytes, pixel, true, 65_535)

  spec (red, green, blue) = (
    sample_at(bytes, 3 * pixel, 65_535),
    sample_at(bytes, 3 * pixel + 1, 65_535),
    sample_at(bytes, 3 * pixel + 2, 65_535),
  )
  prove red == 256 * bytes[6 * pixel] + bytes[6 * pixel + 1]
  prove green == 256 * bytes[6 * pixel + 2] + bytes[6 * pixel + 3]
}

// The pixels after the first `done` can be converted by themselves, and no sample is too bright.
proof fn rest_follows(bytes: [u8], done: Int, white: White) {
  spec pixel_bytes = if white == 255 { 3 } else { 6 }
  spec rest = bytes[done * pixel_bytes..]

  require white == 255 or white == 65_535, 0 <= done * pixel_bytes <= bytes.size

  claim every index in 0..bytes.size {
    sample_at(bytes, index, white) <= white and sample_at(rest, index, white) <= white
  }

  claim every pixel in done..bytes.size {
    gray_at(bytes, pixel, true, white) == gray_at(rest, pixel - done, true, white)
  }
}
