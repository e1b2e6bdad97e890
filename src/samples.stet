// Turns a file's samples into 256 gray levels.
part proofs/samples

pub type White = Int where 1 <= it <= 65_535

// How each pixel is stored. A sample of two bytes has its high byte first.
pub type Format { is_color: Bool, white: White, gray_by_sample: List<u8> }
  claim @gray_by_sample.size == @white + 1
  claim every sample, gray in @gray_by_sample { gray == level_of(sample, @white) }

// The nearest of the 256 levels.
spec fn level_of(sample: Int, white: White) -> Int { (sample * 255 + white / 2) / white }

spec fn sample_at(bytes: [u8], index: Int, white: White) -> Int {
  opaque
  if white > 255 {
    256 * (bytes.get(2 * index) else 0) + (bytes.get(2 * index + 1) else 0)
  } else {
    bytes.get(index) else 0
  }
}

// Red, green and blue by the weights of ITU-R BT.601.
spec fn mixture(red: Int, green: Int, blue: Int) -> Int {
  (77 * red + 150 * green + 29 * blue + 128) / 256
}

spec fn gray_at(bytes: [u8], pixel: Int, is_color: Bool, white: White) -> Int {
  opaque
  shade = if is_color {
    mixture(
      sample_at(bytes, 3 * pixel, white),
      sample_at(bytes, 3 * pixel + 1, white),
      sample_at(bytes, 3 * pixel + 2, white),
    )
  } else {
    sample_at(bytes, pixel, white)
  }

  level_of(shade, white)
}

pub fn Format.new(is_color: Bool, white: White) -> Format {
  Format { is_color, white, gray_by_sample: List.filled_by(white + 1, n => to_gray(n, white)) }
}

fn to_gray(sample: Size, white: White) -> u8 {
  require sample <= white

  // It's the nearest of the 256 levels.
  claim 2 * (Int(result) * white - sample * 255).abs() <= white
  claim result == level_of(sample, white)

  u8((sample * 255 + white / 2) / white)
}

fn Format.sample_bytes(self) -> Int {
  if @white > 255 { 2 } else { 1 }
}

pub fn Format.pixel_bytes(self) -> Int {
  @sample_bytes() * if @is_color { 3 } else { 1 }
}

// True if the file's bytes are gray levels already.
pub fn Format.is_gray(self) -> Bool { @white == 255 and not @is_color }

// Returns false if a sample is above the format's white.
pub fn Format.convert(self, bytes: [u8], edit grays: [u8]) -> Bool {
  require bytes.size == grays.size * @pixel_bytes()

  // Every way of converting gives each pixel the same gray, and refuses the same samples.
  claim result
    == every index in 0..bytes.size / @sample_bytes() { sample_at(bytes, index, @white) <= @white }
  claim if result {
    every pixel in 0..grays.size { grays[pixel] == gray_at(bytes, pixel, @is_color, @white) }
  }

  if @is_gray() {
    grays.copy_from(bytes)
    return true
  }

  done = match (@is_color, @white) {
    (true, 255) => convert_color(bytes, edit grays)
    (true, 65_535) => convert_deep_color(bytes, edit grays)
    else => 0
  }

  is_valid = @convert_any(bytes[done * @pixel_bytes()..], edit grays[done..])
  proof if done > 0 { rest_follows(bytes, done, @white) }
  is_valid
}

simd fn Format.convert_any(self, bytes: [u8], edit grays: [u8]) -> Bool {
  require bytes.size == grays.size * @pixel_bytes()
  claim result
    == every index in 0..bytes.size / @sample_bytes() { sample_at(bytes, index, @white) <= @white }
  claim if result {
    every pixel in 0..grays.size { grays[pixel] == gray_at(bytes, pixel, @is_color, @white) }
  }

  samples = @samples_of(bytes)
  var brightest: u16 = 0
  for at, sample in samples {
    invariant (brightest <= @white) == every i in 0..at { samples[i] <= @white }

    brightest = max(brightest, sample)
  }

  if brightest > @white { return false }

  shades = if @is_color { brightness_of(samples) } else { samples }

  for at, shade in shades { grays[at] = @gray_by_sample[shade] }

  true
}

inline fn Format.samples_of(self, bytes: [u8]) -> List<u16> {
  claim result.size == bytes.size / @sample_bytes()
  claim every index in 0..result.size { result[index] == sample_at(bytes, index, @white) }

  var samples = List<u16>.filled(bytes.size / @sample_bytes(), 0)
  if @sample_bytes() == 1 {
    for at in 0..samples.size { samples[at] = bytes[at] }
  } else {
    for at in 0..samples.size {
      samples[at] = (u16(bytes[2 * at]) << 8) | u16(bytes[2 * at + 1])
    }
  }

  samples
}

simd fn brightness_of(colors: [u16]) -> List<u16> {
  claim result.size == colors.size / 3
  claim every at in 0..result.size {
    result[at] == mixture(colors[3 * at], colors[3 * at + 1], colors[3 * at + 2])
  }

  var mixed = List<u16>.filled(colors.size / 3, 0)
  for at in 0..mixed.size {
    sum = 77 * u32(colors[3 * at]) + 150 * u32(colors[3 * at + 1]) + 29 * u32(colors[3 * at + 2])
    mixed[at] = u16((sum + 128) / 256)
  }

  mixed
}

// Converts all but the last few pixels of 8-bit color, and returns how many that was.
simd fn convert_color(bytes: [u8], edit grays: [u8]) -> Size {
  require bytes.size == 3 * grays.size
  claim result <= grays.size
    and every pixel in 0..result { grays[pixel] == gray_at(bytes, pixel, true, 255) }

  blocks = max(grays.size / 16 - 1, 0)
  for block in 0..blocks {
    var loaded = [u8(0); 64]
    for k in 0..64 { loaded[k] = bytes[48 * block + k] }
    mixed = mix_colors(loaded)
    for k in 0..16 { grays[16 * block + k] = u8.wrap(mixed[k] >> 8) }
    prove every pixel in 16 * block..16 * block + 16 {
      grays[pixel] == gray_at(bytes, pixel, true, 255)
    } by {
      color_is_right(bytes, pixel, mixed[pixel - 16 * block])
    }
  }

  16 * blocks
}

inline fn mix_colors(loaded: [u8; 64]) -> [i32; 16] {
  claim every k in 0..16 {
    result[k] == 128 + weighted(loaded[3 * k], loaded[3 * k + 1], loaded[3 * k + 2])
  }

  var colors = [u8(0); 64]
  for k in 0..64 { colors[k] = loaded[sample_for(k)] }
  add_weighted([128; 16], colors)
}

// The same for 16-bit color, whose high and low bytes are mixed separately.
simd fn convert_deep_color(bytes: [u8], edit grays: [u8]) -> Size {
  require bytes.size == 6 * grays.size
  claim result <= grays.size
    and every pixel in 0..result { grays[pixel] == gray_at(bytes, pixel, true, 65_535) }

  blocks = max(grays.size / 16 - 1, 0)
  for block in 0..blocks {
    var loaded = [u8(0); 128]
    for k in 0..128 { loaded[k] = bytes[96 * block + k] }
    mixed = mix_deep_colors(loaded)
    for k in 0..16 {
      grays[16 * block + k] = u8.wrap((mixed[k] -% (mixed[k] >> 8)) >> 8)
    }

    prove every pixel in 16 * block..16 * block + 16 {
      grays[pixel] == gray_at(bytes, pixel, true, 65_535)
    } by {
      deep_color_is_right(bytes, pixel, mixed[pixel - 16 * block])
    }
  }

  16 * blocks
}

inline fn mix_deep_colors(loaded: [u8; 128]) -> [i32; 16] {
  claim every k in 0..16 { result[k] == deep_mixture(loaded, 6 * k) }

  var high = [u8(0); 64], low = [u8(0); 64]
  for k in 0..64 { high[k] = loaded[2 * sample_for(k)] }
  for k in 0..64 { low[k] = loaded[2 * sample_for(k) + 1] }

  // One 128 rounds the mixture, and the other rounds its division by 257.
  var mixed = add_weighted([128 + 128 * 256; 16], low)
  for k in 0..16 { mixed[k] >>= 8 }
  add_weighted(mixed, high)
}

// Each pixel takes four lanes: red, green, green and blue. Green comes twice, so that each weight
// fits in a signed byte.
inline fn sample_for(lane: Int) -> Int { lane / 4 * 3 + (lane % 4 + 1) / 2 }

inline fn add_weighted(start: [i32; 16], colors: [u8; 64]) -> [i32; 16] {
  claim every k in 0..16 {
    if 0 <= start[k] <= 1 << 30 and colors[4 * k + 1] == colors[4 * k + 2] {
      result[k] == start[k] + weighted(colors[4 * k], colors[4 * k + 1], colors[4 * k + 3])
    }
  }

  var weights = [i8(0); 64], sums = [i32(0); 16]
  for k in 0..64 { weights[k] = [i8(77), 75, 75, 29][k % 4] }
  for k in 0..16 {
    sums[k] = start[k] +% (
      i32(colors[4 * k]) * i32(weights[4 * k]) + i32(colors[4 * k + 1]) * i32(weights[4 * k + 1])
        + i32(colors[4 * k + 2]) * i32(weights[4 * k + 2])
        + i32(colors[4 * k + 3]) * i32(weights[4 * k + 3])
    )
  }

  sums
}
