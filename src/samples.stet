// Turns a file's samples into 256 gray levels.

pub type White = Int where 1 <= it <= 65_535

// How each pixel is stored. A sample of two bytes has its high byte first.
pub type Format { is_color: Bool, white: White, gray_by_sample: List<u8> }

pub fn Format.new(is_color: Bool, white: White) -> Format {
  Format { is_color, white, gray_by_sample: List.filled_by(white + 1, n => to_gray(n, white)) }
}

fn to_gray(sample: Size, white: White) -> u8 {
  require sample <= white

  // It's the nearest of the 256 levels.
  claim 2 * (Int(result) * white - sample * 255).abs() <= white

  u8((sample * 255 + white / 2) / white)
}

fn Format.sample_bytes(self) -> Int {
  if @white > 255 { 2 } else { 1 }
}

pub fn Format.pixel_bytes(self) -> Int {
  @sample_bytes() * if @is_color { 3 } else { 1 }
}

// True if the file's bytes are gray levels already.
pub fn Format.is_gray(self) -> Bool { @white == 255 and not @is_color }

// Returns false if a sample is above the format's white.
pub fn Format.convert(self, bytes: [u8], edit grays: [u8]) -> Bool {
  require bytes.size == grays.size * @pixel_bytes()

  if @is_gray() {
    grays.copy_from(bytes)
    return true
  }

  done = match (@is_color, @white) {
    (true, 255) => convert_color(bytes, edit grays)
    (true, 65_535) => convert_deep_color(bytes, edit grays)
    else => 0
  }

  @convert_any(bytes[done * @pixel_bytes()..], edit grays[done..])
}

simd fn Format.convert_any(self, bytes: [u8], edit grays: [u8]) -> Bool {
  var samples = List<u16>.filled(bytes.size / @sample_bytes(), 0)
  if @sample_bytes() == 1 {
    for at in 0..samples.size { samples[at] = bytes[at] }
  } else {
    for at in 0..samples.size {
      samples[at] = (u16(bytes[2 * at]) << 8) | u16(bytes[2 * at + 1])
    }
  }

  var brightest: u16 = 0
  for sample in samples { brightest = max(brightest, sample) }
  if brightest > @white { return false }

  if @is_color { samples = brightness_of(samples) }
  for at, sample in samples { grays[at] = @gray_by_sample[sample] }
  true
}

// Mixes red, green and blue by the weights of ITU-R BT.601.
simd fn brightness_of(colors: [u16]) -> List<u16> {
  var mixed = List<u16>.filled(colors.size / 3, 0)
  for at in 0..mixed.size {
    sum = 77 * u32(colors[3 * at]) + 150 * u32(colors[3 * at + 1]) + 29 * u32(colors[3 * at + 2])
    mixed[at] = u16((sum + 128) / 256)
  }

  mixed
}

// Converts all but the last few pixels of 8-bit color, and returns how many that was.
simd fn convert_color(bytes: [u8], edit grays: [u8]) -> Size {
  require bytes.size == 3 * grays.size

  blocks = max(grays.size / 16 - 1, 0)
  for block in 0..blocks {
    var loaded = [u8(0); 64], colors = [u8(0); 64]
    for k in 0..64 { loaded[k] = bytes[48 * block + k] }
    for k in 0..64 { colors[k] = loaded[sample_for(k)] }
    mixed = add_weighted([128; 16], colors)
    for k in 0..16 { grays[16 * block + k] = u8.wrap(mixed[k] >> 8) }
  }

  16 * blocks
}

// The same for 16-bit color, whose high and low bytes are mixed separately.
simd fn convert_deep_color(bytes: [u8], edit grays: [u8]) -> Size {
  require bytes.size == 6 * grays.size

  blocks = max(grays.size / 16 - 1, 0)
  for block in 0..blocks {
    var loaded = [u8(0); 128], high = [u8(0); 64], low = [u8(0); 64]
    for k in 0..128 { loaded[k] = bytes[96 * block + k] }
    for k in 0..64 { high[k] = loaded[2 * sample_for(k)] }
    for k in 0..64 { low[k] = loaded[2 * sample_for(k) + 1] }

    // One 128 rounds the mixture, and the other rounds its division by 257.
    var mixed = add_weighted([128 + 128 * 256; 16], low)
    for k in 0..16 { mixed[k] >>= 8 }
    mixed = add_weighted(mixed, high)
    for k in 0..16 {
      grays[16 * block + k] = u8.wrap((mixed[k] -% (mixed[k] >> 8)) >> 8)
    }
  }

  16 * blocks
}

// Each pixel takes four lanes: red, green, green and blue. Green comes twice, so that each weight
// fits in a signed byte.
inline fn sample_for(lane: Int) -> Int { lane / 4 * 3 + (lane % 4 + 1) / 2 }

inline fn add_weighted(start: [i32; 16], colors: [u8; 64]) -> [i32; 16] {
  var weights = [i8(0); 64], sums = [i32(0); 16]
  for k in 0..64 { weights[k] = [i8(77), 75, 75, 29][k % 4] }
  for k in 0..16 {
    sums[k] = start[k] +% (
      i32(colors[4 * k]) * i32(weights[4 * k]) + i32(colors[4 * k + 1]) * i32(weights[4 * k + 1])
        + i32(colors[4 * k + 2]) * i32(weights[4 * k + 2])
        + i32(colors[4 * k + 3]) * i32(weights[4 * k + 3])
    )
  }

  sums
}
