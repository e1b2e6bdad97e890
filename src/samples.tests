import random

fn converted(colors: [(Int, Int, Int)], white: White) -> List<u8> {
  var bytes = List<u8>(), grays = List<u8>.filled(colors.size, 0)
  for (red, green, blue) in colors {
    for sample in [red, green, blue] {
      if white > 255 { bytes.put_be16(u16(sample)) } else { bytes.push(u8(sample)) }
    }
  }

  expect Format(true, white).convert(bytes, edit grays)
  grays
}

test "a row of color is converted as each pixel would be alone" (seed: u32) {
  var rng = random.new(seed)
  white = [255, 65_535, 1 + rng.below(5000)][rng.below(3)]
  colors = List.filled_by(rng.below(200), _ => {
    (rng.below(white + 1), rng.below(white + 1), rng.below(white + 1))
  })

  expect converted(colors, white) == colors.map(((red, green, blue)) => {
    to_gray((77 * red + 150 * green + 29 * blue + 128) / 256, white)
  })
}

test "every level of color gets the nearest gray" {
  white = each(255, 65_535)
  levels = List.filled_by(white + 33, level => min(level, white))
  expect converted(levels.map(level => (level, level, level)), white)
    == levels.map(level => to_gray(level, white))
}
