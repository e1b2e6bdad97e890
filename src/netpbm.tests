import random
import ./bitmap { Bitmap }
import ./drawings { bitmap_of, bitmap_where }

fn decoded(file: [u8], piece_size: Int = 1000) -> Scan {
  var at = 0
  decode(() => {
    if at == file.size { return none }
    piece = copy file[at..].first_items(piece_size)
    at += piece.size
    piece
  })
}

test "a header can have comments, and pixels can look like spaces" {
  expect decoded("P5 # scanner\r\n 3\t1#x\n255\n\n #\n", each(1, 2, 100))
    == Scan { width: 3, height: 1, pixels: [10, 32, 35] }
}

test "gray is the same at any depth, in color or not, however the file arrives" (
  white: White,
  is_color: Bool,
  seed: u32,
) {
  var rng = random.new(seed)
  samples = List.filled_by(12, _ => rng.below(white + 1))
  var file = copy "P{if is_color { 6 } else { 5 }} 4 3 {white}\n".bytes
  for sample in samples {
    for _ in 0..if is_color { 3 } else { 1 } {
      if white > 255 { file.put_be16(u16(sample)) } else { file.push(u8(sample)) }
    }
  }

  expect decoded(file, 1 + rng.below(20)).pixels.map(gray => F64(gray))
    == samples.map(sample => (F64(sample) * 255.0 / F64(white)).round())
}

test "green counts for the most, and blue for the least" {
  samples: List<u8> = [255, 0, 0, 0, 255, 0, 0, 0, 255]
  expect decoded(concat(["P6 3 1 255\n", samples])).pixels == [77, 149, 29]
}

test "a file that's cut anywhere is refused" {
  file = "P6 #c\n2 1 65535\nabcdefghijkl"
  expect decoded(file).width == 2
  expect decoded(file.bytes[..each(0..file.size)]) fails :cut_short
}

test "other damage is named" {
  expect decoded(each("II*", "P2 1 1 255\n0", "P51 1 255\na")) fails :wrong_format
  expect decoded(
    "P5 {each("0", "-1", "1x", "2147483648", "9".repeat(30))} 1 255\na"
  ) fails :bad_size
  expect decoded("P5 1 1 {each(0, 65_536)}\naa") fails :bad_white
  expect decoded(each("P5 1 1 96\na", "P6 1 1 97\naab", "P5 1 1 256\naa")) fails :too_bright
  expect decoded("P6 2147483647 2147483647 65535\nabcdef") fails :cut_short
  expect decoded("P5 1 1 255\naP5 1 1 255\nb") fails :extra_data
}

fn encoded(page: Bitmap) -> List<u8> {
  var file = List<u8>()
  encode(drawings.page_of(page, 64), piece => file.extend(piece))
  file
}

test "a page's rows are padded to whole bytes, with the leftmost pixel highest" {
  rows: List<u8> = [0b1100_0000, 0b0100_0000, 0b0000_0001, 0]
  expect encoded(bitmap_of("##.......#\n.......#..")) == concat(["P4\n10 2\n", rows])

  wide: List<u8> = [0, 0, 0, 0, 0, 0, 0, 1, 128]
  expect encoded(bitmap_where(65, 1, (x, _) => x >= 63)) == concat(["P4\n65 1\n", wide])
}
