// Reads scans in the binary PGM and PPM formats, and writes pages as binary PBM.
import ./bitmap { Bitmap }
import ./page { Page }
import ./samples { Format, White }
import ./scan { Scan, Side }

pub table Problem | message: LogLine {
  wrong_format    | "not a binary PGM or PPM picture"
  bad_size        | "the width and the height have to be from 1 to 2147483647"
  bad_white       | "the maximum sample has to be from 1 to 65535"
  too_bright      | "a sample is above the header's maximum"
  cut_short       | "the picture is cut short"
  extra_data      | "there's more data after the picture"
}

pub data Header { format: Format, width: Side, height: Side }

// The input that has arrived, of which the bytes before `at` are used up.
type Input { bytes: List<u8> = [], at: Size = 0 }

// Waits for at least `count` unused bytes. Returns false if the input ends first.
fn Input.fill<E>(edit self, count: Int, next: fn() -> List<u8>? fails E) -> Bool {
  while @bytes.size - @at < count {
    piece = next() else return false
    @bytes = if @at == @bytes.size { piece } else { concat([@bytes[@at..], piece]) }
    @at = 0
  }

  true
}

fn Input.next_byte<E>(edit self, next: fn() -> List<u8>? fails E) -> u8 {
  if not @fill(1, next) { fail Problem.cut_short }
  @at += 1
  @bytes[@at - 1]
}

// Returns the header of the file whose pieces `next` returns, and its size in bytes.
pub fn decode_header<E>(next: fn() -> List<u8>? fails E) -> (Header, Size) {
  var input = Input {}, size: Size = 0
  header = read_header(() => {
    size += 1
    input.next_byte(next)
  })

  (header, size)
}

// Decodes the file whose pieces `next` returns, until it returns none. Pixels are turned to gray as
// they arrive, so the file is never held whole, and a false header can't claim any memory.
pub fn decode<E>(next: fn() -> List<u8>? fails E) -> Scan {
  var input = Input {}
  header = read_header(() => input.next_byte(next))
  pixel_bytes = header.format.pixel_bytes()
  pixel_count = header.width * header.height
  var pixels = List<u8>()
  while pixels.size < pixel_count {
    if not input.fill(pixel_bytes, next) { fail Problem.cut_short }
    count = min((input.bytes.size - input.at) / pixel_bytes, pixel_count - pixels.size)
    end = input.at + count * pixel_bytes
    start = pixels.size
    pixels.grow_by(count, 0)
    if not header.format.convert(input.bytes[input.at..end], edit pixels[start..]) {
      fail Problem.too_bright
    }

    input.at = end
  }

  // A file may hold several pictures, and to drop the later ones quietly would lose pages.
  while input.fill(1, next) {
    if not input.bytes[input.at].is_space() { fail Problem.extra_data }
    input.at += 1
  }

  Scan { width: header.width, height: header.height, pixels }
}

fn read_header<E>(next_byte: fn() -> u8 fails E) -> Header {
  if next_byte() != 'P' { fail Problem.wrong_format }
  kind = next_byte()
  if kind is not '5' | '6' or not skip_comment(next_byte).is_space() { fail Problem.wrong_format }

  width = read_number(next_byte) else fail Problem.bad_size
  height = read_number(next_byte) else fail Problem.bad_size
  maximum = read_number(next_byte) else fail Problem.bad_white
  white = White.of(maximum) else fail Problem.bad_white
  Header { format: Format(kind == '6', white), width, height }
}

// Returns the next byte, or if that starts a comment, the line ending after it.
fn skip_comment<E>(next_byte: fn() -> u8 fails E) -> u8 {
  var byte = next_byte()
  if byte == '#' {
    while byte is not '\n' | '\r' { byte = next_byte() }
  }

  byte
}

// Reads a positive number, and just one space after it, since the first pixel may look like
// another.
fn read_number<E>(next_byte: fn() -> u8 fails E) -> Side? {
  var byte = skip_comment(next_byte), number: u32 = 0
  while byte.is_space() { byte = skip_comment(next_byte) }
  while not byte.is_space() {
    digit = try byte.to_digit(10)
    number = try u32.of(Int(number) * 10 + digit)
    byte = skip_comment(next_byte)
  }

  Side.of(number)
}

// Passes a PBM file to `add`, a piece at a time. Set pixels are black.
pub fn encode<E>(page: Page, add: fn([u8]) fails E) {
  add("P4\n{page.width} {page.height}\n")

  var part = Bitmap.blank(page.width, 0), bytes = List<u8>()
  for top in 0..page.height by 64 {
    rows = min(page.height - top, 64)
    if part.height != rows { part = Bitmap.blank(page.width, rows) }
    page.copy_to(0, top, edit part)
    bytes.grow_to(8 * part.words.size, 0)
    encode_rows(part, edit bytes)
    add(bytes[..rows * page.width.ceil_div(8)])
  }
}

// Whole words are written, so each row overwrites the spare bytes of the one before.
simd fn encode_rows(part: Bitmap, edit bytes: [u8]) {
  for y in 0..part.height {
    words = part.row(y)
    edit row = bytes[y * part.width.ceil_div(8)..][..8 * words.size]
    for block in 0..words.size / 8 {
      var flipped = [u64(0); 8]
      for k in 0..8 { flipped[k] = words[8 * block + k].reverse_bits() }
      for k in 0..8 { row.store_be64(64 * block + 8 * k, flipped[k]) }
    }

    for at in words.size / 8 * 8..words.size { row.store_be64(8 * at, words[at].reverse_bits()) }
  }
}
