// Reads scans in the binary PGM and PPM formats, and writes pages as binary PBM.
import ./page { Page }
import ./samples { Format, White }
import ./scan { Scan, Side }

pub table Problem | message: LogLine {
  wrong_format    | "not a binary PGM or PPM picture"
  bad_size        | "the width and the height have to be from 1 to 2147483647"
  bad_white       | "the maximum sample has to be from 1 to 65535"
  too_bright      | "a sample is above the header's maximum"
  cut_short       | "the picture is cut short"
  extra_data      | "there's more data after the picture"
}

pub data Header { format: Format, width: Side, height: Side }

// The input that has arrived, of which the bytes before `at` are used up.
type Input { bytes: List<u8> = [], at: Size = 0 }

// Waits for at least `count` unused bytes. Returns false if the input ends first.
fn Input.fill<E>(edit self, count: Int, next: fn() -> List<u8>? fails E) -> Bool {
  while @bytes.size - @at < count {
    piece = next() else return false
    @bytes = if @at == @bytes.size { piece } else { concat([@bytes[@at..], piece]) }
    @at = 0
  }

  true
}

fn Input.next_byte<E>(edit self, next: fn() -> List<u8>? fails E) -> u8 {
  if not @fill(1, next) { fail Problem.cut_short }
  @at += 1
  @bytes[@at - 1]
}

// Returns the header of the file whose pieces `next` returns, and its size in bytes.
pub fn decode_header<E>(next: fn() -> List<u8>? fails E) -> (Header, Size) {
  var input = Input {}, size: Size = 0
  header = read_header(() => {
    size += 1
    input.next_byte(next)
  })

  (header, size)
}

// Decodes the file whose pieces `next` returns, until it returns none. Pixels are turned to gray as
// they arrive, so the file is never held whole, and a false header can't claim any memory.
pub fn decode<E>(next: fn() -> List<u8>? fails E) -> Scan {
  var input = Input {}
  header = read_header(() => input.next_byte(next))
  pixel_bytes = header.format.pixel_bytes()
  pixel_count = header.width * header.height
  var pixels = List<u8>()
  while pixels.size < pixel_count {
    if not input.fill(pixel_bytes, next) { fail Problem.cut_short }
    count = min((input.bytes.size - input.at) / pixel_bytes, pixel_count - pixels.size)
    end = input.at + count * pixel_bytes
    start = pixels.size
    pixels.grow_by(count, 0)
    if not header.format.convert(input.bytes[input.at..end], edit pixels[start..]) {
      fail Problem.too_bright
    }

    input.at = end
  }

  // A file may hold several pictures, and to drop the later ones quietly would lose pages.
  while input.fill(1, next) {
    if not input.bytes[input.at].is_space() { fail Problem.extra_data }
    input.at += 1
  }

  Scan { width: header.width, height: header.height, pixels }
}

fn read_header<E>(next_byte: fn() -> u8 fails E) -> Header {
  if next_byte() != 'P' { fail Problem.wrong_format }
  kind = next_byte()
  if kind is not '5' | '6' or not skip_comment(next_byte).is_space() { fail Problem.wrong_format }

  width = read_number(next_byte) else fail Problem.bad_size
  height = read_number(next_byte) else fail Problem.bad_size
  maximum = read_number(next_byte) else fail Problem.bad_white
  white = White.of(maximum) else fail Problem.bad_white
  Header { format: Format(kind == '6', white), width, height }
}

// Returns the next byte, or if that starts a comment, the line ending after it.
fn skip_comment<E>(next_byte: fn() -> u8 fails E) -> u8 {
  var byte = next_byte()
  if byte == '#' {
    while byte is not '\n' | '\r' { byte = next_byte() }
  }

  byte
}

// Reads a positive number, and just one space after it, since the first pixel may look like
// another.
fn read_number<E>(next_byte: fn() -> u8 fails E) -> Side? {
  var byte = skip_comment(next_byte), number: u32 = 0
  while byte.is_space() { byte = skip_comment(next_byte) }
  while not byte.is_space() {
    digit = try byte.to_digit(10)
    number = try u32.of(Int(number) * 10 + digit)
    byte = skip_comment(next_byte)
  }

  Side.of(number)
}

// Passes a PBM file to `add`, a piece at a time. Set pixels are black.
pub fn encode<E>(page: Page, add: fn([u8]) fails E) {
  add(page_header(page))
  var bytes = List<u8>()
  for top in 0..page.height by piece_rows(page) {
    encode_piece(page, top, edit bytes)
    add(bytes)
  }
}

pub fn page_header(page: Page) -> Text { "P4\n{page.width} {page.height}\n" }

const jobs_per_piece = 8

// At least a megabyte of the file.
pub fn piece_rows(page: Page) -> Side {
  jobs_per_piece * ((1 << 17) / page.width.ceil_div(8) + 1).round_up(64)
}

// Replaces `bytes` with the piece that starts at row `top`.
pub fn encode_piece(page: Page, top: Size, edit bytes: List<u8>) {
  row_bytes = page.width.ceil_div(8)
  size = min(piece_rows(page), page.height - top) * row_bytes
  bytes.grow_to(size, 0)
  bytes.truncate(size)
  bytes.parallel_chunks(piece_rows(page) / jobs_per_piece * row_bytes, (start, edit rows) => {
    encode_rows(page, top + start / row_bytes, edit rows)
  })
}

simd fn encode_rows(page: Page, top: Size, edit bytes: [u8]) {
  row_bytes = page.width.ceil_div(8)
  (bottom, whole_words) = (top + bytes.size / row_bytes, row_bytes / 8)
  bytes.fill(0)
  for at in 0..whole_words {
    page.each_word(
      at,
      top,
      bottom,
      (y, word) => bytes.store_be64((y - top) * row_bytes + 8 * at, word.reverse_bits()),
    )
  }

  if whole_words == page.words_per_row() { return }
  page.each_word(whole_words, top, bottom, (y, word) => {
    spare = word.reverse_bits().be_bytes()
    bytes.chunk(y - top, row_bytes)[8 * whole_words..].copy_from(spare[..row_bytes % 8])
  })
}
