// A scan whose pixels can be read in any order, and by several cores at once.
import io
import ./bounds { Bounds }
import ./netpbm { Header, Problem }
import ./samples { Format }
import ./scan { Scan, Side }

// The pixels begin at the byte `start`. `opened` is from before any of the file was read.
type ScanFile { file: io.File, opened: io.Stat, start: Size, format: Format, width: Side }

type Storage = in_memory(Scan) | in_file(ScanFile)

// `left` and `top` are how much of the stored pixels has been cut off.
pub type Source {
  pub readonly width: Side,
  pub readonly height: Side,
  pixels: Storage,
  left: Size = 0,
  top: Size = 0,
}

pub fn Source.of(take scan: Scan) -> Source {
  (width, height) = (scan.width, scan.height)
  Source { width, height, pixels: :in_memory(scan) }
}

// Reads all of a scan that can only be read once.
pub fn from_stream(take input: io.Reader) -> Source {
  var reader = input
  Source.of(netpbm.decode(() => reader.next()))
}

// Narrower rows aren't worth a call to the system each.
const min_file_width = 256

// Leaves the pixels in the file, whose samples are then checked as they're read.
pub fn from_file(take file: io.File) -> Source {
  opened = file.stat()
  if opened.kind is not :file { return from_stream(file.into_reader()) }
  var at: Size = 0
  (header, start) = netpbm.decode_header(() => file.next_at(edit at))

  // A damaged file is read in order, so that its first fault is the one reported.
  if header.width < min_file_width or not is_whole(file, header, start) {
    source = from_stream(file.reader())
    check_unchanged(file, opened)
    return source
  }

  Header { format, width, height } = take header
  Source { width, height, pixels: :in_file(ScanFile { file, opened, start, format, width }) }
}

pub type OutsideScan { pub width: Side, pub height: Side }

// From now on it's a scan of just that rectangle. No pixel is copied.
pub fn Source.cut_to(edit self, bounds: Bounds) {
  claim fails == (bounds.right() > old @width or bounds.bottom() > old @height)

  if bounds.right() > @width or bounds.bottom() > @height {
    fail OutsideScan { width: @width, height: @height }
  }

  (@left, @top) = (@left + bounds.left(), @top + bounds.top())
  (@width, @height) = (bounds.width(), bounds.height())
}

// Fails if the file has changed since it was opened, as what was read may then be a mix of two
// scans.
pub fn Source.close(take self) {
  if @pixels is :in_file(stored) { check_unchanged(stored.file, stored.opened) }
}

fn check_unchanged(file: io.File, opened: io.Stat) {
  if file.stat() != opened { fail file.error(:changed) }
}

// True if the file has every pixel, and nothing but white space after them.
fn is_whole(file: io.File, header: Header, start: Size) -> Bool {
  (pixel_count, pixel_bytes) = (header.width * header.height, header.format.pixel_bytes())
  if (file.size() - start) / pixel_bytes < pixel_count { return false }
  var rest = file.reader(at: start + pixel_count * pixel_bytes)
  while rest.next() is some(piece) {
    if not piece.all(byte => byte.is_space()) { return false }
  }

  true
}

// Fills `grays` from column `left` of row `y` on. `buffer` is the caller's, so it can be reused.
pub fn Source.read(self, left: Size, y: Size, edit grays: [u8], edit buffer: List<u8>) {
  require left + grays.size <= @width, y < @height

  (column, row) = (@left + left, @top + y)
  match @pixels {
    :in_memory(scan) => grays.copy_from(scan.row(row)[column..column + grays.size])
    :in_file(stored) => stored.read(row * stored.width + column, edit grays, edit buffer)
  }
}

fn ScanFile.read(self, first_pixel: Size, edit grays: [u8], edit buffer: List<u8>) {
  at = @start + first_pixel * @format.pixel_bytes()
  if @format.is_gray() { return @read_bytes(at, edit grays) }

  size = grays.size * @format.pixel_bytes()
  buffer.grow_to(size, 0)
  @read_bytes(at, edit buffer[..size])
  if not @format.convert(buffer[..size], edit grays) { fail Problem.too_bright }
}

// A file that has shrunk since it was opened fails as it does in an `io.Reader`.
fn ScanFile.read_bytes(self, at: Size, edit bytes: [u8]) {
  if @file.read_at(at, edit bytes) < bytes.size { fail @file.error(:busy) }
}
