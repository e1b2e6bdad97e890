// The command: it reads a scan, separates the ink from the paper, saves the clean page and prints
// where its lines are.
import cli
import cores
import file_changes
import io
import tasks
import ./blocks { Block, Direction }
import ./bounds { Bounds }
import ./cleaning
import ./leaf
import ./netpbm
import ./page { Page }
import ./sauvola { Percent, Thresholds, Window }
import ./saving
import ./shrinking { Factor, shrink_blocks, shrink_page }
import ./source { Source }
import ./strokes

type ThreadCount = Int where it >= 1

// Separates ink from stained paper. Reads SCAN, a binary PGM or PPM file or - for standard input,
// saves the clean PAGE as PBM, and prints the box around each line of text.
data Options {
  scan: cli.FileOrDash,
  page: cli.File,
  window: Window = 101,   // judge each pixel against the N by N pixels around it
  strong: Percent = 30,   // strong ink is N percent darker than the local paper
  faint: Percent = 10,    // faint ink is N percent darker than the local paper
  leaf: Bounds?,          // find the lines within this rectangle of pixels alone
  columns: Direction?,    // read columns and spreads in order, from the left or from the right
  shrink: Factor = 1,     // save the page N times smaller each way, and print its boxes
  threads: ThreadCount?,  // use at most N threads, and not every core
} where faint <= strong, "--faint is above --strong"

Options is cli.Cli {
  scan as "SCAN",
  page as "PAGE",
  leaf as "--leaf LEFT,TOP,WIDTH,HEIGHT",
  columns as "--columns DIRECTION",
  threads as "-j --threads"
}

type PageIsScan {}

// Refuses a scan that saving the page would overwrite.
fn open_scan(options: Options) -> Source {
  page = options.page.path()
  if options.scan.path() is some(path) {
    if io.is_same_file(path, page) { fail PageIsScan {} }
    return source.from_file(io.open(path))
  }

  file = io.open_stdin() else return source.from_stream(io.stdin())
  if io.stat(page) is some(existing) and existing.is_same_file(file.stat()) { fail PageIsScan {} }
  source.from_file(file)
}

fn Options.thresholds(self) -> Thresholds {
  Thresholds { window: @window, strong: @strong, faint: @faint }
}

// Huge pages of memory save a few percent of the time on a scan this large.
const huge_scan_pixels = 1 << 28

// There's a `leaf` if the scan has a backdrop, or the user said where it is.
type Pages { whole: Page, leaf: leaf.CleanLeaf? }

// Reads and checks every pixel, and cleans the scan as it goes.
fn read_scan(options: Options) -> Pages {
  var scan = open_scan(options)
  if scan.width * scan.height >= huge_scan_pixels { cores.use_huge_pages() }
  whole = cleaning.clean(scan, options.thresholds(), strokes.strip_rows_for(scan.width))
  found = match options.leaf {
    some(given) => leaf.find_within(edit scan, given, options.thresholds())
    none => leaf.find(scan, whole, options.thresholds())
  }

  scan.close()
  Pages { whole: whole.page, leaf: found }
}

type NotSaved { error: io.Error }

fn save(page: Page, options: Options) {
  saving.save(page, options.page.path()) catch io.Error(error) { fail NotSaved { error } }
}

// The lines are found while the disk is busy with the page.
fn save_page_and_find_lines(options: Options) -> Text {
  pages = read_scan(options)
  tasks.all(
    () => pages.report(options.columns, options.shrink),
    () => {
      if options.shrink == 1 { return save(pages.whole, options) }
      save(shrink_page(pages.whole, options.shrink), options)
    },
  ).0
}

// The lines are found at full size, so shrinking changes only their units.
fn Pages.report(self, columns: Direction?, shrink: Factor) -> Text {
  found = match @leaf {
    some(own) => own.blocks(columns)
    none => blocks.find(@whole, columns)
  }

  describe(shrink_blocks(found, shrink), numbers_blocks: columns is not none)
}

fn describe(found: [Block], numbers_blocks: Bool) -> Text {
  var text = "left\ttop\twidth\theight"
  text.add(if numbers_blocks { "\tblock\n" } else { "\n" })
  for index, block in found {
    ending: Text = if numbers_blocks { "\t{index + 1}\n" } else { "\n" }
    for line in block.lines {
      text.add("{line.left()}\t{line.top()}\t{line.width()}\t{line.height()}{ending}")
    }
  }

  text
}

fn main() -> u8 {
  // Nothing is saved unless the whole scan was read.
  claim before io.save_with(_, _, _) { read_scan returned _ }
  claim before file_changes.save_by_writer(_, _, _) { read_scan returned _ }

  // That includes the parts that are read twice, and the check that the file stayed the same.
  claim read_scan.calls.size <= 1
  claim never uses Source.read except [read_scan]
  claim never uses files except [read_scan, saving.save]
  claim before saving.save(_, _) { Source.close returned _ }

  options = cli.read<Options>("ink") catch e { return cli.report(e) }
  if options.threads is some(count) { cores.at_most(count) }

  report = save_page_and_find_lines(options) catch e {
    return match e {
      PageIsScan(_) => io.report(2, "ink: the page would overwrite the scan in {options.page}")
      saving.NotAPage(_) =>
        io.report(2, "ink: the page would overwrite {options.page}, which isn't an earlier page")
      source.OutsideScan(scan) => io.report(
        2,
        "ink: --leaf has to be inside the scan, which is {scan.width} by {scan.height}",
      )
      netpbm.Problem(problem) => io.report(1, "ink: {options.scan}: {problem.message}")
      io.Error(error) => io.report(2, "ink: {error}")
      NotSaved(lost) => io.report(3, "ink: the page wasn't saved: {lost.error}")
    }
  }

  io.write_stdout(report) catch e { return io.report(3, "ink: the lines weren't printed: {e}") }

  0
}
