// Saves a page, whole or not at all.
import file_changes
import io
import parallel
import ./netpbm
import ./page { Page }

pub type HoldsScan {}

pub fn save(page: Page, path: Path) {
  // No file is replaced until it's been found to hold no scan.
  claim before file_changes.save_by_writer(saved, _, _) { holds_scan(saved) returned false }

  // A Writer can't go to /dev/null.
  if io.stat(path) is some(existing) and existing.kind is not :file {
    return io.save_with(path, add => netpbm.encode(page, add))
  }

  // A pipe can't say which file its scan came from, so none is overwritten.
  if holds_scan(path) { fail HoldsScan {} }

  // Only one core can write, so the others encode the next piece meanwhile.
  file_changes.save_by_writer(path, out => {
    var ready = netpbm.page_header(page).into_bytes(), next = List<u8>()
    for top in 0..page.height by netpbm.piece_rows(page) {
      _ = parallel.both_complete(
        () => out.add(ready),
        () => netpbm.encode_piece(page, top, edit next),
      )
      swap(edit ready, edit next)
    }

    out.add(ready)
  })
}

fn holds_scan(path: Path) -> Bool {
  file = io.open(path) catch io.Error { reason: :missing, .. } { return false }
  var at: Size = 0
  _ = netpbm.decode_header(() => file.next_at(edit at)) catch netpbm.Problem(_) { return false }
  true
}
