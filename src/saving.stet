// Saves a page, whole or not at all.
import file_changes
import io
import parallel
import ./netpbm
import ./page { Page }

pub fn save(page: Page, path: Path) {
  // A Writer can't go to /dev/null.
  if io.stat(path) is some(existing) and existing.kind is not :file {
    return io.save_with(path, add => netpbm.encode(page, add))
  }

  // Only one core can write, so the others encode the next piece meanwhile.
  file_changes.save_by_writer(path, out => {
    var ready = netpbm.page_header(page).into_bytes(), next = List<u8>()
    for top in 0..page.height by netpbm.piece_rows(page) {
      _ = parallel.both_complete(
        () => out.add(ready),
        () => netpbm.encode_piece(page, top, edit next),
      )
      swap(edit ready, edit next)
    }

    out.add(ready)
  })
}
