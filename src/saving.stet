// Saves a page, whole or not at all.
import file_changes
import io
import parallel
import ./netpbm
import ./page { Page }

pub type NotAPage {}

pub fn save(page: Page, path: Path) {
  // No file is replaced until it's been found to be empty or an earlier page.
  claim before file_changes.save_by_writer(saved, _, _) { may_replace(saved) returned true }

  // A Writer can't go to /dev/null.
  if io.stat(path) is some(existing) and existing.kind is not :file {
    return io.save_with(path, add => netpbm.encode(page, add))
  }

  // A pipe can't say which file its scan came from, and a master may be in any format.
  if not may_replace(path) { fail NotAPage {} }

  // Only one core can write, so the others encode the next piece meanwhile.
  file_changes.save_by_writer(path, out => {
    var ready = netpbm.page_header(page).into_bytes(), next = List<u8>()
    for top in 0..page.height by netpbm.piece_rows(page) {
      _ = parallel.both_complete(
        () => out.add(ready),
        () => netpbm.encode_piece(page, top, edit next),
      )
      swap(edit ready, edit next)
    }

    out.add(ready)
  })
}

fn may_replace(path: Path) -> Bool {
  file = io.open(path) catch io.Error { reason: :missing, .. } { return true }
  is_empty_or_page(file)
}

fn is_empty_or_page(file: io.File) -> Bool {
  claim never uses files except [files.read]
  claim every contents: List<u8> {
    if succeeds and io.holds(file.name, contents) {
      result
        == (contents.is_empty()
          or (contents.size >= 3
            and contents[0] == 'P'
            and contents[1] == '4'
            and contents[2].is_space()))
    }
  }

  var start = [u8(0); 3]
  count = file.read_at(0, edit start)
  count == 0 or (count == 3 and start[0] == 'P' and start[1] == '4' and start[2].is_space())
}
