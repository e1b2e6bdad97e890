// Runs the real main on a simulated machine, and reads what it prints and saves. The other files in
// this folder test one feature each.
import server/scenarios { CommandResult, read_file_bytes, run_command, write_file }
import ../bounds { Bounds }
import ../main as program

// How the command ended, and what's then in the page's file.
pub data Outcome { ran: CommandResult, page: List<u8>?, has_columns: Bool = false }

// For a test that has to disturb the machine. The others call `run`.
pub fn on_machine(scene: fn()) { scenarios.run(program.main, autostart: false, scene) }

// Runs `ink FROM TO OPTIONS` on a new machine. The scan is in the file "scan", or is piped in if
// it's from "-". The file `to` starts with the `existing` bytes, if there are any.
pub fn run(
  scan: [u8],
  options: Str = "",
  from: Str = "scan",
  to: Str = "page",
  existing: [u8]? = none,
) -> Outcome {
  var outcome = Outcome {
    ran: CommandResult {},
    page: none,
    has_columns: options.contains("--columns"),
  }

  on_machine(() => {
    if from == "scan" { write_file("scan", scan) }
    if existing is some(contents) { write_file(to, contents) }
    outcome.ran = run_command("{from} {to} {options}", input: if from == "-" { scan } else { [] })
    outcome.page = read_file_bytes(to)
  })

  outcome
}

// True if it printed nothing, and its message has these words.
pub fn Outcome.is_refusal(self, exit_code: Int, naming: Str) -> Bool {
  @ran.exit_code == exit_code and @ran.stdout == "" and @ran.stderr.contains(naming)
}

// Returns each printed line's left, top, width and height, and with `--columns` its block's number.
// The command has to have succeeded, and printed exactly those under the fields' names.
pub fn Outcome.boxes(self) -> List<List<Int>> {
  rows = @ran.stdout.lines().map(row => row.split('\t').filter_map(field => field.to_int()))
  boxes = rows.filter(row => not row.is_empty())
  var stdout = "left\ttop\twidth\theight{if @has_columns { "\tblock" } else { "" }}\n"
  for box in boxes {
    expect box.size == 4 + Int(@has_columns)
    stdout.add(box.map(field => "{field}").join("\t") + "\n")
  }

  expect @ran == CommandResult { stdout }
  boxes
}

// Moves boxes as `Outcome.boxes` gives them.
pub fn moved(boxes: [List<Int>], across: Int, down: Int) -> List<List<Int>> {
  boxes.map(box => {
    var fields = copy box
    (fields[0], fields[1]) = (box[0] + across, box[1] + down)
    fields
  })
}

pub fn fields_of(line: Bounds) -> List<Int> {
  [line.left(), line.top(), line.width(), line.height()]
}
