// Runs the real main on a simulated machine, and reads what it prints and saves. The other files in
// this folder test one feature each.
import server/scenarios { CommandResult, read_file_bytes, run_command, write_file }
import ../main as program

// How the command ended, and what's then in the page's file.
pub data Outcome { ran: CommandResult, page: List<u8>? }

// For a test that has to disturb the machine. The others call `run`.
pub fn on_machine(scene: fn()) { scenarios.run(program.main, autostart: false, scene) }

// Runs `ink FROM TO OPTIONS` on a new machine, which has the scan in the file "scan" and on
// standard input. The file `to` starts with the `existing` bytes, if there are any.
pub fn run(
  scan: [u8],
  options: Str = "",
  from: Str = "scan",
  to: Str = "page",
  existing: [u8]? = none,
) -> Outcome {
  var outcome = Outcome { ran: CommandResult {}, page: none }
  on_machine(() => {
    write_file("scan", scan)
    if existing is some(contents) { write_file(to, contents) }
    outcome.ran = run_command("{from} {to} {options}", input: scan)
    outcome.page = read_file_bytes(to)
  })

  outcome
}

// True if it printed nothing, and its message has these words.
pub fn Outcome.is_refusal(self, exit_code: Int, naming: Str) -> Bool {
  @ran.exit_code == exit_code and @ran.stdout == "" and @ran.stderr.contains(naming)
}
