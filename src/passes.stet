// A summary, or a narrowed page or download, makes a pass over all of a report's rows.
import error
import server/slots

const max_passes = 3  // which leaves a core for other reads
const max_passes_per_owner = max_passes - 1
const longest_wait = 25s  // which leaves time for the pass, within a request's limit of 30 s

// Runs `pass` when it's the signed-in coordinator's turn. Call `database.read` inside it. Passes
// that queued in there would hold up other people's pages, and fail if the store merged its files.
pub fn in_turn<R, E>(pass: fn() -> R fails E) -> R {
  slots.run_when_free("passes", () => max_passes, longest_wait, max_passes_per_owner, pass)
    else fail error.new(429, "Too many reports are being read. Try again.", code: "busy")
}

// Calls `read` at once, unless it makes a pass.
pub fn in_turn_if<R, E>(makes_pass: Bool, read: fn() -> R fails E) -> R {
  if makes_pass { in_turn(read) } else { read() }
}
