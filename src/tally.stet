// A small file beside the log, which says how many records the log has at least. Without it, a log
// that has lost its end would look like one whose last write a crash left unfinished.
import error
import io
import server/config

fn file_in(folder: Path) -> Path { "{folder}/postings.count" }

// Returns none if there's no such file.
pub fn read(folder: Path) -> Int? fails error.Error {
  contents = io.read(file_in(folder)) catch e {
    if e.reason is :missing { return none }
    fail e.error()
  }

  count =
    contents.strip_suffix("\n")?.parse_digits(10) else fail refusal("postings.count is damaged")
  some(count)
}

// Returns whether it's on disk.
pub fn write(folder: Path, count: Int) -> Bool {
  io.save_private(file_in(folder), "{count}\n") catch e {
    Log.line("couldn't record how long the log is: {e}")
    return false
  }

  true
}

// The failure for a start that might lose changes. It logs what to do.
pub fn refusal(problem: LogLine) -> error.Error {
  Log.line(
    "restore the data folder from a backup. To start with whatever is left, run `echo 0 > postings.count` there"
  )
  config.exit_error(4, problem)
}
