// Guards against a log that has lost its end, which would otherwise look like one whose last write
// a crash left unfinished.
//
// The tally is how many records have ever been saved. It's written to postings.count, beside the
// log, at each start and clean stop. A start that finds fewer records than that is refused.
import bytes
import error
import io
import server/config
import server/wal
import ./journal { Record, Saved }

const log_name = "postings"

pub type Tally {
  folder: Path,
  records: Int = 0,         // This includes those that a checkpoint has replaced.
  is_in_log: Bool = false,  // The log says that the file exists. An older version's doesn't.
}

fn Tally.add(edit self, record: Record) {
  if record is :tally(records) {
    @records = records
    @is_in_log = true
  } else {
    @records += 1
  }
}

// ## A log that keeps its own tally

pub type TalliedLog { log: wal.BlockingLog, pub readonly tally: Tally }

// Passes each saved record to `replay`. Fails with exit code 4 if any has been lost.
pub fn open_log(folder: Path, replay: fn(Record)) -> TalliedLog fails error.Error {
  check_nothing_is_lost(folder)
  var tally = Tally { folder }
  log = wal.open_blocking(folder, log_name, encoded => {
    record = bytes.try_decode<Record>(encoded) else return false
    replay(record)
    tally.add(record)
    true
  })

  TalliedLog { log, tally }
}

pub fn TalliedLog.append(edit self, record: Record) fails error.Error {
  @log.append(bytes.encode(record))
  @tally.add(record)
}

// Once the log is long, this replaces it with the records that `dump` gives. The tally is kept.
pub fn TalliedLog.checkpoint_if_due(edit self, dump: fn(fn(Record))) {
  @log.checkpoint_if_due(put => {
    dump(record => put(bytes.encode(record)))
    if @tally.is_in_log { put(bytes.encode(Record.tally(@tally.records))) }
  })
}

pub fn TalliedLog.repair(edit self) -> Bool { @log.repair() }

// ## Checking the file

// This only reads, whereas opening the log cuts off an end that it can't make sense of.
fn check_nothing_is_lost(folder: Path) fails error.Error {
  claim never uses files except [files.read]

  expected = read_file(folder)
  var found = Tally { folder }
  wal.read(folder, log_name, encoded => {
    found.add(bytes.try_decode<Record>(encoded) else return false)
    true
  }) catch e {
    if e.cause is :damaged {
      fail config.exit_error(
        4,
        "postings.0 or postings.1 is damaged. Restore the data folder from a backup",
      )
    }

    if e.cause is not :missing { fail e }
  }

  match expected {
    none if found.is_in_log => fail refusal("postings.count is missing")
    some(records) if found.records < records =>
      fail refusal("the log has lost changes: it has {found.records} of {records} records")
    else => {}
  }
}

fn file_in(folder: Path) -> Path { "{folder}/postings.count" }

// Returns none if there's no such file.
fn read_file(folder: Path) -> Int? fails error.Error {
  contents = io.read(file_in(folder)) catch e {
    if e.reason is :missing { return none }
    fail e.error()
  }

  records =
    contents.strip_suffix("\n")?.parse_digits(10) else fail refusal("postings.count is damaged")
  some(records)
}

// The failure for a start that might lose changes. It logs what to do.
fn refusal(problem: LogLine) -> error.Error {
  Log.line(
    "restore the data folder from a backup. To start with whatever is left, run `echo 0 > postings.count` there"
  )
  config.exit_error(4, problem)
}

// ## Writing the file

// Brings the file up to date before `serve` and after it, when nothing else can be saving.
pub fn keep_around<E>(serve: fn() fails E) fails E {
  update_file()
  serve()
  update_file()
}

// A failure is only logged.
fn update_file() {
  var tally = Saved.current_tally() else return
  if not tally.is_in_log {
    // The file has to exist before the log says that it does, or a crash would look like damage.
    record = Record.tally(tally.records + 1)
    if not (write_file(tally.folder, 0) and Saved.save(record)) { return }
    tally.add(record)
  }

  if Saved.repair() {
    _ = write_file(tally.folder, tally.records)
  } else {
    Log.line("couldn't record how long the log is, since the disk is failing")
  }
}

// Returns whether it's on disk.
fn write_file(folder: Path, records: Int) -> Bool {
  io.save_private(file_in(folder), "{records}\n") catch e {
    Log.line("couldn't record how long the log is: {e}")
    return false
  }

  true
}
