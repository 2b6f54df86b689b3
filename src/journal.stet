// Saves each change to the board before it's made. Nothing here knows of the subscribers.
//
// A save blocks until it's on disk. So no posting can expire, and no shutdown can begin, between
// checking a request, saving it and telling the seekers.
import bytes { Bytes }
import error
import server/config
import server/wal
import ./board { Board, Posting }
import ./tally

const log_name = "postings"

pub type Record =
  | numbered(Int)            // A number is used up, and its posting isn't open.
  | opened(Frozen<Posting>)  // An open posting was published or revised.
  | closed(List<Int>)
  | counted(Int)  // The folder has a tally, and this many records have been saved, with this one.

Record is Bytes

pub fn record_of(posting: Frozen<Posting>) -> Record {
  claim match result {
    :numbered(id) => id == posting.id and posting.closes_at is none
    :opened(saved) => saved == posting and posting.closes_at is not none
    :closed(_) | :counted(_) => false
  }

  if posting.closes_at is none { :numbered(posting.id) } else { :opened(posting) }
}

fn apply(edit saved: Board, record: Record) {
  match record {
    :numbered(id) => saved.use_number(id)
    :opened(posting) => saved.put(posting)
    :closed(ids) => saved.remove(ids)
    :counted(_) => {}
  }
}

// How many records have ever been saved, including those that a checkpoint has replaced. An older
// version's folder has no tally.
pub type Progress { count: Int = 0, has_tally: Bool = false }

fn Progress.add(edit self, record: Record) {
  if record is :counted(count) { self = Progress { count, has_tally: true } } else { @count += 1 }
}

pub shared port Saved = Journal { save, repair, progress_so_far }

// `saved` is what a restart would find. Without a log, nothing is saved.
pub type Journal { log: wal.BlockingLog?, pub readonly saved: Board, progress: Progress }

pub fn open(folder: Path?) -> Journal fails error.Error {
  var saved = Board(), progress = Progress {}
  path = folder else return Journal { log: none, saved, progress }
  check_nothing_is_lost(path)
  log = wal.open_blocking(path, log_name, encoded => {
    record = bytes.try_decode<Record>(encoded) else return false
    apply(edit saved, record)
    progress.add(record)
    true
  })

  Journal { log, saved, progress }
}

// This only reads, whereas opening the log cuts off an end that it can't make sense of.
fn check_nothing_is_lost(folder: Path) fails error.Error {
  claim never uses files except [files.read]

  expected = tally.read(folder)
  var found = Progress {}
  wal.read(folder, log_name, encoded => {
    found.add(bytes.try_decode<Record>(encoded) else return false)
    true
  }) catch e {
    if e.cause is :damaged {
      fail config.exit_error(
        4,
        "postings.0 or postings.1 is damaged. Restore the data folder from a backup",
      )
    }

    if e.cause is not :missing { fail e }
  }

  match expected {
    none if found.has_tally => fail tally.refusal("postings.count is missing")
    some(count) if found.count < count =>
      fail tally.refusal("the log has lost changes: it has {found.count} of {count} records")
    else => {}
  }
}

fn Journal.progress_so_far(self) -> Progress { @progress }

// Records how long the log is, so that no later start accepts less. A failure is only logged. Call
// it while nothing else can save.
pub fn update_tally(folder: Path) {
  // The file has to exist before the log says that it does, or a crash would look like damage.
  Progress { count, has_tally } = Saved.progress_so_far()
  if not has_tally and not (tally.write(folder, 0) and Saved.save(:counted(count + 1))) { return }

  if Saved.repair() {
    _ = tally.write(folder, Saved.progress_so_far().count)
  } else {
    Log.line("couldn't record how long the log is, since the disk is failing")
  }
}

// Returns false if the record couldn't be saved, and then its change mustn't be made.
pub fn Journal.save(edit self, record: Record) -> Bool {
  edit log = @log else return true
  log.append(bytes.encode(record)) catch e {
    Log.line("couldn't save a change: {e}")
    return false
  }

  apply(edit @saved, record)
  @progress.add(record)
  log.checkpoint_if_due(put => {
    put(bytes.encode(Record.numbered(@saved.last_id)))
    @saved.open.each((_, posting) => put(bytes.encode(Record.opened(posting))))
    if @progress.has_tally { put(bytes.encode(Record.counted(@progress.count))) }
  })

  true
}

// Tidies up after a disk fault, once the disk works again. It costs nothing if all is well.
// Returns whether a restart would find just what has been saved.
pub fn Journal.repair(edit self) -> Bool {
  edit log = @log else return true
  log.repair()
}
