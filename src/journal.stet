// Saves each change to the board before it's made. Nothing here knows of the subscribers.
//
// A save blocks until it's on disk. So no posting can expire, and no shutdown can begin, between
// checking a request, saving it and telling the seekers.
import bytes { Bytes }
import error
import server/wal
import ./board { Board, Posting }

pub type Record =
  | numbered(Int)            // A number is used up, and its posting isn't open.
  | opened(Frozen<Posting>)  // An open posting was published or revised.
  | closed(List<Int>)

Record is Bytes

pub fn record_of(posting: Frozen<Posting>) -> Record {
  claim match result {
    :numbered(id) => id == posting.id and posting.closes_at is none
    :opened(saved) => saved == posting and posting.closes_at is not none
    :closed(_) => false
  }

  if posting.closes_at is none { :numbered(posting.id) } else { :opened(posting) }
}

fn apply(edit saved: Board, record: Record) {
  match record {
    :numbered(id) => saved.use_number(id)
    :opened(posting) => saved.put(posting)
    :closed(ids) => saved.remove(ids)
  }
}

pub shared port Saved = Journal { save, repair }

// `saved` is what a restart would find. Without a log, nothing is saved.
pub type Journal { log: wal.BlockingLog?, pub readonly saved: Board }

pub fn open(folder: Path?) -> Journal fails error.Error {
  var saved = Board()
  path = folder else return Journal { log: none, saved }
  log = wal.open_blocking(path, "postings", encoded => {
    record = bytes.try_decode<Record>(encoded) else return false
    apply(edit saved, record)
    true
  })

  Journal { log, saved }
}

// Returns false if the record couldn't be saved, and then its change mustn't be made.
pub fn Journal.save(edit self, record: Record) -> Bool {
  edit log = @log else return true
  log.append(bytes.encode(record)) catch e {
    Log.line("couldn't save a change: {e}")
    return false
  }

  apply(edit @saved, record)
  log.checkpoint_if_due(put => {
    put(bytes.encode(Record.numbered(@saved.last_id)))
    @saved.open.each((_, posting) => put(bytes.encode(Record.opened(posting))))
  })

  true
}

// Tidies up after a disk fault, once the disk works again. It costs nothing if all is well.
pub fn Journal.repair(edit self) {
  if edit @log is some(log) { _ = log.repair() }
}
