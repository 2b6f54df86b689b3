// Saves the changes to the board. An employer's change is saved in the step that makes it (see
// hub.stet), and an expiry just afterward. Nothing here knows of the subscribers.
//
// A save blocks until it's on disk. So no posting can expire, and no shutdown can begin, between
// checking a request, saving it and telling the seekers.
import bytes { Bytes }
import error
import ./board { Board, Posting }
import ./tally { TalliedLog, Tally }

pub type Record =
  | numbered(Int)            // A number is used up, and its posting isn't open.
  | opened(Frozen<Posting>)  // An open posting was published or revised.
  | closed(List<Int>)
  | tally(Int)  // The folder has a tally, and this many records have been saved, with this one.

Record is Bytes { tally as "counted" }

pub fn record_of(posting: Frozen<Posting>) -> Record {
  claim match result {
    :numbered(id) => id == posting.id and posting.closes_at is none
    :opened(saved) => saved == posting and posting.closes_at is not none
    :closed(_) | :tally(_) => false
  }

  if posting.closes_at is none { :numbered(posting.id) } else { :opened(posting) }
}

fn apply(edit saved: Board, record: Record) {
  match record {
    :numbered(id) => saved.use_number(id)
    :opened(posting) => saved.put(posting)
    :closed(ids) => saved.remove(ids)
    :tally(_) => {}
  }
}

pub shared port Saved = Journal { save, repair, current_tally }

// `saved` is what a restart would find. Without a log, nothing is saved.
pub type Journal { log: TalliedLog?, pub readonly saved: Board }

pub fn open(folder: Path?) -> Journal fails error.Error {
  var saved = Board()
  path = folder else return Journal { log: none, saved }
  log = tally.open_log(path, record => apply(edit saved, record))
  Journal { log, saved }
}

// Returns false if the record couldn't be saved, and then its change mustn't be made.
pub fn Journal.save(edit self, record: Record) -> Bool {
  edit log = @log else return true
  log.append(record) catch e {
    Log.line("couldn't save a change: {e}")
    return false
  }

  apply(edit @saved, record)
  log.checkpoint_if_due(put => {
    put(:numbered(@saved.last_id))
    @saved.open.each((_, posting) => put(:opened(posting)))
  })

  true
}

// Tidies up after a disk fault, once the disk works again. It costs nothing if all is well.
// Returns whether a restart would find just what has been saved.
pub fn Journal.repair(edit self) -> Bool {
  edit log = @log else return true
  log.repair()
}

fn Journal.current_tally(self) -> Tally? { @log?.tally }
