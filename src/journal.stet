// The ledger on disk: a log of its events, each of which is synced before it takes effect.
import bytes
import error
import server/wal
import ./ledger { Event, Ledger }

const log_folder: Path = "state/ledger"
const log_name = "events"

pub type Journal { pub readonly ledger: Ledger, log: wal.BlockingLog }

pub fn Journal.open() -> Journal {
  var ledger = Ledger.new()
  log = wal.open_blocking(log_folder, log_name, record => replay(edit ledger, record))
  Journal { ledger, log }
}

// If this fails, the event hasn't happened.
pub fn Journal.record(edit self, event: Event) {
  claim if succeeds {
    (old @ledger).allows(event) and wal.BlockingLog.append returned _
  }

  // The log gets this very event, and the ledger changes only once it has.
  claim before wal.BlockingLog.append(_, record) { record == bytes.encode(event) }
  claim if fails { identical(@ledger, old @ledger) }

  if not @ledger.allows(event) { panic("the ledger's rules forbid this event") }
  @log.append(bytes.encode(event)) catch e { fail error.other("the ledger: {e.detail()}") }
  @ledger.apply(event)
}

// Fails unless a restart would find just what the ledger holds now. That can be in doubt after a
// crash or a failed write, while the disk is full.
pub fn Journal.check_durable(edit self) {
  claim if succeeds { wal.BlockingLog.repair returned true }

  if not @log.repair() { fail error.other("the ledger can't be written") }
}

// Reads the ledger without changing it, even while a watcher is running.
pub fn read() -> Ledger {
  var ledger = Ledger.new()
  wal.read(
    log_folder,
    log_name,
    record => replay(edit ledger, record),
  ) catch error.Error { cause: :missing, .. } {
    return Ledger.new()
  }

  ledger
}

fn replay(edit ledger: Ledger, record: [u8]) -> Bool {
  event = bytes.try_decode<Event>(record) else return false
  if not ledger.allows(event) { return false }
  ledger.apply(event)
  true
}
