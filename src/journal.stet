// The ledger on disk: a log of its events, each of which is synced before it takes effect.
import bytes
import error
import io
import server/wal
import ./ledger { Event, Ledger }

const log_folder: Path = "state/ledger"
const log_name = "events"

// A log that has lost its end looks like one that's just shorter. So this file, outside the log's
// folder, says how many events it has. It may be behind, but is never ahead.
const count_file: Path = "state/ledger.count"

pub type Journal {
  pub readonly ledger: Ledger,
  log: wal.BlockingLog,
  pub readonly event_count: Int,
}

pub fn Journal.open() -> Journal {
  // Opening the log would drop a last record that's been cut short, so it's checked first.
  claim before wal.open_blocking(_, _, _) { read returned _ }

  _ = read()
  var ledger = Ledger.new(), event_count = 0
  log = wal.open_blocking(log_folder, log_name, record => {
    event_count += 1
    replay(edit ledger, record)
  })

  Journal { ledger, log, event_count }
}

// If this fails, the event hasn't happened.
pub fn Journal.record(edit self, event: Event) {
  claim if succeeds {
    (old @ledger).allows(event) and wal.BlockingLog.append returned _
  }

  // The log gets this very event, and the ledger changes only once it has.
  claim before wal.BlockingLog.append(_, record) { record == bytes.encode(event) }
  claim if fails { identical(@ledger, old @ledger) }

  // An event is counted only once a restart would find it.
  claim before io.save(_, _, _) { wal.BlockingLog.append returned _ }

  if not @ledger.allows(event) { panic("the ledger's rules forbid this event") }
  @log.append(bytes.encode(event)) catch e { fail error.other("the ledger: {e.detail()}") }
  @ledger.apply(event)
  @event_count += 1
  io.save(count_file, "{@event_count}\n", durable: false) catch e {
    Log.line("can't save the ledger's count: {e}")
  }
}

// Fails unless a restart would find just what the ledger holds now. That can be in doubt after a
// crash or a failed write, while the disk is full.
pub fn Journal.check_durable(edit self) {
  claim if succeeds { wal.BlockingLog.repair returned true }

  if not @log.repair() { fail error.other("the ledger can't be written") }
}

// Reads the ledger without changing it, even while a watcher is running. Fails if it has lost
// events.
pub fn read() -> Ledger {
  expected = saved_count()  // This comes first, since a watcher may be adding to both.
  var ledger = Ledger.new(), found = 0
  wal.read(log_folder, log_name, record => {
    found += 1
    replay(edit ledger, record)
  }) catch error.Error { cause: :missing, .. } {}

  if found < expected {
    fail error.other(
      "state/ledger has only {found} of the {expected} events that state/ledger.count says it had"
    )
  }

  ledger
}

// `read` may find events that a watcher hasn't synced yet, or was killed before it could.
pub fn sync() {
  io.sync_tree(log_folder) catch io.Error { reason: :missing, .. } {}
}

// The count isn't synced, so a power cut may leave it missing or garbled.
fn saved_count() -> Int {
  digits = io.read(count_file) catch io.Error { reason: :missing, .. } { return 0 }
  digits.trim().parse_digits(10) else 0
}

fn replay(edit ledger: Ledger, record: [u8]) -> Bool {
  event = bytes.try_decode<Event>(record) else return false
  if not ledger.allows(event) { return false }
  ledger.apply(event)
  true
}
