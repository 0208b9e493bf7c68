// The watcher, which alone changes the ledger.
import error
import io
import ./config { Config }
import ./inbox { Inbox }
import ./journal { Journal }

pub fn run(config: Config) {
  io.make_folders("state")

  // The system releases the lock however this process ends, so it's never left stale.
  _lock = io.lock("state/watcher.lock", 1s) catch io.Error { reason: :busy, .. } {
    fail error.other("another watcher is using this folder")
  }

  var journal = Journal.open(), inbox = Inbox.new()
  journal.check_durable()
  inbox.take_files(config, edit journal)
}
