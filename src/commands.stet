// The operator's commands. They only read the ledger, so they work with or without a watcher.
import io
import zone { Zone }
import ./config { Config }
import ./inbox
import ./journal
import ./runs { Ending }
import ./status { Facts }
import ./watcher

pub fn print_status(config: Config, zone: Zone) {
  is_watched = watcher.is_running()
  now = Clock.now()
  var ledger = journal.read()
  if not is_watched {
    // This is what the next watcher will record.
    for day in ledger.running() {
      ledger.apply(:ended(day, Ending { outcome: :interrupted, at: now }))
    }
  }

  warning: Text? = if is_watched { none } else { "No watcher is running." }
  facts = Facts { config, ledger, zone, now }
  io.write_stdout(facts.status(inbox.survey(config, ledger), warning).text())
}
