// Requests to try a failed run again. Each is an empty file that's named after the run, so asking
// twice, or crashing while one is handled, still gives just one more try.
import io
import time { Date }
import ./journal { Journal }
import ./ledger { JobDay, RunId }

const folder: Path = "state/retries"

pub fn ask(run: RunId) {
  io.make_folders(folder)
  io.save("{folder}/{run.day.job}.{run.day.date.text()}.{run.number}", [])
}

pub fn record_all(edit journal: Journal) {
  io.make_folders(folder)
  for name in io.list_names(folder) {
    run = parse_name(name) else continue  // It's a save that's under way.
    if journal.ledger.allows(:retried(run)) {
      journal.record(:retried(run))
      Log.line("{run.label()}: will be tried again")
    }

    io.remove("{folder}/{name}")
  }
}

fn parse_name(name: Str) -> RunId? {
  [job, date, number] = name.split('.').list() else return none
  RunId { day: JobDay { job, date: try Date.parse(date) }, number: try number.parse_digits(10) }
}
