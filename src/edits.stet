// Decides whether jobs.json may be used. It reads what the checks in src/edit_checks.stet need, and
// has src/edit_messages.stet word what they find.
import io
import ./books { Books }
import ./config { Config }
import ./config_file
import ./edit_checks
import ./edit_messages
import ./journal
import ./remembered

// Says why this config can't be used, by all three checks. It changes nothing.
pub fn objections(edited: Config, books: Books, is_accepted: Bool = false) -> List<Text> {
  lines = closed_objections(edited, books)
  if is_accepted { lines } else { lines + objections_until_accepted(edited, books) }
}

// Whether there are no `objections`. It makes no plans for an edit that doesn't fit the books.
fn is_harmless(edited: Config, books: Books) -> Bool {
  closed_objections(edited, books).is_empty()
    and objections_until_accepted(edited, books).is_empty()
}

// These stand even if the edit is accepted.
pub fn closed_objections(edited: Config, books: Books) -> List<Text> {
  edit_messages.misfits(edit_checks.misfits(edited, books), books)
}

fn objections_until_accepted(edited: Config, books: Books) -> List<Text> {
  original = remembered.read() else return []
  if original.text == edited.text { return [] }

  // The runs of a watcher that's stopped for this edit may never end.
  now = Clock.now()
  var ledger = journal.read()
  ledger.interrupt_runs(now)
  if ledger.runs.is_empty() { return [] }

  accepted = remembered.accepted_through(edited)
  disturbed = edit_checks.disturbed_days(original, edited, ledger, books, accepted, now)
  changed = edit_checks.changed_outputs(original, edited, ledger)
  edit_messages.disturbed_days(disturbed) + edit_messages.changed_outputs(changed)
}

// Call this before days are reopened. If jobs.json has an edit that needs no flag while they're
// closed, it then needs none for any day that has run so far, as if a watcher had started with it.
pub fn accept_for_reopening(books: Books) {
  claim before io.save(_, _, _) {
    last objections_until_accepted(_, _) returned lines and lines.is_empty()
  }

  claim before io.save(_, _, _) {
    last closed_objections(_, _) returned lines and lines.is_empty()
  }

  edited = config_file.read()
  original = remembered.read() else return
  if original.text == edited.text { return }
  last_date = journal.read().last_date_run() else return
  if is_harmless(edited, books) {
    remembered.accept(edited, through: last_date)
    Log.line("this accepts the edit of jobs.json, which the next watcher will use")
  }
}
