// The commands that change the books. They start no job, and leave the ledger as it is.
import error
import io
import time { Date }
import zone { Zone }
import ./books { Books }
import ./books_file { Locked }
import ./config_file
import ./edits
import ./journal
import ./plan
import ./remembered
import ./watcher

pub fn close(zone: Zone, date: Date) {
  var locked = make_state_and_lock()
  if locked.books.is_closed(date) {
    books_file.sync()
  } else {
    close_open_date(edit locked, zone, date)
  }

  Console.print(locked.books.summary())
}

fn close_open_date(edit locked: Locked, zone: Zone, date: Date) {
  proved require not locked.books.is_closed(date)

  // The books that are saved have been closed on a plan up to that date, whose runs are on disk.
  claim before Locked.save(_, saved) {
    saved.through == date and Books.close returned _ and journal.sync returned _
  }

  now = Clock.now()
  if date > zone.to_local(now).date {
    fail error.other("nothing was closed, as {date} is after today")
  }

  config = remembered.read() else config_file.read()

  // No run starts while the books are locked. So if there's no watcher now, none is under way.
  ledger = watcher.presence().read_ledger(now)

  var books = copy locked.books
  books.close(date, plan.schedules(config, ledger, locked.books, date, now))
  journal.sync()
  locked.save(books)
}

pub fn reopen(date: Date) {
  var locked = make_state_and_lock()
  if locked.books.is_closed(date) {
    // A file that's missing, invalid or damaged doesn't stop a reopening. No edit is accepted then.
    edits.accept_for_reopening(locked.books) catch e {
      if e is io.Error(trouble) { fail trouble }
    }

    var books = copy locked.books
    books.reopen(date)
    locked.save(books)
  } else {
    books_file.sync()
  }

  Console.print(locked.books.summary())
}

fn make_state_and_lock() -> Locked {
  // No state is made in a folder that isn't a site's.
  if not io.exists("state") { _ = config_file.read_text() }
  io.make_folders("state")
  books_file.lock(forever)
}
