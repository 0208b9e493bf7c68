// Moves files from inbox/ to the store. A file that can't be accepted stays where it is, so an
// upload that's only slow is never disturbed, and its sender can simply write over a bad one.
import codec
import file_watch
import io
import system
import tasks
import ./config { Config }
import ./envelope { Envelope }
import ./journal { Journal }
import ./ledger { Delivery, Ledger }
import ./store

// Why a file is left in the inbox. If it `is_final`, it holds until the file changes.
data Refusal { reason: Text, is_final: Bool = true }

data Refused { stat: io.Stat, refusal: Refusal }

pub data Leftover { name: Text, reason: Text }

pub type Inbox {
  // Remembered, so that a large file isn't read over and over.
  refused: Map<Text, Refused> = Map(),
  watch: file_watch.TreeWatch? = none,
  has_watch_failed: Bool = false,
  is_synced: Bool = false,
}

pub fn Inbox.new() -> Inbox { Inbox {} }

// Takes every file that's acceptable. Fails only for trouble that's no one file's fault.
pub fn Inbox.take_files(edit self, config: Config, edit journal: Journal) {
  claim never uses io.Folder.open except [open_finished]

  folder = io.Folder.open_or_create("inbox")

  // A watcher that was killed may not have synced its last removal.
  if not @is_synced { folder.sync() }
  @is_synced = true

  // The watch begins before the listing, so that no file can come unseen between the two.
  if @watch is none { @start_watch() }
  var refused = Map<Text, Refused>()
  for entry in list(folder) {
    known = @refused.get(entry.name)
    if known is some(before) and before.stat == entry.stat and before.refusal.is_final {
      refused[entry.name] = before
      continue
    }

    {
      examine(folder, entry.name, config, journal.ledger)
      take_file(folder, reserve(folder, entry.name), config, edit journal)
    } catch Refusal(refusal) {
      if known?.refusal != refusal {
        Log.line("left {entry.name} in the inbox: {system.unquoted_line(refusal.reason)}")
      }

      refused[entry.name] = Refused { stat: entry.stat, refusal }
    }
  }

  @refused = refused
}

pub fn Inbox.leftovers(self) -> List<Leftover> {
  @refused.map((name, refused) => Leftover { name, reason: refused.refusal.reason })
}

// Without a watch, files are still found by the watcher's regular rounds.
fn Inbox.start_watch(edit self) {
  @watch = file_watch.watch_tree("inbox", []) catch e {
    if not @has_watch_failed {
      Log.line("can't watch the inbox, so files will be found later: {e}")
    }

    @has_watch_failed = true
    return
  }
}

// Returns when a file may have come or gone, or when it's canceled.
pub fn Inbox.wait(edit self) {
  while edit @watch is some(watch) {
    changes = (watch.next() else return) catch _ {
      @watch = none
      break
    }

    for change in changes {
      @refused.swap_remove(system.decode_file_name(change.name))
      if change.kind is :events_lost { @refused.clear() }
      if change.kind is :watch_ended { @watch = none }
    }

    if changes.any(change => change.kind is not :created | :written) { return }
  }

  _ = tasks.sleep(forever)
}

// Says why each file is still in the inbox, for a process that isn't the watcher.
pub fn survey(config: Config, ledger: Ledger) -> List<Leftover> {
  folder = io.Folder.open_to_read("inbox") catch io.Error { reason: :missing, .. } { return [] }
  list(folder).map(entry => {
    examine(folder, entry.name, config, ledger) catch refusal {
      return Leftover { name: entry.name, reason: refusal.reason }
    }

    Leftover { name: entry.name, reason: "it's good, and hasn't been taken yet" }
  })
}

// Senders often give a file one of these names until it's complete.
fn is_temporary(name: Str) -> Bool {
  name.starts_with(".") or [".tmp", ".part", ".filepart"].any(suffix => name.ends_with(suffix))
}

fn list(folder: io.Folder) -> List<io.Entry> {
  folder.list().filter(entry => not is_temporary(entry.name))
}

// Fails with a Refusal unless the file is acceptable. It changes nothing.
fn examine(folder: io.Folder, name: Str, config: Config, ledger: Ledger) {
  found = envelope.read(open_finished(folder, name), _ => {}) catch e {
    fail match e {
      envelope.Defect(defect) => Refusal { reason: defect.explain() }
      io.Error(trouble) => unreadable(trouble)
      Refusal(refusal) => refusal
    }
  }

  check_wanted(found, config, ledger)
}

fn unreadable(trouble: io.Error) -> Refusal {
  Refusal { reason: "it can't be taken: {trouble.reason}", is_final: false }
}

fn open_finished(folder: io.Folder, name: Str) -> io.File {
  // A file is never opened once the system has said that its sender is still writing it.
  claim before io.Folder.open(_, opened) {
    last io.Folder.is_open_for_writing(_, asked) returned answer
      and asked == opened
      and answer != true
  }

  if folder.is_open_for_writing(name) == true {
    fail Refusal { reason: "it's still being written", is_final: false }
  }

  folder.open(name)
}

fn check_wanted(file: Envelope, config: Config, ledger: Ledger) {
  // No file from outside passes for a job's output, whatever its revision.
  claim if succeeds {
    config.jobs.all(job => not job.outputs.has(file.header.feed))
  }

  // A revision that has come before can't be given other records.
  claim if succeeds
      and ledger.revision(file.header.feed, file.header.date, file.header.revision) is some(first) {
    first.version.digest == file.digest
  }

  envelope.Header { feed, date, revision } = file.header
  if config.maker_of(feed) is some(job) {
    fail Refusal { reason: "{feed} is made by the job {job.name}" }
  }

  if not config.jobs.any(job => job.can_use(feed, date)) {
    fail Refusal { reason: "no job has a business day that uses {feed} dated {date}" }
  }

  if ledger.revision(feed, date, revision) is some(first) and first.version.digest != file.digest {
    fail Refusal {
      reason: "revision {revision} of {feed} for {date} came before with other records, and a correction needs a higher one",
    }
  }
}

const reserved_prefix = "taken-"

// Gives the file a name that no sender uses. Otherwise a correction could replace it after it has
// been read, and be removed in its place. After a crash it's just another file in the inbox.
fn reserve(folder: io.Folder, name: Str) -> Text {
  var reserved =
    "{reserved_prefix}{codec.hex(Random.bytes(8))}-{senders_name(name).first_bytes(200)}"

  // A long name may have been cut just after a ".tmp".
  if is_temporary(reserved) { reserved.add("_") }
  folder.rename_new(name, reserved, durable: false) catch e {
    if e.reason is :missing | :denied { fail unreadable(e) }
    fail e
  }

  reserved
}

fn senders_name(name: Str) -> Str {
  (tag, some(rest)) =
    (name.strip_prefix(reserved_prefix) else return name).cut('-') else return name
  if tag.size == 16 { rest } else { name }
}

// The file is checked again as it's copied, since it may have been replaced before it was reserved.
fn take_file(folder: io.Folder, name: Str, config: Config, edit journal: Journal) {
  // A file leaves the inbox only once it's in the store and in the ledger.
  claim before io.Folder.remove(_, _, _) {
    any store.add(_, _) returned kept { record_delivery(file: kept) returned _ }
  }

  // It's the file that was read that leaves.
  claim before io.Folder.remove(_, removed, _) { open_finished(name: removed) returned _ }

  // What's recorded is a file that passed its checks as it was copied.
  claim before record_delivery(_, file, _) { check_wanted(file: file) returned _ }

  file = store.add(
    open_finished(folder, name),
    found => check_wanted(found, config, journal.ledger),
  ) catch envelope.Defect(defect) {
    fail Refusal { reason: defect.explain() }
  }

  record_delivery(edit journal, file, senders_name(name))
  folder.remove(name)
}

fn record_delivery(edit journal: Journal, file: Envelope, name: Str) {
  // Afterward the ledger has this revision, whether it came now or before.
  claim if succeeds {
    journal.ledger.revision(file.header.feed, file.header.date, file.header.revision) is not none
  }

  // A new one is recorded with this file's own records.
  claim before Journal.record(_, event) {
    event is :delivered(delivery) and delivery.version.digest == file.digest
  }

  envelope.Header { feed, date, revision } = file.header
  if journal.ledger.revision(feed, date, revision) is not none {
    return Log.line("dropped {name}: revision {revision} of {feed} for {date} came before")
  }

  version = store.version_of(file)
  journal.record(:delivered(Delivery { feed, version, revision, name, at: Clock.now() }))
  Log.line("took {name}: revision {revision} of {feed} for {date}")
}
