// A run's own folder. It has copies of the inputs, so that a job can't spoil the store's.
import file_details
import io
import ./envelope
import ./ledger { RunId }
import ./runs { Files, Inputs, Version }
import ./store

// One of the run's files is missing or wrong, so the run has failed. Any other failure here is
// trouble with the disk, which is no fault of the run's.
pub data BadFile { reason: Text }

pub type Part = inputs | previous | outputs

fn top(run: RunId) -> Path {
  "state/runs/{run.day.job}/{run.day.date.text()}/{run.number}"
}

// The run's folder, as its variables name it. It needn't still be there.
pub fn real_top(run: RunId) -> Text {
  io.real_path("state") + top(run).display().trim_prefix("state")
}

pub fn folder(run: RunId, part: Part) -> Path { "{top(run)}/{part.name}" }

pub fn log(run: RunId) -> Path { "{top(run)}/log" }

// A file of this feed, with this date and digest, has passed the check of its closing count.
spec fn was_read(feed: Str, version: Version) -> Bool {
  any envelope.read(_, _) returned found {
    found.header.feed == feed
      and found.header.date == version.date
      and found.digest == version.digest
  }
}

pub fn prepare(run: RunId, inputs: Inputs) {
  // It succeeds only if every pinned file was read, and was found to be the one that was pinned.
  claim if succeeds {
    every feed, version in inputs.files { was_read(feed, version) }
  }

  claim if succeeds {
    every feed, version in inputs.previous { was_read(feed, version) }
  }

  // A crash may have left one before the run was recorded.
  io.remove_tree(top(run), durable: false)
  for part in Part.all { io.make_folders(folder(run, part), durable: false) }
  for feed, version in inputs.files { copy_pinned(feed, version, folder(run, :inputs)) }
  for feed, version in inputs.previous { copy_pinned(feed, version, folder(run, :previous)) }
}

// Reads the file's date and count once more, so what the job gets is what the plan chose.
fn copy_pinned(feed: Str, version: Version, to: Path) {
  claim if succeeds { was_read(feed, version) }

  what = "the stored {feed} for {version.date}"
  file = open(store.path(feed, version), what)
  io.save_with("{to}/{feed}", durable: false, write => {
    found = envelope.read(file, write) catch envelope.Defect(defect) {
      fail defective(what, defect)
    }

    if found.header.feed != feed or store.version_of(found) != version {
      fail BadFile { reason: "{what} has been altered" }
    }
  })
}

// Moves the run's outputs to the store. They're held to the same checks as a file from outside.
pub fn collect(run: RunId, feeds: [Text]) -> Files {
  // There's a file for every feed, and each was stored with that feed's name and the run's date.
  claim if succeeds { feeds.all(feed => result.has(feed)) }
  claim if succeeds {
    every feed, version in result {
      version.date == run.day.date and any store.add(_, _) returned kept {
        kept.header.feed == feed
          and kept.header.date == version.date
          and kept.digest == version.digest
      }
    }
  }

  var outputs = Map<Text, Version>()
  for feed in feeds {
    invariant every _, version in outputs { version.date == run.day.date }

    what = "its output {feed}"
    kept = store.add(open("{folder(run, :outputs)}/{feed}", what), found => {
      if found.header.feed != feed or found.header.date != run.day.date {
        fail BadFile { reason: "{what} is headed {found.header.feed} for {found.header.date}" }
      }
    }) catch envelope.Defect(defect) {
      fail defective(what, defect)
    }

    outputs[feed] = store.version_of(kept)
  }

  outputs
}

// Removes what the store has too. The outputs of a run that didn't succeed stay, to be looked at.
pub fn tidy(run: RunId, has_succeeded: Bool) {
  for part in Part.all {
    if part is :outputs and not has_succeeded { continue }
    io.remove_tree(folder(run, part), durable: false)
  }
}

fn open(path: Path, what: Str) -> io.File {
  file_details.open_regular_file(path) catch e {
    if e.reason is :missing | :denied | :is_folder | :not_folder | :not_file | :link | :invalid {
      fail BadFile { reason: "{what} can't be read: {e.reason}" }
    }

    fail e
  }
}

fn defective(what: Str, defect: envelope.Defect) -> BadFile {
  BadFile { reason: "{what} is damaged: {defect.explain()}" }
}
