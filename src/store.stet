// Keeps every input and output, under a name that says what it holds. So a version that a run has
// pinned stays the same, whatever comes later.
import io
import ./envelope { Envelope }
import ./runs { Version }

// Checks a file as it copies it in, and keeps the copy unless `check` fails. Adding a file again
// mends a damaged copy.
pub fn add<E>(file: io.File, check: fn(Envelope) fails E) -> Envelope {
  // It succeeds only once the copy, its name and its folders have been synced.
  claim if succeeds { io.rename returned _ }
  claim before io.rename(_, _, is_durable) { is_durable }
  claim before io.make_folders(_, is_durable) { is_durable }

  incoming: Path = "state/files/.incoming"
  io.make_folders("state/files")
  var copied: Envelope? = none
  io.save_with(incoming, write => {
    found = envelope.read(file, write)
    check(found)
    copied = found
  })

  kept = copied else panic("the save succeeded, so the file was read")
  io.make_folders("state/files/{kept.header.feed}")
  io.rename(incoming, path(kept.header.feed, version_of(kept)))
  kept
}

pub fn version_of(file: Envelope) -> Version {
  Version { date: file.header.date, digest: file.digest }
}

pub fn path(feed: Str, version: Version) -> Path {
  "state/files/{feed}/{version.date.text()}.{version.digest}"
}
