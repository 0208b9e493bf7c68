// Lets other processes see that the watcher is held up, and why. The watcher locks a file for just
// that long, and writes the reason in it. A lock needs no disk space, and can't outlive its
// process.
import io

const notice_file: Path = "state/held_up"

// The file is padded with zeros and written in place, so there's room for a reason on a full disk.
const notice_size = 4096

pub type Notice { file: io.File }

pub fn Notice.open() -> Notice {
  notice = Notice { file: io.open_to_write(notice_file, durable: false) }
  notice.write("")
  notice
}

pub fn Notice.show(self, reason: Str) {
  @write(reason)

  // The wait is for `current_warning`, which holds the lock for a moment.
  @file.lock(1s) catch e { Log.line("can't tell the status about that: {e}") }
}

pub fn Notice.clear(self) {
  @file.unlock() catch e { Log.line("can't tell the status about that: {e}") }
  @write("")
}

// Some disks refuse even this. Then no reason is better than an old one.
fn Notice.write(self, reason: Str) {
  var contents = concat([reason, "\0"])
  contents.grow_to(notice_size, 0)
  @file.write_at(0, contents) catch _ {
    @file.resize(0) catch _ {}
  }
}

pub fn warning(reason: Str) -> Text { "The watcher is held up: {reason}" }

// Returns none unless a watcher is held up now.
pub fn current_warning() -> Text? {
  file = io.open(notice_file) catch io.Error { reason: :missing, .. } { return none }
  file.lock(0s, shared: true) catch io.Error { reason: :busy, .. } {
    reason = file.read_all().cut(0).0.utf8_lossy()
    return warning(
      if reason.is_empty() { "the disk can't be written, so see its log" } else { reason }
    )
  }

  none
}
