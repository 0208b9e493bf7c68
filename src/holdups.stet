// Why the watcher is held up, and how other processes can see that.
import io

// The steps of the watcher's round, in order.
pub type Step = recording | taking | starting | end

// Why each step failed when it was last tried. A round ends at a failure or a request to stop, and
// says nothing about the steps that it didn't get to.
pub type Troubles { by_step: Map<Step, Text> = Map() }

pub fn Troubles.new() -> Troubles { Troubles {} }

// A round has succeeded in the steps before `reached`, which it then failed or skipped.
pub fn Troubles.update(edit self, reached: Step, failure: Text?) {
  // Trouble is forgotten just when its own step has worked.
  claim every step: Step {
    @by_step.has(step)
      == ((old @by_step).has(step) and Int(step) >= Int(reached)
        or step == reached and failure is not none)
  }

  @by_step.retain((step, _) => Int(step) >= Int(reached))
  if failure is some(reason) { @by_step[reached] = reason }
}

// Returns the earliest step's trouble, since that's what stops a round now.
pub fn Troubles.reason(self) -> Text? {
  copy @by_step.get(try Step.all.first_where(step => @by_step.has(step)))
}

// The watcher locks this file for just as long as it's held up, and writes the reason in it. A lock
// needs no disk space, and can't outlive its process.
const notice_file: Path = "state/held_up"

// The file is padded with zeros and written in place, so there's room for a reason on a full disk.
const notice_size = 4096

pub type Notice { file: io.File }

pub fn Notice.open() -> Notice {
  notice = Notice { file: io.open_to_write(notice_file, durable: false) }
  notice.write("")
  notice
}

pub fn Notice.show(self, reason: Str) {
  @write(reason)

  // The wait is for `current_warning`, which holds the lock for a moment.
  @file.lock(1s) catch e { Log.line("can't tell the status about that: {e}") }
}

pub fn Notice.clear(self) {
  @file.unlock() catch e { Log.line("can't tell the status about that: {e}") }
  @write("")
}

// Some disks refuse even this. Then no reason is better than an old one.
fn Notice.write(self, reason: Str) {
  var contents = concat([reason, "\0"])
  contents.grow_to(notice_size, 0)
  @file.write_at(0, contents) catch _ {
    @file.resize(0) catch _ {}
  }
}

pub fn warning(reason: Str) -> Text { "The watcher is held up: {reason}" }

// Returns none unless a watcher is held up now.
pub fn current_warning() -> Text? {
  file = io.open(notice_file) catch io.Error { reason: :missing, .. } { return none }
  file.lock(0s, shared: true) catch io.Error { reason: :busy, .. } {
    reason = file.read_all().cut(0).0.utf8_lossy()
    return warning(
      if reason.is_empty() { "the disk can't be written, so see its log" } else { reason }
    )
  }

  none
}
