// What's left of a run whose helper process was killed, or had to give up on a process.
import io
import system
import tasks
import unix
import ./ledger { RunId }
import ./workspace

// A process that's killed takes a moment to go. One that takes longer is left for the next call.
const pause = 10ms
const max_passes = 100

// Kills the processes that have the run's variables, and returns whether nothing's left of it.
// One that only has the run's log open for writing may be anybody's, so it's just waited for.
pub fn stop(run: RunId) -> Bool {
  folder = workspace.real_top(run)
  var was_quiet = false
  for _ in 0..max_passes {
    // One pass can miss a process that's in the middle of a fork or an exec.
    is_quiet = not kill_processes(folder)
    if is_quiet and was_quiet { return not is_log_open(run) }
    was_quiet = is_quiet
    _ = tasks.sleep(pause)
  }

  false
}

fn is_log_open(run: RunId) -> Bool {
  answer = io.is_open_for_writing(workspace.log(run)) catch e {
    if e.reason is :too_many { fail e }
    return false  // The job may have put anything in its place, which mustn't stop it for good.
  }

  answer == true
}

// Returns whether there were any.
fn kill_processes(folder: Str) -> Bool {
  // No process is signaled unless it was last seen to be the run's.
  claim before ProcessControl.signal_exact(pid, _, _) {
    last belongs_to(asked, asked_folder) returned true and asked == pid and asked_folder == folder
  }

  names = io.list_names("/proc") catch io.Error { reason: :missing, .. } { return false }
  var has_found = false

  // A parent usually comes first, so it doesn't go on to its next step when its child is killed.
  for pid in names.filter_map(name => name.to_int()).sorted() {
    if pid <= 1 or pid == Process.pid() or not belongs_to(pid, folder) { continue }
    has_found = true

    // It's looked at again once its start time is known, in case another has taken its pid.
    if Machine.process(pid) is :ok(process)
        and process.start_time is some(start_time)
        and belongs_to(pid, folder) {
      _ = ProcessControl.signal_exact(pid, start_time, :kill)
    }
  }

  has_found
}

// Whether the process was started with one of a job's variables that names a place in this folder.
fn belongs_to(pid: Int, folder: Str) -> Bool {
  variables = io.read("/proc/{pid}/environ") catch e {
    if e.reason is :too_many { fail e }
    return false  // It has exited, or is another user's, or is a kernel thread.
  }

  variables.split(0).any(variable => {
    (name, some(value)) = variable.cut('=') else return false
    name.starts_with("SAMEDAY_") and system.decode_file_name(value).starts_with("{folder}/")
  })
}
