// Starts jobs as child processes, and records how they end.
import children
import exec
import io
import system
import tasks
import ./config { Config }
import ./jobs { Job }
import ./journal { Journal }
import ./ledger { RunId }
import ./plan { Work }
import ./remains
import ./runs { Ending, Outcome }
import ./workspace { BadFile }

// How long a job has to clean up between SIGTERM and SIGKILL, and how long the processes that it
// leaves behind have to exit.
const grace = 10s

// A run whose command has ended, with the reason if it failed.
data Ended { run: RunId, failure: Text? }

// A run whose helper didn't see all its processes end. It counts as running until they have.
data Unsettled { ended: Ended, is_wait_logged: Bool = false }

pub type Runner {
  commands: children.Children<RunId>,
  unsettled: List<Unsettled> = [],
  // These stay here until their ends are recorded, even through a full disk.
  ended: Deque<Ended> = Deque(),
  // Every job's process tree shares this lock, so it outlasts a watcher that's killed.
  lock: io.Lock,
}

// Waits until no job of an earlier watcher is left, and records its runs as interrupted.
pub fn Runner.take_over(edit journal: Journal) -> Runner {
  claim before end(_, _, outcome) { outcome is :interrupted }

  // A run stays unfinished in the ledger, and so keeps its job busy, until nothing's left of it.
  claim before end(_, run, _) { last remains.stop(stopped) returned true and stopped == run }

  lock = io.lock("state/jobs.lock", 0s) catch io.Error { reason: :busy, .. } {
    Log.line("waiting for the last watcher's jobs to end")
    io.lock("state/jobs.lock")
  }

  // By now each helper has ended its run's processes, unless it was killed too.
  for day in journal.ledger.running() {
    run = RunId { day, number: journal.ledger.runs_of(day).all.size }
    var is_wait_logged = false
    while not stop_remains(run, edit is_wait_logged) { _ = tasks.sleep(1s) }
    end(edit journal, run, :interrupted)
  }

  Runner { commands: children.Children<RunId>.new(0), lock }
}

// Kills what's left of the run, and returns whether it's all gone. If not, it logs that once.
fn stop_remains(run: RunId, edit is_wait_logged: Bool) -> Bool {
  if remains.stop(run) { return true }
  if not is_wait_logged {
    Log.line("{run.label()}: waiting for a process that it left running")
  }

  is_wait_logged = true
  false
}

pub fn Runner.start(edit self, job: Job, work: Work, edit journal: Journal) {
  // No process starts unless all its inputs were copied, and so passed their checks once more.
  claim before exec.start(_, _) {
    any workspace.prepare(run, inputs) returned _ { run.day == work.day and inputs == work.inputs }
  }

  // The ledger has agreed to these inputs, and has them on disk, before any process starts.
  claim before exec.start(_, _) {
    any Journal.record(_, event) returned _ {
      event is :started(day, inputs, _) and day == work.day and inputs == work.inputs
    }
  }

  run = RunId { day: work.day, number: journal.ledger.runs_of(work.day).all.size + 1 }
  var problem: BadFile? = none
  workspace.prepare(run, work.inputs) catch BadFile(bad) { problem = bad }
  shared_lock = match Exec.from_file(@lock.file, 0) {
    :ok(descriptor) => descriptor
    :failed(reason) => fail io.error("state/jobs.lock", reason)
  }

  options = exec.Start {
    output: :file(workspace.log(run), :append),
    error: :same_as_output,
    env: variables(run),
    group: :tree(grace),
    extra_fds: [shared_lock.id()],
  }

  journal.record(:started(work.day, work.inputs, Clock.now()))
  Log.line("{run.label()}: started")
  if problem is some(bad) { return @ended.push_back(Ended { run, failure: bad.reason }) }

  command = exec.any_program(job.command[0], job.command[1..])
  started = exec.start(command, options)
  if not @commands.add(run, started, job.time_limit, exec.StopOptions { grace }) {
    panic("no two runs have the same number")
  }
}

// Returns when a job has ended, or when it's canceled.
pub fn Runner.wait(edit self) {
  @commands.wait()
  while @commands.next() is some(event) {
    :exited(run, result) = event else continue
    ended = Ended { run, failure: failure_of(result) }
    if result.status is :exited(_) and result.complete {
      @ended.push_back(ended)
    } else {
      @unsettled.push(Unsettled { ended })
    }
  }
}

// The next watcher finds these runs unfinished, and starts them again.
pub fn Runner.stop_all(edit self) { @commands.stop_all() }

pub fn Runner.has_endings(self) -> Bool { not @ended.is_empty() }

pub fn Runner.record_endings(edit self, config: Config, edit journal: Journal) {
  // A run is recorded as a success only with the outputs that were just checked and stored for it.
  claim before end(_, run, outcome) {
    if outcome is :succeeded(outputs) {
      last workspace.collect(collected, _) returned kept
        and collected == run
        and identical(kept, outputs)
    }
  }

  @settle()
  while @ended.first() is some(Ended { run, failure }) {
    job = config.job(run.day.job) else panic("only the config's jobs are started")
    outcome: Outcome = if failure is some(reason) {
      :failed(reason)
    } else {
      Outcome.succeeded(workspace.collect(run, job.outputs)) catch BadFile(bad) {
        :failed(bad.reason)
      }
    }

    end(edit journal, run, outcome)
    _ = @ended.pop_front()
  }
}

fn Runner.settle(edit self) {
  var at = 0
  while edit @unsettled.get(at) is some(left) {
    if stop_remains(left.ended.run, edit left.is_wait_logged) {
      @ended.push_back(@unsettled.remove(at).ended)
    } else {
      at += 1
    }
  }
}

fn end(edit journal: Journal, run: RunId, outcome: Outcome) {
  claim before Journal.record(_, event) {
    event is :ended(day, ending) and day == run.day and identical(ending.outcome, outcome)
  }

  journal.record(:ended(run.day, Ending { outcome, at: Clock.now() }))
  Log.line("{run.label()}: {system.unquoted_line(outcome.describe())}")
  workspace.tidy(run, outcome is :succeeded(_)) catch e {
    Log.line("{run.label()}: can't tidy up: {e}")
  }
}

fn variables(run: RunId) -> List<exec.Variable> {
  [
    exec.Variable { name: "SAMEDAY_JOB", value: run.day.job },
    exec.Variable { name: "SAMEDAY_DATE", value: run.day.date.text() },
    exec.Variable { name: "SAMEDAY_RUN", value: "{run.number}" },
    exec.Variable { name: "SAMEDAY_INPUTS", value: io.real_path(workspace.folder(run, :inputs)) },
    exec.Variable {
      name: "SAMEDAY_PREVIOUS",
      value: io.real_path(workspace.folder(run, :previous)),
    },
    exec.Variable { name: "SAMEDAY_OUTPUTS", value: io.real_path(workspace.folder(run, :outputs)) },
  ]
}

fn failure_of(process: exec.RunResult) -> Text? {
  // The only way to end well is to exit with 0 and leave nothing running.
  claim (result is none) == (process.status is :exited(0) and process.complete)

  match process.status {
    :exited(0) => if process.complete {
      none
    } else {
      "it left a process running, which was killed"
    }
    :exited(code) => "exit code {code}"
    :killed(signal) => "killed by signal {signal}"
    :timed_out => "it ran past its time limit"
    :needs_terminal => "it needed a terminal"
    :not_runnable => "its command isn't a program"
    :failed(reason) => "its command didn't start: {reason}"
    :too_large | :canceled => "it was stopped"
  }
}
