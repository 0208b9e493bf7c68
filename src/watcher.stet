// The watcher, which alone changes the ledger. It works in rounds, and each begins from what's on
// disk and in the ledger, so one that fails partway can simply be tried again.
import error
import io
import sockets { SignalQueue }
import system
import tasks
import time { Date }
import zone { Zone }
import ./books { has_runs_of, is_done_through, keeps_closed_days }
import ./books_file { Locked }
import ./config { Config, Objections }
import ./edits
import ./holdups { Notice, Step, Troubles }
import ./inbox { Inbox }
import ./journal { Journal }
import ./ledger { Ledger }
import ./page
import ./plan
import ./remembered
import ./retries
import ./runner { Runner }
import ./status { Facts }

// The longest time between rounds. They notice what no event reports, such as a wait that has run
// out, a new date, a retry, a reopening, or a file that another machine wrote to a network disk.
const tick = 10s

// One request to stop may come as several signals, as it does from `timeout`. Those that come this
// soon after the first count as part of it.
const signal_burst = 250ms

// `close` and `reopen` lock the books for a moment. One that hangs mustn't hang the watcher too.
const books_wait = 10s

const lock_file: Path = "state/watcher.lock"

// The first signal lets the running jobs finish, and the second stops them.
type Phase = working | finishing | stopping

type Watcher {
  config: Config,
  zone: Zone,
  journal: Journal,
  runner: Runner,
  notice: Notice,
  inbox: Inbox = Inbox.new(),
  phase: Phase = :working,
  is_config_remembered: Bool = false,
  synced_through: Date? = none,  // the books' closing date when this watcher last synced them
  troubles: Troubles = Troubles.new(),
  page_saved: MonotonicTime? = none,
}

// Works until a signal comes or, with `once`, until there's nothing more to run.
pub fn run(config: Config, zone: Zone, once: Bool, accept: Bool) {
  // Unless the edit is accepted, no work is done under a jobs.json that there's an objection to.
  claim before Watcher.work(watcher, _, _) {
    accept or any edits.objections_until_accepted(checked, _) returned lines {
      lines.is_empty() and identical(checked, watcher.config)
    }
  }

  claim before Watcher.work(watcher, _, _) { not watcher.is_config_remembered }

  io.make_folders("state")

  // The system releases the lock however this process ends, so it's never left stale. The wait is
  // for `is_locked`, which holds it for a moment.
  _lock = io.lock(lock_file, 1s) catch io.Error { reason: :busy, .. } {
    fail error.other("another watcher is using this folder")
  }

  // This comes after the lock, so that no other day can be done in the meantime.
  lines = edits.objections(config, books_file.read(), is_accepted: accept)
  if not lines.is_empty() { fail Objections { lines } }

  var journal = Journal.open()
  runner = Runner.take_over(edit journal)
  var watcher = Watcher { config, zone, journal, runner, notice: Notice.open() }
  sockets.receive_signals([:term, :int, :hup], signals => watcher.work(signals, once))
  watcher.save_page("The watcher has stopped.")
  if watcher.troubles.reason() is some(message) { fail error.other(system.unquoted_line(message)) }
}

// Whether another process has found a watcher running.
pub type Presence { pub readonly is_running: Bool }

pub fn presence() -> Presence { Presence { is_running: is_locked() } }

// Reads the ledger for that process. With no watcher, a run that hasn't ended was interrupted.
pub fn Presence.read_ledger(self, now: Moment) -> Ledger {
  var ledger = journal.read()
  if not @is_running { ledger.interrupt_runs(now) }
  ledger
}

fn is_locked() -> Bool {
  file = io.open(lock_file) catch io.Error { reason: :missing, .. } { return false }
  file.lock(0s, shared: true) catch io.Error { reason: :busy, .. } { return true }
  false
}

fn Watcher.work(edit self, signals: SignalQueue, once: Bool) {
  loop {
    @try_round(signals)
    if @phase is :stopping { return @runner.stop_all() }
    if @troubles.reason() is none and @runner.has_endings() { continue }
    if (once or @phase is :finishing) and @journal.ledger.running().is_empty() { return }
    if @is_page_due() {
      @save_page(@troubles.reason().map(message => holdups.warning(message)))
    }

    @wait(signals)
  }
}

// Trouble such as a full disk doesn't end the watcher, since that would kill the running jobs.
fn Watcher.try_round(edit self, signals: SignalQueue) {
  before = copy @troubles.reason()
  var reached: Step = :recording, failure: Text? = none
  @round(signals, edit reached) catch e {
    failure = match e {
      io.Error(trouble) => trouble.unquoted()
      error.Error(trouble) => trouble.operator_message()
      Objections(objections) => fail objections  // These come before any job has started.
    }
  }

  @troubles.update(reached, failure)
  if @troubles.reason() is some(message) {
    @notice.show(message)
    if before != message { Log.line("held up: {system.unquoted_line(message)}") }
  } else if before is not none {
    @notice.clear()
    Log.line("working again")
  }
}

// A restart would find the ledger that this watcher has, and would remember its jobs.json.
spec fn is_on_disk(watcher: Watcher) -> Bool {
  Journal.check_durable returned _
    and (watcher.is_config_remembered or remembered.save(config: watcher.config) returned _)
}

// `reached` is left at the first step that didn't succeed.
fn Watcher.round(edit self, signals: SignalQueue, edit reached: Step) {
  // Nothing is closed or taken on the strength of what a restart might not find, and old dates are
  // closed before any file is taken.
  claim before Watcher.close_old_dates(_) { is_on_disk(old self) }
  claim before Inbox.take_files(_, _, _) {
    is_on_disk(old self) and Watcher.close_old_dates returned _
  }

  claim if @is_config_remembered { old @is_config_remembered or remembered.save returned _ }

  // No job runs on a file whose correction is in the inbox, or after a signal that came while a
  // large file was copied.
  claim before Watcher.start_ready_work(_, _) {
    Inbox.take_files returned _ and last SignalQueue.next returned none
  }

  @journal.check_durable()
  @runner.record_endings(@config, edit @journal)
  reached = :taking
  if @phase is not :working { return }

  @remember_config_once()
  @close_old_dates()
  events_before = @journal.event_count
  @inbox.take_files(@config, edit @journal)
  retries.record_all(edit @journal)
  reached = :starting

  // A file that takes a correction back finishes days with no run, so there may be no next round.
  if @journal.event_count > events_before { @close_old_dates() }

  locked = @lock_synced_books()
  if signals.next(wait: 0s) is not none { return @handle_signal(signals) }
  @start_ready_work(locked)
  reached = :end
}

// A round calls this, and not `run`, so that a full disk or locked books only hold the watcher up.
fn Watcher.remember_config_once(edit self) {
  // Accepted or not, a jobs.json is remembered only if it fits the books, which are locked.
  claim before remembered.save(config) {
    last edits.closed_objections(checked, checked_books) returned lines
      and lines.is_empty()
      and identical(checked, config)
      and any books_file.lock(_) returned locked { identical(checked_books, locked.books) }
  }

  if @is_config_remembered { return }

  // Until now, `close` has gone by the old jobs.json, and may have closed more dates.
  locked = books_file.lock(books_wait)
  lines = edits.closed_objections(@config, locked.books)
  if not lines.is_empty() { fail Objections { lines } }

  // It's saved even if it's the same, since a watcher that was killed may not have synced it.
  remembered.save(@config)
  @is_config_remembered = true
}

// Nothing is done on the strength of a closing or a reopening that a power cut could undo.
fn Watcher.lock_synced_books(edit self) -> Locked {
  locked = books_file.lock(books_wait)
  if locked.books.through != @synced_through { books_file.sync() }
  @synced_through = locked.books.through
  locked
}

// Closes the dates that `close_after_days` allows, as far as their days are all done.
fn Watcher.close_old_dates(edit self) {
  // No date is closed that's more recent than the setting allows, by the clock's local date.
  claim before Locked.save(_, saved) {
    old @config.close_after_days is some(age)
      and saved.through is some(through)
      and last Clock.now returned time
      and through.day_number() + age <= (old @zone).to_local(time).date.day_number()
  }

  // No date is opened, and no closed day's run changes.
  claim before Locked.save(held, saved) { keeps_closed_days(held.books, saved) }

  // As with `close`, every day through the date is done, and is given the run that it's done by.
  claim before Locked.save(held, saved) {
    saved.through is some(through)
      and last plan.schedules(
        planned_config, planned_ledger, planned_books, today, _,
      ) returned schedules
      and identical(planned_config, old @config)
      and identical(planned_ledger, old @journal.ledger)
      and identical(planned_books, held.books)
      and through <= today
      and is_done_through(schedules, through)
      and has_runs_of(schedules, held.books, saved)
  }

  // A closing is logged only once it would survive a power cut.
  claim before Log.line(_) { Locked.save returned _ }

  days = @config.close_after_days else return
  var locked = @lock_synced_books()
  now = Clock.now()
  limit = @zone.to_local(now).date.plus_days(-days) else return
  if locked.books.is_closed(limit) { return }

  var books = copy locked.books
  books.close_up_to(limit, plan.schedules(@config, @journal.ledger, locked.books, limit, now))
  if books.through == locked.books.through { return }
  locked.save(books)
  @synced_through = books.through
  Log.line("{system.unquoted_line(books.summary())}")
}

fn Watcher.start_ready_work(edit self, locked: Locked) {
  // The plan is made from the ledger and the books as they stand, for the clock's time and the
  // local date.
  claim before plan.schedules(config, ledger, books, today, now) {
    identical(config, old @config)
      and identical(ledger, old @journal.ledger)
      and identical(books, locked.books)
      and last Clock.now returned time
      and now == time
      and today == (old @zone).to_local(now).date
  }

  // Only work that this plan has ready is started, and as its own job.
  claim before Runner.start(_, job, work, _) {
    job.name == work.day.job
      and last plan.schedules returned schedules
      and plan.is_ready(schedules, work)
  }

  // No job starts for a closed date.
  claim before Runner.start(_, _, work, _) { not locked.books.is_closed(work.day.date) }

  now = Clock.now()
  schedules = plan.schedules(@config, @journal.ledger, locked.books, @zone.to_local(now).date, now)
  prove every each in schedules {
    every day in each.days {
      if day.standing is :ready(_) { not locked.books.is_closed(day.date) }
    }
  }

  busy = @journal.ledger.running()
  for work in plan.next_work(schedules, busy).first_items(@config.max_running - busy.size) {
    job = @config.job(work.day.job) else panic("only the config's jobs are planned")
    @runner.start(job, work, edit @journal)
  }
}

// While many short jobs catch up, there's no use in a new page after each.
fn Watcher.is_page_due(self) -> Bool {
  saved = @page_saved else return true
  Clock.monotonic() - saved >= 1s
}

// No job is held up for the sake of the page. It shows its time, so a stale one can be told.
fn Watcher.save_page(edit self, warning: Text?) {
  {
    books = books_file.read()
    facts = Facts { config: @config, ledger: @journal.ledger, books, zone: @zone, now: Clock.now() }
    html = page.render(facts.status(@inbox.leftovers(), warning))
    io.save("state/status.html", html.text(), durable: false)
  } catch e {
    if @troubles.reason() is none { Log.line("can't save the status page: {e}") }
  }

  @page_saved = Clock.monotonic()
}

// Waits for a job to end, a file, a signal or the next tick.
fn Watcher.wait(edit self, signals: SignalQueue) {
  // A round that fails may itself change the inbox, and mustn't set off another at once.
  watches_inbox = @troubles.reason() is none
  edit inbox = @inbox
  (_, signal, _) = tasks.cancel_when_with(
    edit @runner,
    () => tasks.race(
      () => if watches_inbox { inbox.wait() } else { _ = tasks.sleep(forever) },
      () => signals.next(),
      () => tasks.sleep(tick),
    ),
    (edit runner) => runner.wait(),
  )

  if signal is not none { @handle_signal(signals) }
}

fn Watcher.handle_signal(edit self, signals: SignalQueue) {
  if @phase is :working {
    _ = tasks.sleep(signal_burst)
    while signals.next(wait: 0s) is not none {}

    @phase = :finishing
    Log.line("stopping once the running jobs have ended. Another signal stops them")
  } else {
    @phase = :stopping
  }
}
