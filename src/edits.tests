import sim
import tasks
import server/scenarios {
  becomes_true, main_host, move_clock, read_file, remove_file, run_command, start_command, wait,
  write_file,
}
import ./example_site {
  balance, convert, new_runs, rate, retired, watch_once, with_billed_site, with_new_site,
  write_jobs,
}
import ./ledger { JobDay }
import ./machine { files_at, send, status, sync_disk }
import ./runs { Inputs }

with scenarios

fn later_balance() -> Text { balance.replace("2026-12-30", "2026-12-31") }

const balance_disturbed = "balance: the edit disturbs 3 days, from 2026-12-30"
const rate_disturbed = "rate: the edit disturbs 3 days, from 2026-12-30"

fn named_jobs(errors: Str) -> List<Text> {
  errors.lines()
    .filter_map(line => Text(try line.strip_prefix("sameday: jobs.json: job ")))
    .sorted()
}

// Both commands have to refuse jobs.json, and name just these jobs and days.
fn expect_refusal(disturbed: [Str], flags: Str = "") {
  for command in ["watch --once {flags}", "check"] {
    result = run_command(command)
    expect new_runs() == [] and result.exit_code == 2 and result.stdout == ""
    var named = named_jobs(result.stderr)
    if command == "check" {
      named.retain(line => not line.ends_with("doesn't run for that date"))
    }

    expect named == disturbed.map(line => Text(line))
  }
}

test "an edit that would bill days again is refused until it's undone" {
  with_billed_site([rate, balance], () => {
    write_jobs([rate, later_balance()])
    send("calls", "2027-01-05", 1)
    for _ in 0..2 { expect_refusal([balance_disturbed]) }
    expect files_at("inbox/").size == 1

    write_jobs([rate, balance])
    expect watch_once() == ["rate 2027-01-05 5", "balance 2027-01-05 105"]
  })
}

test "an edit that's accepted goes ahead, and is then the one that's remembered" {
  with_billed_site([rate, balance], () => {
    write_jobs([rate, later_balance()])
    expect watch_once("--accept") == ["balance 2026-12-31 35", "balance 2027-01-04 50"]
    expect run_command("check").exit_code == 0 and watch_once() == []
    write_jobs([rate])
    expect_refusal(["balance: the edit disturbs 2 days, from 2026-12-31"])
  })
}

test "a past holiday disturbs days, but settings for later days and a time limit don't" {
  with_billed_site([rate, balance], () => {
    write_jobs([rate, balance], "2026-12-31")
    expect_refusal([
      "balance: the edit disturbs 2 days, from 2026-12-31",
      "rate: the edit disturbs 1 day, from 2026-12-31",
    ])

    with_fees = rate.replace(`"calls": {}`, `"calls": {}, "fees": {"from": "2027-01-05"}`)
    write_jobs([with_fees.replace("60", "90"), balance], "2027-01-18")
    expect run_command("check").exit_code == 0 and watch_once() == []
    expect read_file("state/jobs.json") == read_file("jobs.json")
  })
}

test "removing a job disturbs its own days, and those of every job downstream" {
  with_billed_site([rate, balance, convert], () => {
    write_jobs([rate, balance])
    expect_refusal([
      balance_disturbed,
      "convert: the edit disturbs 3 days, from 2026-12-30",
      "rate: the edit disturbs 3 days, from 2026-12-30",
    ])
  })
}

test "an edit that would make an earlier run stand again disturbs that day" {
  with_billed_site([rate, balance], () => {
    send("roaming", "2026-12-30", 100)
    expect watch_once().last() == "balance 2027-01-04 600"
    write_jobs([rate.replace(`"roaming": {"optional": true}, `, ""), balance])
    expect_refusal([balance_disturbed, "rate: the edit disturbs 1 day, from 2026-12-30"])
  })
}

test "an edit that takes away a day that has ever succeeded disturbs it, though it isn't done" {
  with_billed_site([rate, balance], () => {
    send("calls", "2026-12-30", -1, revision: 2)
    expect watch_once() == [] and status().contains("2026-12-30 failed run 2")
    write_jobs([rate, later_balance()])
    expect_refusal(["balance: the edit disturbs 2 days, from 2026-12-30"])
  })
}

// rate has failed on a correction, so all of balance's days wait.
fn with_failed_rerun(feed: Str, date: Str, number: Int, scene: fn()) {
  with_billed_site([rate, balance], () => {
    write_file("break-rate", "")
    send(feed, date, number, revision: 2)
    expect watch_once() == [] and status().contains("2026-12-30 failed run 2")
    scene()
  })
}

fn independent_balance() -> Text { balance.replace("true", "false") }

test "while a rerun has failed, an edit still can't bill the days that wait on it again" {
  with_failed_rerun("calls", "2026-12-30", 12, () => {
    write_jobs([rate, independent_balance()])
    expect_refusal(["balance: the edit disturbs 2 days, from 2026-12-31"])
    expect watch_once("--accept") == ["balance 2026-12-31 35", "balance 2027-01-04 15"]
  })
}

test "a day that has to be redone is disturbed by new terms, even if it still has to wait" {
  with_failed_rerun("tariff", "2026-12-15", 6, () => {
    write_jobs([rate, independent_balance()])
    expect_refusal(["balance: the edit disturbs 2 days, from 2026-12-31"])
    write_jobs([rate.replace(`"roaming": {"optional": true}, `, ""), balance])
    expect_refusal([rate_disturbed])
    write_jobs([rate, balance, convert])
    expect_refusal([rate_disturbed])
  })
}

test "a failed rerun can be mended with no flag, by a new command and settings for later days" {
  with_failed_rerun("calls", "2026-12-30", 12, () => {
    mended = rate
      .replace(`["rate"]`, `["rerate"]`)
      .replace("60", "90")
      .replace(`"calls": {}`, `"calls": {}, "fees": {"from": "2027-01-05"}`)
    write_jobs([mended, balance], "2027-01-18")
    expect run_command("check").exit_code == 0 and run_command("retry rate").exit_code == 0
    expect watch_once().last() == "balance 2027-01-04 110"
  })
}

test "status, retry and history aren't refused, and accept nothing" {
  with_billed_site([rate, balance], () => {
    write_jobs([rate, later_balance()])
    expect status().contains("balance: 0 days done")
    expect run_command("history balance 2026-12-30").exit_code == 0
    expect run_command("retry balance").stderr == "sameday: there's no failed run to try again\n"
    expect_refusal([balance_disturbed])
  })
}

test "check works beside a watcher, and a second watcher can't accept the edit" {
  with_billed_site([rate, balance], () => {
    watcher = start_command("watch")
    expect becomes_true(5s, () => not status().contains("No watcher"))
    write_jobs([rate, later_balance()])
    exit_codes = simulate(only: [], () => {
      tasks.map(["check", "watch --accept", "check"], command => run_command(command).exit_code)
    })

    expect exit_codes == [2, 1, 2]
    watcher.signal(:kill)
    _ = watcher.wait_for_exit(1s)
    expect_refusal([balance_disturbed])
  })
}

test "an edit is judged by every day that has run, even if the clock has been set back" {
  with_billed_site([rate, balance], () => {
    move_clock(-24h * 30)
    write_jobs([rate, later_balance()])
    expect_refusal([balance_disturbed])
  })
}

test "a day counts as done if only a run that a crash cut off stands in the way" {
  with_billed_site([rate], () => {
    main_host()
      .run_function(
        () => {
          var log = journal.Journal.open()
          day = JobDay { job: "rate", date: Date.of(2027, 1, 4) else panic("that's a date") }
          log.record(:started(day, Inputs { files: Map() }, Clock.now()))
        } catch e {
          panic("can't add to the ledger: {e}")
        }
      )

    write_jobs([retired(rate, "2026-12-31")])
    expect_refusal(["rate: the edit disturbs 1 day, from 2027-01-04"])
  })
}

test "a site with no remembered file needs no flag, but one with a damaged file does" {
  with_billed_site([rate, balance], () => {
    write_file("state/jobs.json", "\{")
    for command in ["check", "watch --once"] { expect run_command(command).exit_code == 1 }
    expect watch_once("--accept") == [] and run_command("check").exit_code == 0

    remove_file("state/jobs.json")
    write_jobs([rate, later_balance()])
    expect run_command("check").exit_code == 0 and watch_once().size == 2
  })
}

test "whatever fails, no day is done under a file that isn't the remembered one" {
  set_time_limit(300s)
  with_billed_site([rate, balance], () => {
    // One of the faults is a job that hangs.
    write_jobs([rate, later_balance().replace(`"inputs"`, `"time_limit_minutes": 5, "inputs"`)])
    sync_disk()
    watcher = simulate(() => {
      process = start_command("watch --once --accept")
      _ = process.wait_for_exit(1m)
      process
    })

    expect watcher.wait_for_exit(15m) is not none
    has_run = run_command("history balance 2026-12-31").stdout.contains("run 2")
    if has_run or not new_runs().is_empty() {
      expect read_file("state/jobs.json") == read_file("jobs.json")
    } else if read_file("state/jobs.json") != read_file("jobs.json") {
      expect_refusal([balance_disturbed])
    }
  })
}

fn close(date: Str) { expect run_command("close {date}").exit_code == 0 }

fn reopen(date: Str) { expect run_command("reopen {date}").exit_code == 0 }

fn taken_away(job: Str, date: Str) -> Text {
  "{job}: the edit takes away a day on {date}, which is closed"
}

fn added(job: Str, date: Str) -> Text { "{job}: the edit adds a day on {date}, which is closed" }

// A job whose output nobody reads.
fn new_job(first_date: Str) -> Text {
  convert.replace("2026-12-30", first_date).replace("roaming", "unread")
}

fn rate_with_fees() -> Text { rate.replace(`"calls": {}`, `"calls": {}, "fees": {}`) }

test "an edit that takes a closed day away or adds one is refused, even if it's accepted" {
  (flags, is_remembered) = (each("", "--accept"), each(true, false))
  with_billed_site([rate, balance], () => {
    close("2027-01-04")
    if not is_remembered { remove_file("state/jobs.json") }
    send("calls", "2027-01-05", 1)
    write_jobs([rate, balance], "2026-12-31")
    expect_refusal([taken_away("balance", "2026-12-31"), taken_away("rate", "2026-12-31")], flags)
    write_jobs([rate])
    expect_refusal([taken_away("balance", "2026-12-30")], flags)
    write_jobs([rate, balance, new_job("2027-01-04")])
    expect_refusal([added("convert", "2027-01-04")], flags)
    expect status().contains("2027-01-04 waiting for the books to be reopened")
    expect files_at("inbox/").size == 1

    write_jobs([rate, balance, new_job("2027-01-05")])
    expect run_command("check").exit_code == 0 and watch_once().size == 3
  })
}

test "any other edit leaves closed days standing, until they're reopened" {
  with_billed_site([rate, balance], () => {
    close("2027-01-04")
    write_jobs([rate_with_fees(), balance])
    expect run_command("check").exit_code == 0 and watch_once() == []
    expect status().contains("rate: 3 days done") and status().contains("balance: 3 days done")
    expect status().contains("2027-01-05 waiting for calls; fees")

    reopen("2027-01-04")
    expect status().contains("2027-01-04 waiting for fees")
    expect run_command("check").exit_code == 0 and watch_once() == []
  })
}

test "reopening accepts such an edit before any watcher has started with it, and no other" {
  with_billed_site([rate, balance], () => {
    close("2027-01-04")
    write_jobs([rate_with_fees(), balance])
    for date in ["2027-01-04", "2026-12-30"] { reopen(date) }
    write_jobs([rate_with_fees().replace("fees", "dues"), balance])
    expect_refusal([balance_disturbed, rate_disturbed])
    write_jobs([rate_with_fees(), balance])
    expect run_command("check").exit_code == 0 and watch_once() == []

    // It isn't accepted a second time.
    write_jobs([rate, balance])
    expect_refusal([rate_disturbed])
    expect watch_once("--accept") == []
    write_jobs([rate_with_fees(), balance])
    expect_refusal([balance_disturbed, rate_disturbed])
  })
}

test "reopening doesn't accept an edit for the days that an earlier watcher goes on to do" {
  with_billed_site([rate, balance], () => {
    close("2027-01-04")
    watcher = start_command("watch")
    wait(1s)
    write_jobs([rate_with_fees(), balance])
    reopen("2026-12-30")
    send("calls", "2027-01-05", 1)
    wait(1s)
    watcher.signal(:term)
    expect watcher.wait_for_exit(5s) == 0 and new_runs().size == 2
    expect_refusal([
      "balance: the edit disturbs 1 day, from 2027-01-05",
      "rate: the edit disturbs 1 day, from 2027-01-05",
    ])
  })
}

test "an edit that took a closed day away needs the flag once that day is reopened" {
  with_billed_site([rate, balance], () => {
    close("2027-01-04")
    write_jobs([rate, later_balance()])
    reopen("2026-12-30")
    expect_refusal([balance_disturbed])
    expect watch_once("--accept") == ["balance 2026-12-31 35", "balance 2027-01-04 50"]
  })
}

test "an edit still needs the flag for the open days that it disturbs" {
  with_billed_site([rate, balance], () => {
    close("2026-12-31")
    write_jobs([rate_with_fees(), balance])
    expect_refusal([
      "balance: the edit disturbs 1 day, from 2027-01-04",
      "rate: the edit disturbs 1 day, from 2027-01-04",
    ])

    reopen("2026-12-30")
    expect_refusal([balance_disturbed, rate_disturbed])
  })
}

test "check doesn't say that today will wait for good, if it's closed" {
  daily = [rate, balance].map(
    job => job.replace(`"calendar": "office",`, "").replace("2026-12-30", "2027-01-09")
  )
  with_new_site([daily[0], daily[1]], () => {
    send("calls", "2027-01-09", 1)
    expect watch_once().size == 2
    maker = new_job("2027-01-10").replace(`"calendar": "office",`, "")
    write_jobs([daily[0].replace(`"calls": {}`, `"calls": {}, "unread": {}`), daily[1], maker])
    expect run_command("check").stderr.contains("it requires unread for 2027-01-09")
    close("2027-01-09")
    expect run_command("check").exit_code == 0
  })
}

fn balance_making(outputs: Str) -> Text {
  balance.replace(`["balance"]`, `["owing"]`).replace(`["balances"]`, outputs)
}

fn outputs_changed(feeds: Str, job: Str = "balance") -> Text {
  "{job}: it needs the previous day, and the edit changes its outputs: {feeds}"
}

test "renaming the output of a job that needs the previous day needs the flag, closed or not" {
  books = each("open", "closed", "reopened")
  with_billed_site([rate, balance], () => {
    if books != "open" { close("2027-01-04") }
    write_jobs([rate, balance_making(`["owed"]`)])
    if books == "reopened" { reopen("2026-12-30") }
    send("calls", "2027-01-05", 1)
    expect_refusal([outputs_changed("balances, owed")])
    expect files_at("inbox/").size == 1

    expect watch_once("--accept") == ["rate 2027-01-05 5", "owing 2027-01-05 105"]
    expect files_at("state/files/owed/") == ["HDR|owed|2027-01-05|1\n105\nTRL|1\n"]
    expect run_command("check").exit_code == 0
  })
}

test "adding an output needs the flag only if its job needs the previous day" {
  with_billed_site([rate, balance], () => {
    write_jobs([rate, balance_making(`["balances", "summary"]`)])
    expect_refusal([outputs_changed("summary")])
    write_jobs([rate.replace(`["rated"]`, `["rated", "summary"]`), balance])
    expect run_command("check").exit_code == 0 and watch_once() == []
  })
}

test "renaming an output needs no flag if its job has never succeeded" {
  with_new_site([rate, balance], () => {
    send("calls", "2026-12-30", -1)
    expect watch_once() == ["rate 2026-12-31 35", "rate 2027-01-04 15"]
    write_jobs([rate, balance_making(`["owed"]`)])
    expect run_command("check").exit_code == 0 and watch_once() == []
  })
}

type Total = balances | owed | summary

// What jobs.json may say of the job that keeps the running totals.
data Totals { first: Total, others: List<Total>, needs_previous_day: Bool }

fn Totals.write(self) {
  feeds = Set.of([@first] + @others).keys().map(total => "\"{total.name}\"")
  write_jobs([rate, balance_making("[{feeds.join(",")}]").replace("true", "{@needs_previous_day}")])
}

// The feeds that `history` lists in this role for a job's day.
fn feeds_in_history(role: Str, job: Str, date: Str) -> Set<Text> {
  lines = run_command("history {job} {date}").stdout.lines()
  Set.of(
    lines.filter_map(line => Text((try line.strip_prefix("  {role} state/files/")).cut('/').0))
  )
}

test "no edit has a running total dropped, or begun from nothing, unless it's accepted" (
  before: Totals,
  after: Totals,
) {
  set_time_limit(120s)
  with_new_site([rate, balance], () => {
    before.write()
    expect watch_once().size == 6
    close("2027-01-04")  // So no day that has run can object.
    after.write()
    send("calls", "2027-01-05", 1)
    is_refused = run_command("watch --once").exit_code == 2
    if is_refused { expect watch_once("--accept").size == 2 }

    is_carried_on = feeds_in_history("output", "balance", "2027-01-04")
      == feeds_in_history("output", "balance", "2027-01-05")
    has_total = before.needs_previous_day or after.needs_previous_day
    expect is_refused == (has_total and not is_carried_on)
    if after.needs_previous_day {
      expect feeds_in_history("previous", "balance", "2027-01-05")
        == feeds_in_history("output", "balance", "2027-01-04")
    }
  })
}

test "a watcher with a new job and a closing of its first date never both go ahead" {
  set_time_limit(120s)
  operation = each(1..=160)
  with_billed_site([rate, balance], () => {
    write_jobs([rate, balance, new_job("2027-01-04")])
    write_file("slow", "")
    (watcher, closed) = sim.pause_at_file_operation(
      operation,
      2s,
      () => run_command("watch --once"),
      _ => run_command("close 2027-01-04"),
    )

    is_closed = closed?.exit_code == 0
    if operation == 1 { expect is_closed }
    if operation == 160 { expect not is_closed }
    expect watcher.exit_code == if is_closed { 2 } else { 0 }
    expect new_runs().is_empty() == is_closed
  })
}

// The next test draws edits of three jobs, and judges each by the status before it and after.

table Target | entry: Str {
  converting | convert
  rating     | rate
  balancing  | balance
}

table When   | date: Str {
  before_all | "2026-12-29"
  first      | "2026-12-30"
  second     | "2026-12-31"
  third      | "2027-01-04"
  after_all  | "2027-01-05"
}

type Few = Int where 0 <= it <= 4

type Change =
  | first_date(When)
  | last_date(When)
  | new_input(is_optional: Bool, from: When)
  | first_rule(is_optional: Bool, carry_days: Few, waits: Bool)
  | flip_previous_day
  | new_name
  | new_output_name
  | no_calendar
  | removed

// Each edit is made to the jobs that the site began with, so it also undoes the one before.
data Edit { target: Target, change: Change, holiday: When?, is_accepted: Bool }

fn changed(job: Str, change: Change) -> Text? {
  match change {
    :first_date(when) => job.replace("2026-12-30", when.date)
    :last_date(when) => retired(job, max(when.date, "2026-12-30"))
    :new_input(is_optional, from) => {
      rule = "\"fees\": \{\"optional\": {is_optional}, \"from\": \"{from.date}\"}"
      job.replace(`"inputs": {`, "\"inputs\": \{{rule},")
    }
    :first_rule(is_optional, carry_days, waits) => {
      minutes = if waits and (is_optional or carry_days > 0) { 5 } else { 0 }
      rule =
        "\"optional\": {is_optional}, \"carry_days\": {carry_days}, \"wait_minutes\": {minutes}"
      job.replace(`{}`, "\{{rule}}")
    }
    :flip_previous_day => if job.contains("needs_previous_day") {
      independent_balance()
    } else {
      job.replace(`"inputs"`, `"needs_previous_day": true, "inputs"`)
    }
    :new_name => "\"new-{job.trim_start().trim_prefix(`"`)}"
    :new_output_name => job.replace(`"outputs": ["`, `"outputs": ["new-`)
    :no_calendar => job.replace(`"calendar": "office",`, "")
    :removed => none
  }
}

fn Edit.write(self) {
  jobs = Target.all.filter_map(each => {
    if each == @target { changed(each.entry, @change) } else { Text(each.entry) }
  })

  write_jobs(jobs.map(job => job[..]), @holiday?.date)
}

// Each job's days, with the run that counts if they're done. At most three are, so the status lists
// them all.
fn listed_days() -> Map<Text, Map<Text, Text?>> {
  var days = Map<Text, Map<Text, Text?>>(), job = ""
  for line in status().lines() {
    if line.ends_with(" done") { job = line.cut(':').0 }
    if line.starts_with("  20") and line.words().list() is [date, state, _, run, ..] {
      days.get_or_insert(job, Map())[date] = if state == "done" { Text(run) } else { none }
    }
  }

  days
}

fn has_succeeded(job: Str, date: Str) -> Bool {
  run_command("history {job} {date}").stdout.contains("succeeded")
}

fn listed_jobs(file: Str) -> List<Job> {
  config.parse(read_file(file) else panic("there's no such file")).jobs
}

// In words, what each listed day may be given under the jobs.json that's there now.
fn listed_terms(days: Map<Text, Map<Text, Text?>>) -> Map<(Text, Text), Set<Text>> {
  jobs = listed_jobs("jobs.json")
  var all = Map<(Text, Text), Set<Text>>()
  for job in jobs {
    var previous: Text? = none
    for date in days.get(job.name)?.keys() else [] {
      var words = Set<Text>()
      if job.needs_previous_day and previous is some(day) { words.add("it follows {day}") }
      for feed, need in job.inputs {
        if not need.applies_on(date_of(date)) { continue }
        words.add("{feed} {need.optional} {need.carry_days}")
        for maker in jobs {
          for made in days.get(maker.name)?.keys() else [] {
            if not need.accepts(date_of(made), date_of(date)) { continue }
            if maker.outputs.has(feed) {
              words.add("{maker.name} makes {feed} for {made}")
            } else if feeds_in_history("output", maker.name, made).has(feed) {
              words.add("{maker.name} made {feed} for {made}")
            }
          }
        }
      }

      all[(job.name, date)] = words
      previous = date
    }
  }

  all
}

fn date_of(text: Str) -> Date { Date.parse(text) else panic("that's not a date") }

type Edits = List<Edit> where it.size <= 4

test "an edit is refused just if a done day would change, or the terms of one that has to be redone" (
  failing: When?,
  edits: Edits,
) {
  set_time_limit(120s)
  with_billed_site([convert, rate, balance], () => {
    if failing is some(when) { send("calls", when.date, -1, revision: 2) }
    expect watch_once() == []
    var before = listed_days()
    var terms_before = listed_terms(before)
    for attempt in edits {
      attempt.write()
      after = listed_days()
      terms_after = listed_terms(after)
      var disturbed = before.filter_map((job, days) => {
        lost = days.filter_map((date, run) => {
          is_lost = match after.get(job)?.get(date) {
            some(new_run) if run is not none => new_run != run
            else =>
              terms_after.get((job, date)) != terms_before[(job, date)] and has_succeeded(job, date)
          }

          if is_lost { copy date } else { none }
        })

        "{job}: the edit disturbs {lost.size.with_noun("day", "days")}, from {try lost.first()}"
      })

      for job in listed_jobs("jobs.json") {
        was = listed_jobs("state/jobs.json").first_where(other => other.name == job.name)
          else continue
        if (was.needs_previous_day or job.needs_previous_day)
            and was.outputs != job.outputs
            and When.all.any(when => has_succeeded(job.name, when.date)) {
          disturbed.push(outputs_changed("{was.outputs[0]}, {job.outputs[0]}", job.name))
        }
      }

      if disturbed.is_empty() {
        // The harm is that a day which was billed is billed again.
        billed = terms_before.keys().filter(((job, date)) => has_succeeded(job, date))
        for run in watch_once() {
          [job, date, _] = run.words().list() else panic("that's not a run")
          expect not billed.has((job, date))
        }
      } else {
        expect_refusal(disturbed.sorted().map(line => line[..]))
        if not attempt.is_accepted { continue }
        _ = watch_once("--accept")
      }

      before = listed_days()
      terms_before = terms_after
    }
  })
}

test "an edit that's accepted is refused just if the jobs' days on closed dates would differ" (
  through: When,
  attempt: Edit,
) {
  set_time_limit(120s)
  with_billed_site([convert, rate, balance], () => {
    closed = min(through.date, "2027-01-04")
    close(closed)
    before = listed_days()
    attempt.write()
    after = listed_days()
    expected = Set.of(before.keys() + after.keys()).keys().filter_map(job => {
      had = before.get(job)?.keys() else []
      has = after.get(job)?.keys() else []
      date = try (had + has).filter(date => date <= closed and had.has(date) != has.has(date)).min()
      if had.has(date) { taken_away(job, date) } else { added(job, date) }
    })

    result = run_command("watch --once --accept")
    expect named_jobs(result.stderr) == expected.sorted()
    expect result.exit_code == if expected.is_empty() { 0 } else { 2 }
    expect new_runs().all(run => run.words().get(1) is some(date) and date > closed)
  })
}
