// Draws edits of three jobs, and judges each by the status before it and after.
import time { Date }
import server/scenarios { read_file, run_command }
import ./config
import ./edits_helpers {
  added, close, expect_refusal, feeds_in_history, independent_balance, named_jobs, outputs_changed,
  taken_away,
}
import ./example_site {
  balance, convert, new_runs, rate, retired, watch_once, with_billed_site, write_jobs,
}
import ./jobs { Job }
import ./machine { send, status }

with scenarios

table Target | entry: Str {
  converting | convert
  rating     | rate
  balancing  | balance
}

table When   | date: Str {
  before_all | "2026-12-29"
  first      | "2026-12-30"
  second     | "2026-12-31"
  third      | "2027-01-04"
  after_all  | "2027-01-05"
}

type Few = Int where 0 <= it <= 4

type Change =
  | first_date(When)
  | last_date(When)
  | new_input(is_optional: Bool, from: When)
  | first_rule(is_optional: Bool, carry_days: Few, waits: Bool)
  | flip_previous_day
  | new_name
  | new_output_name
  | no_calendar
  | removed

// Each edit is made to the jobs that the site began with, so it also undoes the one before.
data Edit { target: Target, change: Change, holiday: When?, is_accepted: Bool }

fn changed(job: Str, change: Change) -> Text? {
  match change {
    :first_date(when) => job.replace("2026-12-30", when.date)
    :last_date(when) => retired(job, max(when.date, "2026-12-30"))
    :new_input(is_optional, from) => {
      rule = "\"fees\": \{\"optional\": {is_optional}, \"from\": \"{from.date}\"}"
      job.replace(`"inputs": {`, "\"inputs\": \{{rule},")
    }
    :first_rule(is_optional, carry_days, waits) => {
      minutes = if waits and (is_optional or carry_days > 0) { 5 } else { 0 }
      rule =
        "\"optional\": {is_optional}, \"carry_days\": {carry_days}, \"wait_minutes\": {minutes}"
      job.replace(`{}`, "\{{rule}}")
    }
    :flip_previous_day => if job.contains("needs_previous_day") {
      independent_balance()
    } else {
      job.replace(`"inputs"`, `"needs_previous_day": true, "inputs"`)
    }
    :new_name => "\"new-{job.trim_start().trim_prefix(`"`)}"
    :new_output_name => job.replace(`"outputs": ["`, `"outputs": ["new-`)
    :no_calendar => job.replace(`"calendar": "office",`, "")
    :removed => none
  }
}

fn Edit.write(self) {
  jobs = Target.all.filter_map(each => {
    if each == @target { changed(each.entry, @change) } else { Text(each.entry) }
  })

  write_jobs(jobs.map(job => job[..]), @holiday?.date)
}

// Each job's days, with the run that counts if they're done. At most three are, so the status lists
// them all.
fn listed_days() -> Map<Text, Map<Text, Text?>> {
  var days = Map<Text, Map<Text, Text?>>(), job = ""
  for line in status().lines() {
    if line.ends_with(" done") { job = line.cut(':').0 }
    if line.starts_with("  20") and line.words().list() is [date, state, _, run, ..] {
      days.get_or_insert(job, Map())[date] = if state == "done" { Text(run) } else { none }
    }
  }

  days
}

fn has_succeeded(job: Str, date: Str) -> Bool {
  run_command("history {job} {date}").stdout.contains("succeeded")
}

fn listed_jobs(file: Str) -> List<Job> {
  config.parse(read_file(file) else panic("there's no such file")).jobs
}

// In words, what each listed day may be given under the jobs.json that's there now.
fn listed_terms(days: Map<Text, Map<Text, Text?>>) -> Map<(Text, Text), Set<Text>> {
  jobs = listed_jobs("jobs.json")
  var all = Map<(Text, Text), Set<Text>>()
  for job in jobs {
    var previous: Text? = none
    for date in days.get(job.name)?.keys() else [] {
      var words = Set<Text>()
      if job.needs_previous_day and previous is some(day) { words.add("it follows {day}") }
      for feed, need in job.inputs {
        if not need.applies_on(date_of(date)) { continue }
        words.add("{feed} {need.optional} {need.carry_days}")
        for maker in jobs {
          for made in days.get(maker.name)?.keys() else [] {
            if not need.accepts(date_of(made), date_of(date)) { continue }
            if maker.outputs.has(feed) {
              words.add("{maker.name} makes {feed} for {made}")
            } else if feeds_in_history("output", maker.name, made).has(feed) {
              words.add("{maker.name} made {feed} for {made}")
            }
          }
        }
      }

      all[(job.name, date)] = words
      previous = date
    }
  }

  all
}

fn date_of(text: Str) -> Date { Date.parse(text) else panic("that's not a date") }

type Edits = List<Edit> where it.size <= 4

test "an edit is refused just if a done day would change, or the terms of one that has to be redone" (
  failing: When?,
  edits: Edits,
) {
  set_time_limit(120s)
  with_billed_site([convert, rate, balance], () => {
    if failing is some(when) { send("calls", when.date, -1, revision: 2) }
    expect watch_once() == []
    var before = listed_days()
    var terms_before = listed_terms(before)
    for attempt in edits {
      attempt.write()
      after = listed_days()
      terms_after = listed_terms(after)
      var disturbed = before.filter_map((job, days) => {
        lost = days.filter_map((date, run) => {
          is_lost = match after.get(job)?.get(date) {
            some(new_run) if run is not none => new_run != run
            else =>
              terms_after.get((job, date)) != terms_before[(job, date)] and has_succeeded(job, date)
          }

          if is_lost { copy date } else { none }
        })

        "{job}: the edit disturbs {lost.size.with_noun("day", "days")}, from {try lost.first()}"
      })

      for job in listed_jobs("jobs.json") {
        was = listed_jobs("state/jobs.json").first_where(other => other.name == job.name)
          else continue
        if (was.needs_previous_day or job.needs_previous_day)
            and was.outputs != job.outputs
            and When.all.any(when => has_succeeded(job.name, when.date)) {
          disturbed.push(outputs_changed("{was.outputs[0]}, {job.outputs[0]}", job.name))
        }
      }

      if disturbed.is_empty() {
        // The harm is that a day which was billed is billed again.
        billed = terms_before.keys().filter(((job, date)) => has_succeeded(job, date))
        for run in watch_once() {
          [job, date, _] = run.words().list() else panic("that's not a run")
          expect not billed.has((job, date))
        }
      } else {
        expect_refusal(disturbed.sorted().map(line => line[..]))
        if not attempt.is_accepted { continue }
        _ = watch_once("--accept")
      }

      before = listed_days()
      terms_before = terms_after
    }
  })
}

test "an edit that's accepted is refused just if the jobs' days on closed dates would differ" (
  through: When,
  attempt: Edit,
) {
  set_time_limit(120s)
  with_billed_site([convert, rate, balance], () => {
    closed = min(through.date, "2027-01-04")
    close(closed)
    before = listed_days()
    attempt.write()
    after = listed_days()
    expected = Set.of(before.keys() + after.keys()).keys().filter_map(job => {
      had = before.get(job)?.keys() else []
      has = after.get(job)?.keys() else []
      date = try (had + has).filter(date => date <= closed and had.has(date) != has.has(date)).min()
      if had.has(date) { taken_away(job, date) } else { added(job, date) }
    })

    result = run_command("watch --once --accept")
    expect named_jobs(result.stderr) == expected.sorted()
    expect result.exit_code == if expected.is_empty() { 0 } else { 2 }
    expect new_runs().all(run => run.words().get(1) is some(date) and date > closed)
  })
}
