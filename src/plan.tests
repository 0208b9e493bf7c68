import ./envelope { Revision }
import ./ledger { RunId }
import ./runs { Ending, Files, Outcome, Version }
import ./samples { billing, billing_json, delivery, feb, noon }
import ./schedule { Standing }

// A site whose jobs are pretend. An output's digest spells out all that it was made from.
type Site {
  config: Config,
  ledger: Ledger = Ledger.new(),
  books: Books = Books.new(),
  now: Moment = noon(28),
}

fn Site.deliver(edit self, feed: Str, day: Int, digest: Str, revision: Revision = 1) {
  @ledger.apply(delivery(feed, day, digest, revision))
}

fn Site.plan(self) -> List<Schedule> { schedules(@config, @ledger, @books, time.date(@now), @now) }

// Returns whether the day is now closed.
fn Site.close(edit self, day: Int) -> Bool {
  if @books.is_closed(feb(day)) { return true }
  @books.close(feb(day), schedules(@config, @ledger, @books, feb(day), @now)) catch _ {
    return false
  }

  true
}

fn Site.standing(self, job: Str, day: Int) -> Standing {
  schedule = copy @plan().first_where(each => each.job.name == job) else panic("no such job")
  schedule.days.first_where(each => each.date == feb(day))?.standing else panic("no such day")
}

fn Site.start_next(edit self) -> Work? {
  work = copy try next_work(@plan(), @ledger.running()).first()
  @ledger.apply(:started(work.day, work.inputs, @now))
  work
}

fn Site.end(edit self, work: Work, outcome: Outcome) {
  @ledger.apply(:ended(work.day, Ending { outcome, at: @now }))
}

fn digests(files: Files) -> List<Text> { files.keys().sorted().map(feed => files[feed].digest) }

fn output_digest(work: Work) -> Text {
  "({(digests(work.inputs.previous) + digests(work.inputs.files)).join("+")})"
}

fn Site.succeed(edit self, work: Work) {
  digest = output_digest(work)
  feeds = @config.job(work.day.job)?.outputs else panic("no such job")
  outputs = Map.of(feeds, feed => (feed, Version { date: work.day.date, digest }))
  @end(work, :succeeded(outputs))
}

// Runs all that's ready, and returns what ran, such as "rate 22".
fn Site.run_all(edit self) -> List<Text> {
  var ran = List<Text>()
  while @start_next() is some(work) {
    @succeed(work)
    ran.push("{work.day.job} {work.day.date.day}")
  }

  ran
}

fn site_with_calls(days: [Int], config: Config = billing()) -> Site {
  var site = Site { config }
  site.deliver("tariff", 20, "t")
  for day in days { site.deliver("calls", day, "c{day}") }
  site
}

test "a late file holds up only the jobs that need the previous day" {
  var site = site_with_calls([25, 22])
  expect site.run_all() == ["rate 22", "balance 22", "rate 25"]
  expect site.standing("rate", 23) == :waiting([:file("calls")])
  expect site.standing("balance", 25) == :waiting([:previous_day(feb(23))])

  site.deliver("calls", 23, "c23")
  expect site.run_all() == ["rate 23", "balance 23", "balance 25"]
  expect site.standing("balance", 25) is :done(1, outputs, _)
    and digests(outputs) == ["((((c22+t))+(c23+t))+(c25+t))"]
}

test "a correction reruns its job, then what read its output, and then the days after" {
  var site = site_with_calls([22, 23, 25])
  _ = site.run_all()
  site.deliver("calls", 23, "fixed", 2)
  expect site.standing("balance", 23) == :waiting([:output("rated", feb(23), "rate")])
  expect site.run_all() == ["rate 23", "balance 23", "balance 25"]
}

test "a new file to carry over reruns the days that it reaches" {
  var site = site_with_calls([22, 23, 25])
  _ = site.run_all()
  site.deliver("tariff", 24, "holiday")
  expect site.run_all() == ["rate 25", "balance 25"]
}

test "a rerun whose output is the same as before triggers nothing" {
  var site = site_with_calls([22, 23])
  _ = site.run_all()
  :done(_, outputs, _) = site.standing("rate", 22) else panic("it has run")
  site.deliver("calls", 22, "fixed", 2)
  work = site.start_next() else panic("the correction is ready")
  site.end(work, :succeeded(outputs))
  expect site.run_all().is_empty()
}

test "a correction that's taken back restores the earlier results, and runs nothing" {
  var site = site_with_calls([22])
  _ = site.run_all()
  site.deliver("calls", 22, "mistake", 2)
  _ = site.run_all()
  site.deliver("calls", 22, "c22", 3)
  expect site.run_all().is_empty() and site.standing("balance", 22) is :done(1, _, _)
}

test "the output of a run that was corrected while it ran is never used" {
  var site = site_with_calls([22])
  stale = site.start_next() else panic("rate is ready")
  site.deliver("calls", 22, "fixed", 2)
  expect site.start_next() is none
  site.succeed(stale)
  expect site.run_all() == ["rate 22", "balance 22"]
}

test "an optional file is waited for once, and reruns the day if it comes after all" {
  var site = site_with_calls([22])
  site.now = noon(22) + 29m
  expect site.run_all().is_empty()
  site.now = noon(22) + 30m
  expect site.run_all() == ["rate 22", "balance 22"]

  site.now = noon(22)  // The clock is set back into the wait.
  expect site.standing("rate", 22) is :done(_, _, _)
  site.deliver("roaming", 22, "r")
  expect site.run_all() == ["rate 22", "balance 22"]
}

test "a failed run waits for a retry, but an interrupted one doesn't" {
  var site = site_with_calls([22])
  first = site.start_next() else panic("rate is ready")
  site.end(first, :interrupted)
  second = site.start_next() else panic("rate is ready again")
  site.end(second, :failed("exit code 3"))
  expect site.run_all().is_empty() and site.standing("rate", 22) == :failed(2, "exit code 3")

  site.ledger.apply(:retried(RunId { day: second.day, number: 2 }))
  expect site.run_all() == ["rate 22", "balance 22"]
}

test "a file from the future waits for its date" {
  var site = site_with_calls([26])
  site.now = noon(25)
  expect site.run_all().is_empty()
  site.now = noon(27)
  expect site.run_all() == ["rate 26"]
}

test "an optional output is waited for only while it's on its way" {
  inputs = `{"rated": {"optional": true}, "payments": {}}`
  var site = site_with_calls([22], config.parse(billing_json.replace(`{"rated": {}}`, inputs)))
  for day in [22, 23] { site.deliver("payments", day, "p") }
  expect site.run_all() == ["rate 22", "balance 22", "balance 23"]
}

test "nobody waits for an optional output after its job's last date, even with wait_minutes" {
  retired = billing_json
    .replace(`["rate"]`, `["rate"], "last_date": "2027-02-22"`)
    .replace(`{"rated": {}}`, `{"rated": {"optional": true, "wait_minutes": 30}, "payments": {}}`)
  var site = site_with_calls([], config.parse(retired))
  site.deliver("payments", 22, "p")
  site.now = noon(22)
  expect site.standing("balance", 22) == :waiting([:late_file("rated", noon(22) + 30m)])

  for day in [22, 23] { site.deliver("calls", day, "c") }
  site.deliver("payments", 23, "p")
  site.now = noon(23)
  expect site.run_all() == ["rate 22", "balance 22", "balance 23"]
}

test "a job waits for an output whose rerun has failed, even if it could go without" {
  rule = each(`{"optional": true}`, `{"carry_days": 7}`)
  inputs = "\{\"rated\": {rule}, \"payments\": \{}}"
  var site = site_with_calls([22, 23], config.parse(billing_json.replace(`{"rated": {}}`, inputs)))
  for day in [22, 23] { site.deliver("payments", day, "p") }
  _ = site.run_all()

  site.deliver("calls", 23, "fixed", 2)
  rerun = site.start_next() else panic("the correction is ready")
  site.end(rerun, :failed("exit code 3"))
  expect site.standing("balance", 23) == :waiting([:output("rated", feb(23), "rate")])
  expect site.run_all().is_empty()

  site.ledger.apply(:retried(RunId { day: rerun.day, number: 2 }))
  expect site.run_all() == ["rate 23", "balance 23"]
}

test "an optional output is just late if its job has failed and never succeeded" {
  inputs = `{"rated": {"optional": true}, "payments": {}}`
  var site = site_with_calls([22], config.parse(billing_json.replace(`{"rated": {}}`, inputs)))
  site.deliver("payments", 22, "p")
  first = site.start_next() else panic("rate is ready")
  expect site.start_next() is none
  site.end(first, :failed("exit code 3"))
  expect site.run_all() == ["balance 22"]
}

test "a correction reruns only open days, until the closed ones are reopened" {
  var site = site_with_calls([22, 23, 25])
  expect not site.close(23)
  _ = site.run_all()
  expect site.close(23) and not site.close(26)
  site.deliver("tariff", 20, "new", 2)
  expect site.run_all() == ["rate 25", "balance 25"]
  expect site.standing("balance", 25) is :done(2, outputs, _)
    and digests(outputs) == ["((((c22+t))+(c23+t))+(c25+new))"]

  site.books.reopen(feb(23))
  expect site.run_all() == ["rate 23", "balance 23", "balance 25"]
}

test "closing up to a limit stops before the first day that isn't done, and opens nothing" {
  var site = site_with_calls([22, 23, 26])
  site.books.close_up_to(feb(26), site.plan())
  expect site.books.through == feb(21) and site.books.runs.is_empty()

  _ = site.run_all()
  for (limit, through, days) in [(22, 22, 2), (26, 24, 4), (22, 24, 4)] {
    site.books.close_up_to(feb(limit), site.plan())
    expect site.books.through == feb(through) and site.books.runs.size == days
  }

  // These days have lost their runs.
  site.ledger = Ledger.new()
  site.books.close_up_to(feb(26), site.plan())
  expect site.books.through == feb(24) and site.books.runs.size == 4
}

test "a closed date with no run on record isn't run, and nor is what needs it" {
  var site = site_with_calls([22])
  _ = site.run_all()
  expect site.close(22)
  site.ledger = site_with_calls([22, 23]).ledger
  expect site.standing("rate", 22) == :waiting([:reopening]) and site.run_all() == ["rate 23"]

  site.books.reopen(feb(22))
  expect site.run_all() == ["rate 22", "balance 22", "balance 23"]
}

// The sample's jobs, and a third that reports each day's payments, with its balances if it can.
fn billing_with_report() -> Config {
  report = `
    "jobs": {
      "report": {
        "command": ["report"], "first_date": "2027-02-22",
        "inputs": {"payments": {}, "balances": {"optional": true}}
      },
    `
  config.parse(billing_json.replace(`"jobs": {`, report))
}

test "an output that's behind the previous day is on its way only if that day is" {
  (days_with_calls, is_on_its_way) = each<(List<Int>, Bool)>(([22, 23], true), ([23], false))
  var site = site_with_calls(days_with_calls, billing_with_report())
  site.deliver("payments", 23, "p")
  expect (site.standing("report", 23) == :waiting([:output("balances", feb(23), "balance")]))
    == is_on_its_way
  expect site.run_all().has("report 23")
}

test "a job with only carried files isn't ready or waited for, even on a day that it has run" {
  carrying = billing_json
    .replace(`"calls": {}`, `"calls": {"carry_days": 7}`)
    .replace(`{"rated": {}}`, `{"rated": {"optional": true}, "payments": {}}`)
  var site = site_with_calls([21], config.parse(carrying))
  site.deliver("payments", 22, "p")
  expect site.standing("rate", 22) == :waiting([:any_file])
  expect site.run_all() == ["balance 22"]

  // The day runs on a roaming file, whose rule is then ended.
  site.deliver("roaming", 22, "r")
  expect site.run_all() == ["rate 22", "balance 22"]
  site.config = config.parse(carrying.replace(`"wait_minutes": 30`, `"until": "2027-02-21"`))
  expect site.standing("rate", 22) == :waiting([:any_file])
}

// Both jobs have run for the 22nd, when "rate" stops making "rated". `new_source` is any other job.
fn site_after_handover(new_source: Str) -> Site {
  var site = site_with_calls([22])
  _ = site.run_all()
  job = `"command": ["job"], "first_date": "2027-02-22"`
  site.config = config.parse("""
    \{"jobs": \{
      {new_source}
      "rate": \{{job}, "inputs": \{"calls": \{}, "tariff": \{"carry_days": 7}}},
      "balance": \{{job}, "inputs": \{"rated": \{}}, "outputs": ["balances"]}
    }}
    """)
  site
}

test "a job's old output doesn't hide a correction, once that feed comes from outside" {
  var site = site_after_handover("")
  expect site.run_all().is_empty()
  site.deliver("rated", 22, "fixed", 2)
  expect site.run_all() == ["balance 22"]
  expect site.standing("balance", 22) is :done(_, outputs, _) and digests(outputs) == ["(fixed)"]
}

test "a job's old output doesn't stand in for that of the job that now makes the feed" {
  var site = site_after_handover(`
    "rerate": {
      "command": ["job"], "first_date": "2027-02-22", "inputs": {"calls": {}}, "outputs": ["rated"]
    },
    `)
  expect site.standing("balance", 22) == :waiting([:output("rated", feb(22), "rerate")])
  expect site.run_all() == ["rerate 22", "balance 22"]
}

test "of two jobs' old outputs, the readers keep those of the one that made the feed last" {
  (first, second) = each((0, 1), (1, 0))
  reads = Rule { optional: false, carry_days: 0 }
  var layout = Layout { makers: [first, none], rules: [[none, none], [none, none], [reads, none]] }
  var site = Site { config: layout.config(orders[0]) else panic("it's valid"), now: noon(22) }
  site.send_own_files(22)
  _ = site.run_all()

  layout.makers[0] = second
  site.config = layout.config(orders[0]) else panic("it's valid")
  site.send_own_files(22, 2)
  site.deliver("in{first}", 22, "{first}-22.1", 3)  // So the first maker's old run stands.
  expect site.run_all() == ["{second} 22", "2 22"]

  layout.makers[0] = none
  site.config = layout.config(orders[each(0..6)]) else panic("it's valid")
  expect site.standing("2", 22) is :done(2, _, _)
}

// The next two tests compare the plan with a slow model of the sample's two jobs, which knows only
// the files that have come, and nothing of runs.

type Feed = calls | roaming | tariff
type FebruaryDay = Int where 19 <= it <= 26
type Small = Int where 1 <= it <= 3

data Sent { feed: Feed, day: FebruaryDay, revision: Small, contents: Small }

type Step = send(Sent) | send_calls(FebruaryDay) | start | succeed | fail_and_retry | crash

const business_days: List<Int> = [22, 23, 25, 26]

fn Sent.digest(self) -> Text { "{@feed.name}{@day}.{@contents}" }

fn model_file(sent: [Sent], feed: Feed, day: Int) -> Text? {
  sent.filter(file => file.feed == feed and file.day == day).max_by(file => file.revision)?.digest()
}

fn model_rated(sent: [Sent], day: Int) -> Text? {
  var parts: List<Text> = [try model_file(sent, :calls, day)]
  if model_file(sent, :roaming, day) is some(roaming) { parts.push(roaming) }
  for age in 0..=7 {
    if model_file(sent, :tariff, day - age) is some(tariff) {
      return "({parts.join("+")}+{tariff})"
    }
  }

  none
}

fn model_balances(sent: [Sent], day: Int) -> Text? {
  rated = try model_rated(sent, day)
  previous = business_days.last_where(other => other < day) else return "({rated})"
  "({try model_balances(sent, previous)}+{rated})"
}

fn model(sent: [Sent], job: Str, day: Int) -> Text? {
  if job == "rate" { model_rated(sent, day) } else { model_balances(sent, day) }
}

test "in any order of events, every run and the final results are made from the newest files" (
  steps: List<Step>,
) {
  var site = Site { config: billing() }, running = List<Work>()
  var sent: List<Sent> = [Sent { feed: :tariff, day: 19, revision: 1, contents: 1 }]
  site.deliver("tariff", 19, sent[0].digest())
  for step in steps {
    match step {
      :send(file) => site.send(edit sent, file)
      :send_calls(day) => site.send(edit sent, Sent { feed: :calls, day, revision: 1, contents: 1 })
      :start => if site.start_next() is some(work) {
        expect output_digest(work) == model(sent, work.day.job, work.day.date.day)
        running.push(work)
      }
      :succeed => if running.pop() is some(work) { site.succeed(work) }
      :fail_and_retry => if running.pop() is some(work) {
        site.end(work, :failed("on purpose"))
        number = site.ledger.runs_of(work.day).all.size
        site.ledger.apply(:retried(RunId { day: work.day, number }))
      }
      :crash => while running.pop() is some(work) { site.end(work, :interrupted) }
    }
  }

  for work in running { site.succeed(work) }
  _ = site.run_all()
  for job in ["rate", "balance"] {
    for day in business_days {
      made = if site.standing(job, day) is :done(_, outputs, _) {
        digests(outputs).join("")
      } else {
        none
      }

      expect made == model(sent, job, day)
    }
  }
}

// The file of this feed that rating would be given.
fn model_given(sent: [Sent], feed: Feed, day: Int) -> Text? {
  ages = List.filled_by(if feed is :tariff { 8 } else { 1 }, age => age)
  copy ages.filter_map(age => model_file(sent, feed, day - age)).first()
}

test "what's held is just what closed days would be given anew, and none of it is lost" (
  early: List<Sent>,
  through: FebruaryDay,
  late: List<Sent>,
) {
  var site = Site { config: billing() }, sent = List<Sent>()
  site.send(edit sent, Sent { feed: :tariff, day: 19, revision: 1, contents: 1 })
  for day in 22..=26 {
    site.send(edit sent, Sent { feed: :calls, day, revision: 1, contents: 1 })
  }

  for file in early {
    site.send(edit sent, file)
    _ = site.run_all()
  }

  _ = site.run_all()
  expect site.close(through)
  billed = copy sent
  for file in late {
    site.send(edit sent, file)
    _ = site.run_all()
  }

  for schedule in site.plan() {
    for day in schedule.days {
      expected = Feed.all.filter_map(feed => {
        if schedule.job.name != "rate" or day.date.day > through { return none }
        given = try model_given(sent, feed, day.date.day)
        if given == model_given(billed, feed, day.date.day) { none } else { given }
      })

      expect day.held.map(file => file.version.digest) == expected
    }
  }

  site.books.reopen(feb(19))
  _ = site.run_all()
  for day in business_days {
    expect site.standing("balance", day) is :done(_, outputs, _)
      and digests(outputs).join("") == model(sent, "balance", day)
  }
}

// The inbox turns away a second file of the same revision.
fn Site.send(edit self, edit sent: List<Sent>, file: Sent) {
  if @ledger.revision(file.feed.name, feb(file.day), file.revision) is not none { return }
  @deliver(file.feed.name, file.day, file.digest(), file.revision)
  sent.push(file)
}

// The rest compares it with a model of three jobs whose rules are generated, whose runs may stay
// failed, and whose books are closed and reopened. Job n needs the outside feed "in{n}", makes
// "out{n}", and reads every earlier job's.

type Stage = Int where 0 <= it <= 2
type ChainDay = Int where 22 <= it <= 25
type Carry = Int where 0 <= it <= 2

data Rule { optional: Bool, carry_days: Carry }

// `rules[a + b - 1]` is how job b reads job a's output.
data Chain {
  rules: [Rule; 3],
  needs_previous_day: [Bool; 3],
  holidays: [ChainDay?; 3],
  last_days: [ChainDay?; 3],
}

type Move =
  | send(Stage, ChainDay, contents: Small)
  | start
  | succeed
  | fail_next
  | retry
  | crash
  | run_all
  | close(ChainDay)
  | close_up_to(ChainDay)
  | reopen(ChainDay)

fn Chain.config(self) -> Config {
  var calendars = List<Text>(), jobs = List<Text>()

  // They're listed last first, so that they have to be sorted.
  for stage in reverse 0..3 {
    var inputs: List<Text> = ["\"in{stage}\": \{}"]
    for earlier in 0..stage {
      Rule { optional, carry_days } = @rules[earlier + stage - 1]
      inputs.push("\"out{earlier}\": \{\"optional\": {optional}, \"carry_days\": {carry_days}}")
    }

    holiday = @holidays[stage].map(day => "\"{feb(day)}\"") else ""
    last_date = @last_days[stage].map(day => "\"{feb(day)}\"") else "null"
    calendars.push("\"{stage}\": \{\"holidays\": [{holiday}]}")
    jobs.push("""
      "{stage}": \{
        "command": ["job"], "first_date": "{feb(22)}", "last_date": {last_date}, "calendar": "{stage}",
        "inputs": \{{inputs.join(",")}}, "outputs": ["out{stage}"],
        "needs_previous_day": {@needs_previous_day[stage]}
      }
      """)
  }

  config.parse("\{\"calendars\": \{{calendars.join(",")}}, \"jobs\": \{{jobs.join(",")}}}")
}

fn Chain.has_day(self, stage: Int, day: Int) -> Bool {
  22 <= day <= (@last_days[stage] else day) and @holidays[stage] != day
}

// What a job's day comes to if every run from now on succeeds, and nothing is sent or retried.
// `held` is an output that's in doubt, or would be made but for one that is.
type Fate = made(digest: Text) | held | absent

type ChainModel {
  chain: Chain,
  newest: Map<(Int, Int), Text> = Map(),  // by job and day
  has_succeeded: Set<(Int, Int)> = Set(),
  failed: Set<Text> = Set(),    // the digests that the failed runs would have made
  has_made: Set<Text> = Set(),  // and those that the others did
  closed_through: Int = 0,
  closed: Map<(Int, Int), Fate> = Map(),  // as they were when they were closed
}

fn ChainModel.fate(self, stage: Int, day: Int) -> Fate {
  if not @chain.has_day(stage, day) { return :absent }
  if day <= @closed_through { return copy @closed[(stage, day)] }
  var parts = List<Fate>()
  if @chain.needs_previous_day[stage] {
    for before in reverse 22..day {
      if @chain.holidays[stage] == before { continue }
      parts.push(@fate(stage, before))
      break
    }
  }

  parts.push(@newest.get((stage, day)).map(digest => Fate.made(digest)) else :absent)
  for earlier in 0..stage {
    rule = @chain.rules[earlier + stage - 1]
    by_age = List.filled_by(rule.carry_days + 1, age => @fate(earlier, day - age))
    if by_age.first_where(fate => fate is not :absent) is some(latest) {
      parts.push(latest)
    } else if not rule.optional {
      parts.push(:absent)
    }
  }

  unmade: Fate = if @has_succeeded.has((stage, day)) { :held } else { :absent }
  if parts.has(:absent) { return unmade }
  if parts.has(:held) { return :held }
  digest =
    "({parts.filter_map(part => if part is :made(text) { copy text } else { none }).join("+")})"
  if @failed.has(digest) { unmade } else { :made(digest) }
}

// Returns whether the day is now closed. `running` has the jobs and days that are being run.
fn ChainModel.close(edit self, through: Int, running: [(Int, Int)]) -> Bool {
  var closed = copy @closed
  for stage in 0..3 {
    for day in 22..=through {
      if not @chain.has_day(stage, day) { continue }
      :made(digest) = @fate(stage, day) else return false
      if not @has_made.has(digest) or running.has((stage, day)) { return false }
      closed[(stage, day)] = :made(digest)
    }
  }

  @closed = closed
  @closed_through = max(@closed_through, through)
  true
}

// Runs a site and its model side by side.
type Trial {
  site: Site,
  model: ChainModel,
  running: List<Work> = [],
  to_retry: List<(RunId, Text)> = [],
}

fn stage_and_day(work: Work) -> (Int, Int) {
  (work.day.job.to_int() else panic("the jobs are numbered"), work.day.date.day)
}

fn Trial.send(edit self, stage: Int, day: Int, contents: Int) {
  digest = "{stage}-{day}.{contents}"
  revision = (@site.ledger.newest("in{stage}", feb(day))?.revision else 0) + 1
  @site.deliver("in{stage}", day, digest, revision)
  @model.newest[(stage, day)] = digest
}

fn Trial.start(edit self) -> Bool {
  work = @site.start_next() else return false
  (stage, day) = stage_and_day(work)
  expect day > @model.closed_through and @model.fate(stage, day) == :made(output_digest(work))
  @running.push(work)
  true
}

fn Trial.succeed(edit self) {
  work = @running.pop() else return
  @site.succeed(work)
  @model.has_succeeded.add(stage_and_day(work))
  @model.has_made.add(output_digest(work))
}

fn Trial.close(edit self, day: Int) {
  expect @site.close(day) == @model.close(day, @running.map(work => stage_and_day(work)))
}

// The model closes one date at a time, from the one before the jobs begin, until one is refused.
fn Trial.close_up_to(edit self, limit: Int) {
  @site.books.close_up_to(feb(limit), @site.plan())
  for day in 21..=limit {
    if not @model.close(day, @running.map(work => stage_and_day(work))) { break }
  }

  expect @site.books.through == feb(@model.closed_through)
}

fn Trial.reopen(edit self, day: Int) {
  @site.books.reopen(feb(day))
  @model.closed_through = min(@model.closed_through, day - 1)
}

fn Trial.fail_next(edit self) {
  if @running.is_empty() { _ = @start() }
  work = @running.pop() else return
  @site.end(work, :failed("on purpose"))
  number = @site.ledger.runs_of(work.day).all.size
  @to_retry.push((RunId { day: work.day, number }, output_digest(work)))
  @model.failed.add(output_digest(work))
}

fn Trial.retry(edit self) {
  (run, digest) = @to_retry.pop() else return
  @site.ledger.apply(:retried(run))
  @model.failed.swap_remove(digest)
}

// Afterward, a day is done just if the model says so, and with the model's output.
fn Trial.run_all(edit self) {
  while not @running.is_empty() or @start() { @succeed() }
  for schedule in @site.plan() {
    stage = schedule.job.name.to_int() else panic("the jobs are numbered")
    for day in schedule.days {
      fate = @model.fate(stage, day.date.day)
      if day.standing is :done(_, outputs, _) {
        expect fate == :made(digests(outputs).join(""))
      } else {
        expect fate is not :made(_)
      }
    }
  }
}

test "whatever the rules, no job starts without an output that's due, or on one that's in doubt" (
  chain: Chain,
  late: (Stage, ChainDay),
  has_run: Bool,
  moves: List<Move>,
) {
  site = Site { config: chain.config(), now: noon(25) }
  var trial = Trial { site, model: ChainModel { chain } }
  for stage in 0..3 {
    for day in 22..=25 {
      if (stage, day) != late { trial.send(stage, day, 0) }
    }
  }

  if has_run { trial.run_all() }
  for move in moves {
    match move {
      :send(stage, day, contents) => trial.send(stage, day, contents - 1)
      :start => _ = trial.start()
      :succeed => trial.succeed()
      :fail_next => trial.fail_next()
      :retry => trial.retry()
      :crash => while trial.running.pop() is some(work) { trial.site.end(work, :interrupted) }
      :run_all => trial.run_all()
      :close(day) => trial.close(day)
      :close_up_to(day) => trial.close_up_to(day)
      :reopen(day) => trial.reopen(day)
    }
  }

  trial.run_all()

  // With everything open, the model knows nothing of what was closed.
  trial.reopen(22)
  trial.run_all()
}

// The last tests move two feeds from job to job.

// Job n needs the outside feed "in{n}". `makers[f]` makes "feed{f}", and job n reads it by
// `rules[n][f]`.
data Layout { makers: [Stage?; 2], rules: [[Rule?; 2]; 3] }

const orders: List<[Int; 3]> = [[0, 1, 2], [0, 2, 1], [1, 0, 2], [1, 2, 0], [2, 0, 1], [2, 1, 0]]

// Returns none if the jobs would wait for their own outputs.
fn Layout.config(self, order: [Int; 3]) -> Config? {
  jobs = order.map(stage => {
    var inputs: List<Text> = ["\"in{stage}\": \{}"], outputs = List<Text>()
    for feed, maker in @makers {
      if maker == stage {
        outputs.push("\"feed{feed}\"")
      } else if @rules[stage][feed] is some(Rule { optional, carry_days }) {
        inputs.push("\"feed{feed}\": \{\"optional\": {optional}, \"carry_days\": {carry_days}}")
      }
    }

    """
      "{stage}": \{
        "command": ["job"], "first_date": "{feb(22)}",
        "inputs": \{{inputs.join(",")}}, "outputs": [{outputs.join(",")}]
      }
      """
  })

  config.parse("\{\"jobs\": \{{jobs.join(",")}}}") catch e {
    expect e.message.starts_with("these jobs wait for their own outputs")
    return none
  }
}

fn Layout.without(self, is_taken_out: [Bool; 2]) -> Layout {
  var edited = self
  for feed, maker in @makers {
    if is_taken_out[feed] and maker is some(stage) {
      edited.makers[feed] = none
      edited.rules[stage][feed] = none
    }
  }

  edited
}

fn Site.send_own_files(edit self, day: Int, revision: Revision = 1) {
  for stage in 0..3 {
    @deliver("in{stage}", day, "{stage}-{day}.{revision}", revision)
  }
}

fn Site.days_by_job(self) -> Map<Text, List<Day>> {
  Map.of(@plan(), each => (Text(each.job.name), each.days))
}

type Layouts = List<Layout> where it.size <= 5

test "whichever jobs have made a feed, their order in jobs.json changes no day" (layouts: Layouts) {
  var site = Site { config: billing(), now: noon(23) }
  site.send_own_files(22)
  for at, layout in layouts {
    site.config = layout.config(orders[0]) else continue

    // The 22nd keeps its old runs where it can, and the 23rd is run under every layout.
    site.send_own_files(23, at + 1)
    for _ in ["before the runs", "after them"] {
      expected = site.days_by_job()
      for order in orders {
        site.config = layout.config(order) else panic("it's valid in another order")
        expect site.days_by_job() == expected
      }

      _ = site.run_all()
    }
  }
}

test "taking a feed out of a job's outputs leaves every day done, in any order" (
  layout: Layout,
  is_taken_out: [Bool; 2],
) {
  var site = Site { config: layout.config(orders[0]) else return, now: noon(23) }
  for day in [22, 23] { site.send_own_files(day) }
  _ = site.run_all()
  expected = site.days_by_job()

  for order in orders {
    site.config = layout.without(is_taken_out).config(order) else panic("it has no new dependency")
    expect site.days_by_job() == expected
  }
}

// A site with just the 22nd, and what a person who had watched it would know.
type History {
  site: Site,
  made_by: List<(Text, Text)> = [],  // a feed and a job, for each output that a run has made
}

// Each layout's makers get a correction, so that they make their new feeds. Other runs may stand.
fn History.of(layouts: [Layout]) -> History {
  var history = History { site: Site { config: billing(), now: noon(22) } }
  history.site.send_own_files(22)
  for layout in layouts {
    history.site.config = layout.config(orders[0]) else continue
    for feed, maker in layout.makers {
      if maker is some(stage) and not history.made_by.has(("feed{feed}", "{stage}")) {
        history.correct(stage)
      }
    }

    history.run_all()
  }

  history
}

fn History.correct(edit self, stage: Int) {
  revision = (@site.ledger.newest("in{stage}", feb(22))?.revision else 0) + 1
  @site.deliver("in{stage}", 22, "{stage}-22.{revision}", revision)
}

fn History.run_all(edit self) {
  while @site.start_next() is some(work) {
    @site.succeed(work)
    for feed in @site.config.job(work.day.job)?.outputs else [] {
      @made_by.push((feed, work.day.job))
    }
  }
}

fn History.output(self, job: Str, feed: Str) -> Version? {
  :done(_, outputs, _) = @site.standing(job, 22) else return none
  copy outputs.get(feed)
}

// The job that makes the feed now, if it has the file, or else the last other one to have made it.
fn History.source(self, feed: Str) -> Text? {
  present = @site.config.producer(feed)?.name
  if present is some(job) and @output(job, feed) is not none { return Text(job) }
  copy @made_by.last_where(((made, job)) => made == feed and job != present)?.1
}

// The other jobs' outputs that each job is done with.
fn History.outputs_used(self) -> List<(Text, Text, Version)> {
  @site.plan().flat_map(each => {
    run = each.days.first()?.counted_run() else return []
    inputs = @site.ledger.runs_of(JobDay { job: each.job.name, date: feb(22) }).all[run - 1].inputs
    inputs.files.filter_map((feed, version) => {
      if feed.starts_with("feed") { (Text(each.job.name), copy feed, copy version) } else { none }
    })
  })
}

test "however feeds have moved, no day is done with an output that another job has replaced" (
  layouts: Layouts,
  is_taken_out: [Bool; 2],
  corrected: Stage?,
) {
  var history = History.of(layouts + layouts.last_items(1).map(last => last.without(is_taken_out)))
  if corrected is some(stage) { history.correct(stage) }
  history.run_all()
  for (_, feed, version) in history.outputs_used() {
    expect history.source(feed) is some(maker) and history.output(maker, feed) == version
  }
}

test "however feeds have moved, a day waits for each output that it had and that's now in doubt" (
  layouts: Layouts,
  is_taken_out: [Bool; 2],
  corrected: Stage,
) {
  var history = History.of(layouts + layouts.last_items(1).map(last => last.without(is_taken_out)))
  used = history.outputs_used().map(((reader, feed, _)) => (reader, history.source(feed)))
  history.correct(corrected)
  for _ in ["before the rerun", "once it has failed"] {
    for (reader, source) in used {
      if source is some(maker) and history.site.standing(maker, 22) is not :done(_, _, _) {
        expect history.site.standing(reader, 22) is :waiting(_)
      }
    }

    if history.site.start_next() is some(work) { history.site.end(work, :failed("on purpose")) }
  }
}
