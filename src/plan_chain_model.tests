// Compares the plan with a slow model of three jobs whose rules are drawn, whose runs may stay
// failed, and whose books are closed and reopened. Job n needs the outside feed "in{n}", makes
// "out{n}", and reads every earlier job's.
import ./config { Config }
import ./ledger { RunId }
import ./memory_site { Rule, Site, Stage, digests, output_digest }
import ./plan { Work }
import ./samples { feb, noon }

type ChainDay = Int where 22 <= it <= 25
type Contents = Int where 1 <= it <= 3

// `rules[a + b - 1]` is how job b reads job a's output.
data Chain {
  rules: [Rule; 3],
  needs_previous_day: [Bool; 3],
  holidays: [ChainDay?; 3],
  last_days: [ChainDay?; 3],
}

type Move =
  | send(Stage, ChainDay, contents: Contents)
  | start
  | succeed
  | fail_next
  | retry
  | crash
  | run_all
  | close(ChainDay)
  | close_up_to(ChainDay)
  | reopen(ChainDay)

fn Chain.config(self) -> Config {
  var calendars = List<Text>(), jobs = List<Text>()

  // They're listed last first, so that they have to be sorted.
  for stage in reverse 0..3 {
    var inputs: List<Text> = ["\"in{stage}\": \{}"]
    for earlier in 0..stage {
      Rule { optional, carry_days } = @rules[earlier + stage - 1]
      inputs.push("\"out{earlier}\": \{\"optional\": {optional}, \"carry_days\": {carry_days}}")
    }

    holiday = @holidays[stage].map(day => "\"{feb(day)}\"") else ""
    last_date = @last_days[stage].map(day => "\"{feb(day)}\"") else "null"
    calendars.push("\"{stage}\": \{\"holidays\": [{holiday}]}")
    jobs.push("""
      "{stage}": \{
        "command": ["job"], "first_date": "{feb(22)}", "last_date": {last_date}, "calendar": "{stage}",
        "inputs": \{{inputs.join(",")}}, "outputs": ["out{stage}"],
        "needs_previous_day": {@needs_previous_day[stage]}
      }
      """)
  }

  config.parse("\{\"calendars\": \{{calendars.join(",")}}, \"jobs\": \{{jobs.join(",")}}}")
}

fn Chain.has_day(self, stage: Int, day: Int) -> Bool {
  22 <= day <= (@last_days[stage] else day) and @holidays[stage] != day
}

// What a job's day comes to if every run from now on succeeds, and nothing is sent or retried.
// `held` is an output that's in doubt, or would be made but for one that is.
type Fate = made(digest: Text) | held | absent

type ChainModel {
  chain: Chain,
  newest: Map<(Int, Int), Text> = Map(),  // by job and day
  has_succeeded: Set<(Int, Int)> = Set(),
  failed: Set<Text> = Set(),    // the digests that the failed runs would have made
  has_made: Set<Text> = Set(),  // and those that the others did
  closed_through: Int = 0,
  closed: Map<(Int, Int), Fate> = Map(),  // as they were when they were closed
}

fn ChainModel.fate(self, stage: Int, day: Int) -> Fate {
  if not @chain.has_day(stage, day) { return :absent }
  if day <= @closed_through { return copy @closed[(stage, day)] }
  var parts = List<Fate>()
  if @chain.needs_previous_day[stage] {
    for before in reverse 22..day {
      if @chain.holidays[stage] == before { continue }
      parts.push(@fate(stage, before))
      break
    }
  }

  parts.push(@newest.get((stage, day)).map(digest => Fate.made(digest)) else :absent)
  for earlier in 0..stage {
    rule = @chain.rules[earlier + stage - 1]
    by_age = List.filled_by(rule.carry_days + 1, age => @fate(earlier, day - age))
    if by_age.first_where(fate => fate is not :absent) is some(latest) {
      parts.push(latest)
    } else if not rule.optional {
      parts.push(:absent)
    }
  }

  unmade: Fate = if @has_succeeded.has((stage, day)) { :held } else { :absent }
  if parts.has(:absent) { return unmade }
  if parts.has(:held) { return :held }
  digest =
    "({parts.filter_map(part => if part is :made(text) { copy text } else { none }).join("+")})"
  if @failed.has(digest) { unmade } else { :made(digest) }
}

// Returns whether the day is now closed. `running` has the jobs and days that are being run.
fn ChainModel.close(edit self, through: Int, running: [(Int, Int)]) -> Bool {
  var closed = copy @closed
  for stage in 0..3 {
    for day in 22..=through {
      if not @chain.has_day(stage, day) { continue }
      :made(digest) = @fate(stage, day) else return false
      if not @has_made.has(digest) or running.has((stage, day)) { return false }
      closed[(stage, day)] = :made(digest)
    }
  }

  @closed = closed
  @closed_through = max(@closed_through, through)
  true
}

// Runs a site and its model side by side.
type Trial {
  site: Site,
  model: ChainModel,
  running: List<Work> = [],
  to_retry: List<(RunId, Text)> = [],
}

fn stage_and_day(work: Work) -> (Int, Int) {
  (work.day.job.to_int() else panic("the jobs are numbered"), work.day.date.day)
}

fn Trial.send(edit self, stage: Int, day: Int, contents: Int) {
  digest = "{stage}-{day}.{contents}"
  revision = (@site.ledger.newest("in{stage}", feb(day))?.revision else 0) + 1
  @site.deliver("in{stage}", day, digest, revision)
  @model.newest[(stage, day)] = digest
}

fn Trial.start(edit self) -> Bool {
  work = @site.start_next() else return false
  (stage, day) = stage_and_day(work)
  expect day > @model.closed_through and @model.fate(stage, day) == :made(output_digest(work))
  @running.push(work)
  true
}

fn Trial.succeed(edit self) {
  work = @running.pop() else return
  @site.succeed(work)
  @model.has_succeeded.add(stage_and_day(work))
  @model.has_made.add(output_digest(work))
}

fn Trial.close(edit self, day: Int) {
  expect @site.close(day) == @model.close(day, @running.map(work => stage_and_day(work)))
}

// The model closes one date at a time, from the one before the jobs begin, until one is refused.
fn Trial.close_up_to(edit self, limit: Int) {
  @site.books.close_up_to(feb(limit), @site.plan())
  for day in 21..=limit {
    if not @model.close(day, @running.map(work => stage_and_day(work))) { break }
  }

  expect @site.books.through == feb(@model.closed_through)
}

fn Trial.reopen(edit self, day: Int) {
  @site.books.reopen(feb(day))
  @model.closed_through = min(@model.closed_through, day - 1)
}

fn Trial.fail_next(edit self) {
  if @running.is_empty() { _ = @start() }
  work = @running.pop() else return
  @site.end(work, :failed("on purpose"))
  number = @site.ledger.runs_of(work.day).all.size
  @to_retry.push((RunId { day: work.day, number }, output_digest(work)))
  @model.failed.add(output_digest(work))
}

fn Trial.retry(edit self) {
  (run, digest) = @to_retry.pop() else return
  @site.ledger.apply(:retried(run))
  @model.failed.swap_remove(digest)
}

// Afterward, a day is done just if the model says so, and with the model's output.
fn Trial.run_all(edit self) {
  while not @running.is_empty() or @start() { @succeed() }
  for schedule in @site.plan() {
    stage = schedule.job.name.to_int() else panic("the jobs are numbered")
    for day in schedule.days {
      fate = @model.fate(stage, day.date.day)
      if day.standing is :done(_, outputs, _) {
        expect fate == :made(digests(outputs).join(""))
      } else {
        expect fate is not :made(_)
      }
    }
  }
}

test "whatever the rules, no job starts without an output that's due, or on one that's in doubt" (
  chain: Chain,
  late: (Stage, ChainDay),
  has_run: Bool,
  moves: List<Move>,
) {
  site = Site { config: chain.config(), now: noon(25) }
  var trial = Trial { site, model: ChainModel { chain } }
  for stage in 0..3 {
    for day in 22..=25 {
      if (stage, day) != late { trial.send(stage, day, 0) }
    }
  }

  if has_run { trial.run_all() }
  for move in moves {
    match move {
      :send(stage, day, contents) => trial.send(stage, day, contents - 1)
      :start => _ = trial.start()
      :succeed => trial.succeed()
      :fail_next => trial.fail_next()
      :retry => trial.retry()
      :crash => while trial.running.pop() is some(work) { trial.site.end(work, :interrupted) }
      :run_all => trial.run_all()
      :close(day) => trial.close(day)
      :close_up_to(day) => trial.close_up_to(day)
      :reopen(day) => trial.reopen(day)
    }
  }

  trial.run_all()

  // With everything open, the model knows nothing of what was closed.
  trial.reopen(22)
  trial.run_all()
}
