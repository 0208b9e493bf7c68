// A site that's only a config, a ledger and books, for tests of the plan that need no machine. Its
// jobs are pretend, and an output's digest spells out all that it was made from.
import time
import ./books { Books }
import ./config { Config }
import ./envelope { Revision }
import ./ledger { Ledger }
import ./plan { Work, next_work, schedules }
import ./runs { Ending, Files, Outcome, Version }
import ./samples { billing, delivery, feb, noon }
import ./schedule { Schedule, Standing }

pub data Site {
  config: Config,
  ledger: Ledger = Ledger.new(),
  books: Books = Books.new(),
  now: Moment = noon(28),
}

pub fn Site.deliver(edit self, feed: Str, day: Int, digest: Str, revision: Revision = 1) {
  @ledger.apply(delivery(feed, day, digest, revision))
}

pub fn Site.plan(self) -> List<Schedule> {
  schedules(@config, @ledger, @books, time.date(@now), @now)
}

// Returns whether the day is now closed.
pub fn Site.close(edit self, day: Int) -> Bool {
  if @books.is_closed(feb(day)) { return true }
  @books.close(feb(day), schedules(@config, @ledger, @books, feb(day), @now)) catch _ {
    return false
  }

  true
}

pub fn Site.standing(self, job: Str, day: Int) -> Standing {
  schedule = copy @plan().first_where(each => each.job.name == job) else panic("no such job")
  schedule.days.first_where(each => each.date == feb(day))?.standing else panic("no such day")
}

pub fn Site.start_next(edit self) -> Work? {
  work = copy try next_work(@plan(), @ledger.running()).first()
  @ledger.apply(:started(work.day, work.inputs, @now))
  work
}

pub fn Site.end(edit self, work: Work, outcome: Outcome) {
  @ledger.apply(:ended(work.day, Ending { outcome, at: @now }))
}

pub fn digests(files: Files) -> List<Text> { files.keys().sorted().map(feed => files[feed].digest) }

pub fn output_digest(work: Work) -> Text {
  "({(digests(work.inputs.previous) + digests(work.inputs.files)).join("+")})"
}

pub fn Site.succeed(edit self, work: Work) {
  digest = output_digest(work)
  feeds = @config.job(work.day.job)?.outputs else panic("no such job")
  outputs = Map.of(feeds, feed => (feed, Version { date: work.day.date, digest }))
  @end(work, :succeeded(outputs))
}

// Runs all that's ready, and returns what ran, such as "rate 22".
pub fn Site.run_all(edit self) -> List<Text> {
  var ran = List<Text>()
  while @start_next() is some(work) {
    @succeed(work)
    ran.push("{work.day.job} {work.day.date.day}")
  }

  ran
}

pub fn site_with_calls(days: [Int], config: Config = billing()) -> Site {
  var site = Site { config }
  site.deliver("tariff", 20, "t")
  for day in days { site.deliver("calls", day, "c{day}") }
  site
}

// The drawn tests have three jobs, which are numbered, and draw the rules that they read outputs
// by.
pub type Stage = Int where 0 <= it <= 2
type Carry = Int where 0 <= it <= 2

pub data Rule { optional: Bool, carry_days: Carry }
