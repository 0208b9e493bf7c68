// Compares the plan with a slow model of the sample's two jobs, which knows only the files that
// have come, and nothing of runs.
import ./ledger { RunId }
import ./memory_site { Site, digests, output_digest }
import ./plan { Work }
import ./samples { billing, feb }

type Feed = calls | roaming | tariff
type FebruaryDay = Int where 19 <= it <= 26
type Small = Int where 1 <= it <= 3

data Sent { feed: Feed, day: FebruaryDay, revision: Small, contents: Small }

type Step = send(Sent) | send_calls(FebruaryDay) | start | succeed | fail_and_retry | crash

const business_days: List<Int> = [22, 23, 25, 26]

fn Sent.digest(self) -> Text { "{@feed.name}{@day}.{@contents}" }

fn model_file(sent: [Sent], feed: Feed, day: Int) -> Text? {
  sent.filter(file => file.feed == feed and file.day == day).max_by(file => file.revision)?.digest()
}

fn model_rated(sent: [Sent], day: Int) -> Text? {
  var parts: List<Text> = [try model_file(sent, :calls, day)]
  if model_file(sent, :roaming, day) is some(roaming) { parts.push(roaming) }
  for age in 0..=7 {
    if model_file(sent, :tariff, day - age) is some(tariff) {
      return "({parts.join("+")}+{tariff})"
    }
  }

  none
}

fn model_balances(sent: [Sent], day: Int) -> Text? {
  rated = try model_rated(sent, day)
  previous = business_days.last_where(other => other < day) else return "({rated})"
  "({try model_balances(sent, previous)}+{rated})"
}

fn model(sent: [Sent], job: Str, day: Int) -> Text? {
  if job == "rate" { model_rated(sent, day) } else { model_balances(sent, day) }
}

// The file of this feed that rating would be given.
fn model_given(sent: [Sent], feed: Feed, day: Int) -> Text? {
  ages = List.filled_by(if feed is :tariff { 8 } else { 1 }, age => age)
  copy ages.filter_map(age => model_file(sent, feed, day - age)).first()
}

// The inbox turns away a second file of the same revision.
fn Site.send(edit self, edit sent: List<Sent>, file: Sent) {
  if @ledger.revision(file.feed.name, feb(file.day), file.revision) is not none { return }
  @deliver(file.feed.name, file.day, file.digest(), file.revision)
  sent.push(file)
}

test "in any order of events, every run and the final results are made from the newest files" (
  steps: List<Step>,
) {
  var site = Site { config: billing() }, running = List<Work>()
  var sent: List<Sent> = [Sent { feed: :tariff, day: 19, revision: 1, contents: 1 }]
  site.deliver("tariff", 19, sent[0].digest())
  for step in steps {
    match step {
      :send(file) => site.send(edit sent, file)
      :send_calls(day) => site.send(edit sent, Sent { feed: :calls, day, revision: 1, contents: 1 })
      :start => if site.start_next() is some(work) {
        expect output_digest(work) == model(sent, work.day.job, work.day.date.day)
        running.push(work)
      }
      :succeed => if running.pop() is some(work) { site.succeed(work) }
      :fail_and_retry => if running.pop() is some(work) {
        site.end(work, :failed("on purpose"))
        number = site.ledger.runs_of(work.day).all.size
        site.ledger.apply(:retried(RunId { day: work.day, number }))
      }
      :crash => while running.pop() is some(work) { site.end(work, :interrupted) }
    }
  }

  for work in running { site.succeed(work) }
  _ = site.run_all()
  for job in ["rate", "balance"] {
    for day in business_days {
      made = if site.standing(job, day) is :done(_, outputs, _) {
        digests(outputs).join("")
      } else {
        none
      }

      expect made == model(sent, job, day)
    }
  }
}

test "what's held is just what closed days would be given anew, and none of it is lost" (
  early: List<Sent>,
  through: FebruaryDay,
  late: List<Sent>,
) {
  var site = Site { config: billing() }, sent = List<Sent>()
  site.send(edit sent, Sent { feed: :tariff, day: 19, revision: 1, contents: 1 })
  for day in 22..=26 {
    site.send(edit sent, Sent { feed: :calls, day, revision: 1, contents: 1 })
  }

  for file in early {
    site.send(edit sent, file)
    _ = site.run_all()
  }

  _ = site.run_all()
  expect site.close(through)
  billed = copy sent
  for file in late {
    site.send(edit sent, file)
    _ = site.run_all()
  }

  for schedule in site.plan() {
    for day in schedule.days {
      expected = Feed.all.filter_map(feed => {
        if schedule.job.name != "rate" or day.date.day > through { return none }
        given = try model_given(sent, feed, day.date.day)
        if given == model_given(billed, feed, day.date.day) { none } else { given }
      })

      expect day.held.map(file => file.version.digest) == expected
    }
  }

  site.books.reopen(feb(19))
  _ = site.run_all()
  for day in business_days {
    expect site.standing("balance", day) is :done(_, outputs, _)
      and digests(outputs).join("") == model(sent, "balance", day)
  }
}
