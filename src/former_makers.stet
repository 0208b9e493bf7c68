// A job that has a feed in its `outputs` is that feed's maker. Once the feed is taken out, the job
// is a former maker, and what it had made of that feed are old outputs. Those still stand:
//
// - For each date, only the old output of the latest former maker counts.
// - It gives way to a file of that date from outside, or from the present maker.
// - A job can get one of its own date only if the former maker is planned before it.
//
// jobs.json says nothing of any of this, so it's all worked out here, from `Ledger.makers`.
import graph
import time { Date }
import ./config { Config }
import ./jobs { Job }
import ./ledger { JobDay, Ledger }
import ./matching { Shelf }

// Returns the config's jobs that have made this feed, and no longer list it.
fn of(feed: Text, config: Config, ledger: Ledger) -> List<Text> {
  names = ledger.makers.get(feed) else return []
  names.filter(name => config.job(name) is some(job) and not job.outputs.has(feed))
}

// The job has made this feed for this date, which is one of its days, and no longer lists it.
pub fn has_old_output(job: Text, feed: Text, date: Date, config: Config, ledger: Ledger) -> Bool {
  config.jobs.any(each => each.name == job and each.runs_on(date) and not each.outputs.has(feed))
    and ledger.runs_of(JobDay { job, date }).all.any(run => run.has_made(feed))
}

// The job has such an old output, and no other job that has one made the feed more recently.
pub spec fn is_latest(job: Text, feed: Text, date: Date, config: Config, ledger: Ledger) -> Bool {
  opaque
  has_old_output(job, feed, date, config, ledger)
    and ledger.makers.get(feed) is some(latest_first)
    and any at, name in latest_first {
      name == job and every earlier in 0..at {
        not has_old_output(latest_first[earlier], feed, date, config, ledger)
      }
    }
}

// Returns the one former maker whose old output of this feed and date counts. The others' have been
// replaced, so they don't come back if a rerun leaves this one without it.
fn latest(feed: Text, date: Date, config: Config, ledger: Ledger) -> Text? {
  claim every job: Text {
    (result == job) == is_latest(job, feed, date, config, ledger)
  }

  copy ledger.makers.get(feed)?.first_where(job => has_old_output(job, feed, date, config, ledger))
}

// Whether the job's output of this feed and date may go on the shelf. A present maker's always may.
pub fn may_offer_output(
  job: Job,
  feed: Text,
  date: Date,
  shelf: Shelf,
  config: Config,
  ledger: Ledger,
) -> Bool {
  job.outputs.has(feed)
    or shelf.get(feed)?.date() != date and latest(feed, date, config, ledger) == job.name
}

// A config whose jobs are in the order that they're planned, which is after the former makers of
// the feeds that they read, wherever that can be.
pub type PlanOrder { pub readonly config: Config }

// It settles each pair of jobs whose order could change a plan, and leaves none to the file's
// order.
pub fn PlanOrder.new(config: Config, ledger: Ledger) -> PlanOrder {
  claim is_permutation(result.config.jobs, config.jobs)

  wanted = readers_and_former_makers(config, ledger)
  if wanted.is_empty() { return PlanOrder { config } }

  names = config.jobs.map(job => Text(job.name))
  var edges = List<(Text, Text)>(), order = copy names
  for job in config.jobs {
    for feed, _ in job.inputs {
      if config.maker_of(feed) is some(maker) { edges.push((job.name, maker.name)) }
    }
  }

  for edge in wanted {
    edges.push(edge)
    match graph.dependency_order(names, edges) {
      :sorted(sorted) => order = sorted
      :cycle(_) => _ = edges.pop()  // That pair already has to go the other way.
    }
  }

  PlanOrder { config: config.reordered(order) }
}

// Returns pairs of a job and a former maker of a feed that it reads. Where pairs conflict the
// earlier one wins, so they're listed in an order that doesn't depend on the file's.
fn readers_and_former_makers(config: Config, ledger: Ledger) -> List<(Text, Text)> {
  var pairs = List<(Text, Text)>()
  for feed, _ in ledger.makers {
    for maker in of(feed, config, ledger) {
      for job in config.jobs {
        if job.inputs.has(feed) { pairs.push((job.name, maker)) }
      }
    }
  }

  pairs.sorted()
}

fn PlanOrder.position(self, name: Str) -> Int {
  @config.jobs.find_where(job => job.name == name) else panic("it's one of the config's jobs")
}

// Returns the former makers' days whose old outputs of this feed the reader could get on this date.
// Their order doesn't depend on the config's.
pub fn PlanOrder.old_outputs_for(
  self,
  reader: Job,
  feed: Text,
  date: Date,
  ledger: Ledger,
) -> List<JobDay> {
  var days = List<JobDay>()
  for maker in of(feed, @config, ledger) {
    at = @position(maker)
    is_planned_first = at < @position(reader.name)
    for made in @config.jobs[at].days_accepted_by(reader.inputs[feed], date) {
      if (is_planned_first or made < date) and latest(feed, made, @config, ledger) == maker {
        days.push(JobDay { job: maker, date: made })
      }
    }
  }

  days
}
