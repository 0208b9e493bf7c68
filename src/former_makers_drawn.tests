// Moves two feeds among three jobs, in drawn layouts. The worked cases are in
// src/former_makers.tests.
import ./config { Config }
import ./envelope { Revision }
import ./ledger { JobDay }
import ./memory_site { Rule, Site, Stage }
import ./runs { Version }
import ./samples { billing, feb, noon }
import ./schedule { Day }

// Job n needs the outside feed "in{n}". `makers[f]` makes "feed{f}", and job n reads it by
// `rules[n][f]`.
data Layout { makers: [Stage?; 2], rules: [[Rule?; 2]; 3] }

const orders: List<[Int; 3]> = [[0, 1, 2], [0, 2, 1], [1, 0, 2], [1, 2, 0], [2, 0, 1], [2, 1, 0]]

// Returns none if the jobs would wait for their own outputs.
fn Layout.config(self, order: [Int; 3]) -> Config? {
  jobs = order.map(stage => {
    var inputs: List<Text> = ["\"in{stage}\": \{}"], outputs = List<Text>()
    for feed, maker in @makers {
      if maker == stage {
        outputs.push("\"feed{feed}\"")
      } else if @rules[stage][feed] is some(Rule { optional, carry_days }) {
        inputs.push("\"feed{feed}\": \{\"optional\": {optional}, \"carry_days\": {carry_days}}")
      }
    }

    """
      "{stage}": \{
        "command": ["job"], "first_date": "{feb(22)}",
        "inputs": \{{inputs.join(",")}}, "outputs": [{outputs.join(",")}]
      }
      """
  })

  config.parse("\{\"jobs\": \{{jobs.join(",")}}}") catch e {
    expect e.message.starts_with("these jobs wait for their own outputs")
    return none
  }
}

fn Layout.without(self, is_taken_out: [Bool; 2]) -> Layout {
  var edited = self
  for feed, maker in @makers {
    if is_taken_out[feed] and maker is some(stage) {
      edited.makers[feed] = none
      edited.rules[stage][feed] = none
    }
  }

  edited
}

fn Site.send_own_files(edit self, day: Int, revision: Revision = 1) {
  for stage in 0..3 {
    @deliver("in{stage}", day, "{stage}-{day}.{revision}", revision)
  }
}

fn Site.days_by_job(self) -> Map<Text, List<Day>> {
  Map.of(@plan(), each => (Text(each.job.name), each.days))
}

type Layouts = List<Layout> where it.size <= 5

// A site with just the 22nd, and what a person who had watched it would know.
type History {
  site: Site,
  made_by: List<(Text, Text)> = [],  // a feed and a job, for each output that a run has made
}

// Each layout's makers get a correction, so that they make their new feeds. Other runs may stand.
fn History.of(layouts: [Layout]) -> History {
  var history = History { site: Site { config: billing(), now: noon(22) } }
  history.site.send_own_files(22)
  for layout in layouts {
    history.site.config = layout.config(orders[0]) else continue
    for feed, maker in layout.makers {
      if maker is some(stage) and not history.made_by.has(("feed{feed}", "{stage}")) {
        history.correct(stage)
      }
    }

    history.run_all()
  }

  history
}

fn History.correct(edit self, stage: Int) {
  revision = (@site.ledger.newest("in{stage}", feb(22))?.revision else 0) + 1
  @site.deliver("in{stage}", 22, "{stage}-22.{revision}", revision)
}

fn History.run_all(edit self) {
  while @site.start_next() is some(work) {
    @site.succeed(work)
    for feed in @site.config.job(work.day.job)?.outputs else [] {
      @made_by.push((feed, work.day.job))
    }
  }
}

fn History.output(self, job: Str, feed: Str) -> Version? {
  :done(_, outputs, _) = @site.standing(job, 22) else return none
  copy outputs.get(feed)
}

// The job that makes the feed now, if it has the file, or else the last other one to have made it.
fn History.maker_of(self, feed: Str) -> Text? {
  present = @site.config.maker_of(feed)?.name
  if present is some(job) and @output(job, feed) is not none { return Text(job) }
  copy @made_by.last_where(((made, job)) => made == feed and job != present)?.1
}

// The other jobs' outputs that each job is done with.
fn History.outputs_used(self) -> List<(Text, Text, Version)> {
  @site.plan().flat_map(each => {
    run = each.days.first()?.counted_run() else return []
    inputs = @site.ledger.runs_of(JobDay { job: each.job.name, date: feb(22) }).all[run - 1].inputs
    inputs.files.filter_map((feed, version) => {
      if feed.starts_with("feed") { (Text(each.job.name), copy feed, copy version) } else { none }
    })
  })
}

test "of two jobs' old outputs, the readers keep those of the one that made the feed last" {
  (first, second) = each((0, 1), (1, 0))
  reads = Rule { optional: false, carry_days: 0 }
  var layout = Layout { makers: [first, none], rules: [[none, none], [none, none], [reads, none]] }
  var site = Site { config: layout.config(orders[0]) else panic("it's valid"), now: noon(22) }
  site.send_own_files(22)
  _ = site.run_all()

  layout.makers[0] = second
  site.config = layout.config(orders[0]) else panic("it's valid")
  site.send_own_files(22, 2)
  site.deliver("in{first}", 22, "{first}-22.1", 3)  // So the first maker's old run stands.
  expect site.run_all() == ["{second} 22", "2 22"]

  layout.makers[0] = none
  site.config = layout.config(orders[each(0..6)]) else panic("it's valid")
  expect site.standing("2", 22) is :done(2, _, _)
}

test "whichever jobs have made a feed, their order in jobs.json changes no day" (layouts: Layouts) {
  var site = Site { config: billing(), now: noon(23) }
  site.send_own_files(22)
  for at, layout in layouts {
    site.config = layout.config(orders[0]) else continue

    // The 22nd keeps its old runs where it can, and the 23rd is run under every layout.
    site.send_own_files(23, at + 1)
    for _ in ["before the runs", "after them"] {
      expected = site.days_by_job()
      for order in orders {
        site.config = layout.config(order) else panic("it's valid in another order")
        expect site.days_by_job() == expected
      }

      _ = site.run_all()
    }
  }
}

test "taking a feed out of a job's outputs leaves every day done, in any order" (
  layout: Layout,
  is_taken_out: [Bool; 2],
) {
  var site = Site { config: layout.config(orders[0]) else return, now: noon(23) }
  for day in [22, 23] { site.send_own_files(day) }
  _ = site.run_all()
  expected = site.days_by_job()

  for order in orders {
    site.config = layout.without(is_taken_out).config(order) else panic("it has no new dependency")
    expect site.days_by_job() == expected
  }
}

test "however feeds have moved, no day is done with an output that another job has replaced" (
  layouts: Layouts,
  is_taken_out: [Bool; 2],
  corrected: Stage?,
) {
  var history = History.of(layouts + layouts.last_items(1).map(last => last.without(is_taken_out)))
  if corrected is some(stage) { history.correct(stage) }
  history.run_all()
  for (_, feed, version) in history.outputs_used() {
    expect history.maker_of(feed) is some(maker) and history.output(maker, feed) == version
  }
}

test "however feeds have moved, a day waits for each output that it had and that's now in doubt" (
  layouts: Layouts,
  is_taken_out: [Bool; 2],
  corrected: Stage,
) {
  var history = History.of(layouts + layouts.last_items(1).map(last => last.without(is_taken_out)))
  used = history.outputs_used().map(((reader, feed, _)) => (reader, history.maker_of(feed)))
  history.correct(corrected)
  for _ in ["before the rerun", "once it has failed"] {
    for (reader, its_maker) in used {
      if its_maker is some(maker) and history.site.standing(maker, 22) is not :done(_, _, _) {
        expect history.site.standing(reader, 22) is :waiting(_)
      }
    }

    if history.site.start_next() is some(work) { history.site.end(work, :failed("on purpose")) }
  }
}
