// Worked cases of the plan. The plan_*_model.tests files compare it with two slow models.
import ./ledger { RunId }
import ./memory_site { digests, site_with_calls }
import ./samples { billing_json, feb, noon }

// The sample's jobs, and a third that reports each day's payments, with its balances if it can.
fn billing_with_report() -> Config {
  report = `
    "jobs": {
      "report": {
        "command": ["report"], "first_date": "2027-02-22",
        "inputs": {"payments": {}, "balances": {"optional": true}}
      },
    `
  config.parse(billing_json.replace(`"jobs": {`, report))
}

test "a late file holds up only the jobs that need the previous day" {
  var site = site_with_calls([25, 22])
  expect site.run_all() == ["rate 22", "balance 22", "rate 25"]
  expect site.standing("rate", 23) == :waiting([:file("calls")])
  expect site.standing("balance", 25) == :waiting([:previous_day(feb(23))])

  site.deliver("calls", 23, "c23")
  expect site.run_all() == ["rate 23", "balance 23", "balance 25"]
  expect site.standing("balance", 25) is :done(1, outputs, _)
    and digests(outputs) == ["((((c22+t))+(c23+t))+(c25+t))"]
}

test "a correction reruns its job, then what read its output, and then the days after" {
  var site = site_with_calls([22, 23, 25])
  _ = site.run_all()
  site.deliver("calls", 23, "fixed", 2)
  expect site.standing("balance", 23) == :waiting([:output("rated", feb(23), "rate")])
  expect site.run_all() == ["rate 23", "balance 23", "balance 25"]
}

test "a new file to carry over reruns the days that it reaches" {
  var site = site_with_calls([22, 23, 25])
  _ = site.run_all()
  site.deliver("tariff", 24, "holiday")
  expect site.run_all() == ["rate 25", "balance 25"]
}

test "a rerun whose output is the same as before triggers nothing" {
  var site = site_with_calls([22, 23])
  _ = site.run_all()
  :done(_, outputs, _) = site.standing("rate", 22) else panic("it has run")
  site.deliver("calls", 22, "fixed", 2)
  work = site.start_next() else panic("the correction is ready")
  site.end(work, :succeeded(outputs))
  expect site.run_all().is_empty()
}

test "a correction that's taken back restores the earlier results, and runs nothing" {
  var site = site_with_calls([22])
  _ = site.run_all()
  site.deliver("calls", 22, "mistake", 2)
  _ = site.run_all()
  site.deliver("calls", 22, "c22", 3)
  expect site.run_all().is_empty() and site.standing("balance", 22) is :done(1, _, _)
}

test "the output of a run that was corrected while it ran is never used" {
  var site = site_with_calls([22])
  stale = site.start_next() else panic("rate is ready")
  site.deliver("calls", 22, "fixed", 2)
  expect site.start_next() is none
  site.succeed(stale)
  expect site.run_all() == ["rate 22", "balance 22"]
}

test "an optional file is waited for once, and reruns the day if it comes after all" {
  var site = site_with_calls([22])
  site.now = noon(22) + 29m
  expect site.run_all().is_empty()
  site.now = noon(22) + 30m
  expect site.run_all() == ["rate 22", "balance 22"]

  site.now = noon(22)  // The clock is set back into the wait.
  expect site.standing("rate", 22) is :done(_, _, _)
  site.deliver("roaming", 22, "r")
  expect site.run_all() == ["rate 22", "balance 22"]
}

test "a failed run waits for a retry, but an interrupted one doesn't" {
  var site = site_with_calls([22])
  first = site.start_next() else panic("rate is ready")
  site.end(first, :interrupted)
  second = site.start_next() else panic("rate is ready again")
  site.end(second, :failed("exit code 3"))
  expect site.run_all().is_empty() and site.standing("rate", 22) == :failed(2, "exit code 3")

  site.ledger.apply(:retried(RunId { day: second.day, number: 2 }))
  expect site.run_all() == ["rate 22", "balance 22"]
}

test "a file from the future waits for its date" {
  var site = site_with_calls([26])
  site.now = noon(25)
  expect site.run_all().is_empty()
  site.now = noon(27)
  expect site.run_all() == ["rate 26"]
}

test "an optional output is waited for only while it's on its way" {
  inputs = `{"rated": {"optional": true}, "payments": {}}`
  var site = site_with_calls([22], config.parse(billing_json.replace(`{"rated": {}}`, inputs)))
  for day in [22, 23] { site.deliver("payments", day, "p") }
  expect site.run_all() == ["rate 22", "balance 22", "balance 23"]
}

test "nobody waits for an optional output after its job's last date, even with wait_minutes" {
  retired = billing_json
    .replace(`["rate"]`, `["rate"], "last_date": "2027-02-22"`)
    .replace(`{"rated": {}}`, `{"rated": {"optional": true, "wait_minutes": 30}, "payments": {}}`)
  var site = site_with_calls([], config.parse(retired))
  site.deliver("payments", 22, "p")
  site.now = noon(22)
  expect site.standing("balance", 22) == :waiting([:late_file("rated", noon(22) + 30m)])

  for day in [22, 23] { site.deliver("calls", day, "c") }
  site.deliver("payments", 23, "p")
  site.now = noon(23)
  expect site.run_all() == ["rate 22", "balance 22", "balance 23"]
}

test "a job waits for an output whose rerun has failed, even if it could go without" {
  rule = each(`{"optional": true}`, `{"carry_days": 7}`)
  inputs = "\{\"rated\": {rule}, \"payments\": \{}}"
  var site = site_with_calls([22, 23], config.parse(billing_json.replace(`{"rated": {}}`, inputs)))
  for day in [22, 23] { site.deliver("payments", day, "p") }
  _ = site.run_all()

  site.deliver("calls", 23, "fixed", 2)
  rerun = site.start_next() else panic("the correction is ready")
  site.end(rerun, :failed("exit code 3"))
  expect site.standing("balance", 23) == :waiting([:output("rated", feb(23), "rate")])
  expect site.run_all().is_empty()

  site.ledger.apply(:retried(RunId { day: rerun.day, number: 2 }))
  expect site.run_all() == ["rate 23", "balance 23"]
}

test "an optional output is just late if its job has failed and never succeeded" {
  inputs = `{"rated": {"optional": true}, "payments": {}}`
  var site = site_with_calls([22], config.parse(billing_json.replace(`{"rated": {}}`, inputs)))
  site.deliver("payments", 22, "p")
  first = site.start_next() else panic("rate is ready")
  expect site.start_next() is none
  site.end(first, :failed("exit code 3"))
  expect site.run_all() == ["balance 22"]
}

test "an output that's behind the previous day is on its way only if that day is" {
  (days_with_calls, is_on_its_way) = each<(List<Int>, Bool)>(([22, 23], true), ([23], false))
  var site = site_with_calls(days_with_calls, billing_with_report())
  site.deliver("payments", 23, "p")
  expect (site.standing("report", 23) == :waiting([:output("balances", feb(23), "balance")]))
    == is_on_its_way
  expect site.run_all().has("report 23")
}

test "a job with only carried files isn't ready or waited for, even on a day that it has run" {
  carrying = billing_json
    .replace(`"calls": {}`, `"calls": {"carry_days": 7}`)
    .replace(`{"rated": {}}`, `{"rated": {"optional": true}, "payments": {}}`)
  var site = site_with_calls([21], config.parse(carrying))
  site.deliver("payments", 22, "p")
  expect site.standing("rate", 22) == :waiting([:any_file])
  expect site.run_all() == ["balance 22"]

  // The day runs on a roaming file, whose rule is then ended.
  site.deliver("roaming", 22, "r")
  expect site.run_all() == ["rate 22", "balance 22"]
  site.config = config.parse(carrying.replace(`"wait_minutes": 30`, `"until": "2027-02-21"`))
  expect site.standing("rate", 22) == :waiting([:any_file])
}
