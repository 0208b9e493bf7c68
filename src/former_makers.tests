// Worked cases of feeds that have been taken out of a job's `outputs`. The drawn ones are in
// src/former_makers_drawn.tests.
import server/scenarios { read_file, remove_file, run_command, write_file }
import ./config
import ./example_site {
  balance, new_runs, rate, retired, watch_once, with_billed_site, with_empty_site, write_jobs,
}
import ./machine { send, status }
import ./memory_site { Site, digests, site_with_calls }
import ./samples { feb }

with scenarios

fn job(name: Str, first_date: Str, inputs: Str, outputs: Str) -> Text {
  """
    "{name}": \{
      "command": ["{name}"], "first_date": "{first_date}", "inputs": {inputs}, "outputs": {outputs}
    }
    """
}

fn base(outputs: Str) -> Text { job("base", "2027-01-04", `{"raw": {}}`, outputs) }

fn discount(outputs: Str) -> Text {
  job("discount", "2027-01-04", `{"list": {}, "fees": {"optional": true}}`, outputs)
}

fn retired_discount() -> Text { retired(discount("[]"), "2027-01-04") }

fn price_bill() -> Text {
  job("bill", "2027-01-04", `{"calls": {}, "price": {"carry_days": 31}}`, "[]")
}

// base made a price of 100, and discount has replaced it with 80.
fn with_price_site(scene: fn()) {
  with_empty_site(() => {
    write_jobs([base(`["list", "price"]`), price_bill()])
    send("raw", "2027-01-04", 100)
    send("calls", "2027-01-04", 0)
    expect watch_once() == ["base 2027-01-04 100", "bill 2027-01-04 100"]
    write_jobs([base(`["list"]`), discount(`["price"]`), price_bill()])
    expect watch_once("--accept") == ["discount 2027-01-04 80", "bill 2027-01-04 80"]
    scene()
  })
}

// The bill of 80 has a roaming charge of 30 from extract, which has since been retired.
fn with_roaming_site(scene: fn()) {
  with_empty_site(() => {
    clean = job("clean", "2027-01-08", `{"raw": {}}`, `["cleaned"]`)
    extract = job("extract", "2027-01-08", `{"cleaned": {}}`, `["roaming"]`)
    bill = job("bill", "2027-01-08", `{"calls": {}, "roaming": {"optional": true}}`, "[]")
    write_jobs([clean, extract, bill])
    write_file("inbox/raw", "HDR|raw|2027-01-08\n 30\nTRL|1\n")
    send("calls", "2027-01-08", 50)
    expect watch_once().last() == "bill 2027-01-08 80"
    write_jobs([clean, retired(extract.replace(`["roaming"]`, "[]"), "2027-01-08"), bill])
    expect watch_once() == []
    scene()
  })
}

// Both jobs have run for the 22nd, when "rate" stops making "rated". `new_maker` is any other job.
fn site_after_handover(new_maker: Str) -> Site {
  var site = site_with_calls([22])
  _ = site.run_all()
  job = `"command": ["job"], "first_date": "2027-02-22"`
  site.config = config.parse("""
    \{"jobs": \{
      {new_maker}
      "rate": \{{job}, "inputs": \{"calls": \{}, "tariff": \{"carry_days": 7}}},
      "balance": \{{job}, "inputs": \{"rated": \{}}, "outputs": ["balances"]}
    }}
    """)
  site
}

test "a job's old outputs stand, whether it's listed before their reader or after" {
  emptied = rate.replace(`["rated"]`, "[]")
  jobs = each<[Str]>([emptied, balance], [balance, emptied])
  with_billed_site([rate, balance], () => {
    write_jobs(jobs)
    expect status().contains("rate: 3 days done") and status().contains("balance: 3 days done")
    expect watch_once() == []
  })
}

test "a job's old output doesn't hide a correction, once that feed comes from outside" {
  var site = site_after_handover("")
  expect site.run_all().is_empty()
  site.deliver("rated", 22, "fixed", 2)
  expect site.run_all() == ["balance 22"]
  expect site.standing("balance", 22) is :done(_, outputs, _) and digests(outputs) == ["(fixed)"]
}

test "a job's old output doesn't stand in for that of the job that now makes the feed" {
  var site = site_after_handover(`
    "rerate": {
      "command": ["job"], "first_date": "2027-02-22", "inputs": {"calls": {}}, "outputs": ["rated"]
    },
    `)
  expect site.standing("balance", 22) == :waiting([:output("rated", feb(22), "rerate")])
  expect site.run_all() == ["rerate 22", "balance 22"]
}

test "the latest former maker's output is used, even if it reads from an earlier one" {
  (is_closed, first, is_reversed) = (each(false, true), each(0..3), each(false, true))
  with_price_site(() => {
    if is_closed { expect run_command("close 2027-01-04").exit_code == 0 }
    jobs: List<Text> = [base(`["list"]`), retired_discount(), price_bill()]
    var listed = jobs[first..] + jobs[..first]
    if is_reversed { listed.reverse() }
    write_jobs(listed.map(entry => entry[..]))
    expect run_command("check").exit_code == 0
    send("calls", "2027-01-05", 0)
    expect watch_once() == ["bill 2027-01-05 80"]
  })
}

test "a price that was replaced doesn't come back when the latest former maker is rerun" {
  with_price_site(() => {
    write_jobs([base(`["list"]`), retired_discount(), price_bill()])
    expect watch_once("--accept") == []
    send("fees", "2027-01-04", 1)
    expect watch_once() == ["discount 2027-01-04 81"]
    expect status().contains("2027-01-04 waiting for price, at most 31 days old")
  })
}

test "a correction that doesn't reach a former maker leaves its readers' days as they were" {
  with_roaming_site(() => {
    send("raw", "2027-01-08", 30, revision: 2)
    expect watch_once() == ["clean 2027-01-08 30"]
    expect run_command("history bill 2027-01-08").stdout.count("started") == 1
    expect status().contains("2027-01-08 done run 1, with calls, roaming\n")
  })
}

test "a reader loses a former maker's output only once that job's rerun has ended" {
  with_roaming_site(() => {
    send("raw", "2027-01-08", 31, revision: 2)
    log = run_command("watch --once").stderr
    expect new_runs() == ["clean 2027-01-08 31", "extract 2027-01-08 31", "bill 2027-01-08 50"]
    expect log.cut_text("extract 2027-01-08 run 2: succeeded").1
        ?.contains("bill 2027-01-08 run 2: started")
      == true
    expect status().contains("2027-01-08 done run 2, with calls, but no roaming\n")
  })
}

test "a reader waits, and can't be closed, while a failure keeps an old output in doubt" {
  broken = each("clean", "extract")
  with_roaming_site(() => {
    write_file("break-{broken}", "")
    send("raw", "2027-01-08", 31, revision: 2)
    expect not watch_once().any(run => run.starts_with("bill"))
    expect status().contains("2027-01-08 waiting for the job extract to settle its old roaming\n")
    closed = run_command("close 2027-01-08")
    expect closed.exit_code == 1 and closed.stderr.contains("bill isn't done for 2027-01-08")

    remove_file("break-{broken}")
    send("raw", "2027-01-08", 30, revision: 3)
    expect watch_once() == ["clean 2027-01-08 30"] and status().contains("bill: 1 day done")
  })
}

test "a day that carries an old output over waits too, and doesn't fall back on a replaced one" {
  with_price_site(() => {
    write_jobs([base(`["list"]`), retired_discount(), price_bill()])
    write_file("break-discount", "")
    send("fees", "2027-01-04", 1)
    send("calls", "2027-01-05", 0)
    expect watch_once() == []
    expect status()
      .contains("2027-01-05 waiting for the job discount to settle its old price for 2027-01-04\n")
  })
}

test "an edit that would keep an old output from a day that has to be redone needs the flag" {
  with_roaming_site(() => {
    write_file("break-clean", "")
    send("raw", "2027-01-08", 31, revision: 2)
    expect watch_once() == []

    // This makes extract come after bill, though only for a later date's sake.
    jobs = read_file("jobs.json") else panic("there's a jobs.json")
    edited = jobs
      .replace(`{"cleaned": {}}`, `{"cleaned": {}, "list": {"from": "2027-01-09"}}`)
      .replace(`true}}, "outputs": []`, `true}}, "outputs": ["list"]`)
    write_file("jobs.json", edited)
    checked = run_command("check")
    expect checked.exit_code == 2
    expect checked.stderr.contains("job bill: the edit disturbs 1 day, from 2027-01-08")
  })
}
