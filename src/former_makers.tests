// Feeds that have been taken out of a job's `outputs`, on a simulated machine with the real main.
import io
import time { Date }
import server/scenarios { move_clock, run_command }
import ./example { data_file, number_in, send, variable, watch_once, write_jobs }
import ./main

with scenarios

fn with_empty_site(scene: fn()) {
  scenarios.run(main.main, autostart: false, other_programs: pretend_job, () => {
    today = Date.of(2027, 1, 9) else panic("that's a date")
    move_clock(today.start_of_day() + 9h - Clock.now())
    scene()
  })
}

fn pretend_job(name: Str) -> u8 {
  work(name) catch _ { return 99 }
  0
}

// Every job adds up its inputs, and writes the sum to every feed. A discount takes 20 off.
fn work(name: Str) {
  inputs = variable("SAMEDAY_INPUTS")
  sum = io.list_names("{inputs}").sum(feed => number_in("{inputs}/{feed}"))
  number = if name == "discount" { sum - 20 } else { sum }
  date = variable("SAMEDAY_DATE")
  io.update("runs", earlier => concat([earlier else [], "{name} {date} {number}\n"]))
  for feed in ["list", "price"] {
    io.save("{variable("SAMEDAY_OUTPUTS")}/{feed}", data_file(feed, date, number), durable: false)
  }
}

fn job(name: Str, first_date: Str, inputs: Str, outputs: Str) -> Text {
  """
    "{name}": \{
      "command": ["{name}"], "first_date": "{first_date}", "inputs": {inputs}, "outputs": {outputs}
    }
    """
}

fn base(outputs: Str) -> Text { job("base", "2027-01-04", `{"raw": {}}`, outputs) }

fn discount(outputs: Str) -> Text {
  job("discount", "2027-01-04", `{"list": {}, "fees": {"optional": true}}`, outputs)
}

fn retired_discount() -> Text { example.retired(discount("[]"), "2027-01-04") }

fn price_bill() -> Text {
  job("bill", "2027-01-04", `{"calls": {}, "price": {"carry_days": 31}}`, "[]")
}

// base made a price of 100, and discount has replaced it with 80.
fn with_price_site(scene: fn()) {
  with_empty_site(() => {
    write_jobs([base(`["list", "price"]`), price_bill()])
    send("raw", "2027-01-04", 100)
    send("calls", "2027-01-04", 0)
    expect watch_once() == ["base 2027-01-04 100", "bill 2027-01-04 100"]
    write_jobs([base(`["list"]`), discount(`["price"]`), price_bill()])
    expect watch_once("--accept") == ["discount 2027-01-04 80", "bill 2027-01-04 80"]
    scene()
  })
}

test "the latest former maker's output is used, even if it reads from an earlier one" {
  (is_closed, first, is_reversed) = (each(false, true), each(0..3), each(false, true))
  with_price_site(() => {
    if is_closed { expect run_command("close 2027-01-04").exit_code == 0 }
    jobs: List<Text> = [base(`["list"]`), retired_discount(), price_bill()]
    var listed = jobs[first..] + jobs[..first]
    if is_reversed { listed.reverse() }
    write_jobs(listed.map(entry => entry[..]))
    expect run_command("check").exit_code == 0
    send("calls", "2027-01-05", 0)
    expect watch_once() == ["bill 2027-01-05 80"]
  })
}

test "a price that was replaced doesn't come back when the latest former maker is rerun" {
  with_price_site(() => {
    write_jobs([base(`["list"]`), retired_discount(), price_bill()])
    expect watch_once("--accept") == []
    send("fees", "2027-01-04", 1)
    expect watch_once() == ["discount 2027-01-04 81"]
    expect example.status().contains("2027-01-04 waiting for price, at most 31 days old")
  })
}
