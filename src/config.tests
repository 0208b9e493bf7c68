import ./samples { billing, billing_json, feb }

// Returns what's wrong with the sample once one part of it has been replaced.
fn problem_with(part: Str, replacement: Str) -> Text {
  _ = parse(billing_json.replace(part, replacement)) catch e { return e.message }
  "nothing"
}

test "a job comes after the one whose output it reads" {
  expect billing().jobs.map(job => job.name) == ["rate", "balance"]
  expect billing().maker_of("rated")?.name == "rate" and billing().maker_of("calls") is none
}

test "a job runs from its first date, but not on weekends or holidays" {
  rate = billing().jobs[0]
  expect feb(15).through(feb(28)).filter(date => rate.runs_on(date))
    == [feb(22), feb(23), feb(25), feb(26)]
}

test "a job can use a closed day's file only if it carries over to a business day" {
  rate = billing().jobs[0]
  expect rate.can_use("calls", feb(23)) and not rate.can_use("calls", feb(24))
  expect rate.can_use("tariff", feb(24)) and rate.can_use("tariff", feb(15))
  expect not rate.can_use("tariff", feb(14)) and not rate.can_use("texts", feb(23))
}

test "an input counts only between its from and its until" {
  dates = `"calls": {"from": "2027-02-23", "until": "2027-02-25"}`
  rate = parse(billing_json.replace(`"calls": {}`, dates)).jobs[0]
  expect feb(15).through(feb(28)).filter(date => rate.can_use("calls", date)) == [feb(23), feb(25)]
}

test "a file from before a rule's from is of use if it carries over into it" {
  rule = `"carry_days": 7, "from": "2027-02-25"`
  rate = parse(billing_json.replace(`"carry_days": 7`, rule)).jobs[0]
  expect rate.can_use("tariff", feb(18)) and not rate.can_use("tariff", feb(17))
}

test "a job has no day after its last date, and no use for a file that only such a day would take" {
  dates = `"first_date": "2027-02-22", "last_date": "2027-02-23"`
  rate = parse(billing_json.replace(`"first_date": "2027-02-22"`, dates)).jobs[0]
  expect feb(15).through(feb(28)).filter(date => rate.runs_on(date)) == [feb(22), feb(23)]
  expect rate.can_use("calls", feb(23)) and not rate.can_use("calls", feb(25))
  expect rate.can_use("tariff", feb(23)) and not rate.can_use("tariff", feb(24))
}

test "a last date may be the first date, but not before it" {
  expect problem_with(`["rate"]`, `["rate"], "last_date": "2027-02-22"`) == "nothing"
  expect problem_with(`["rate"]`, `["rate"], "last_date": "2027-02-21"`)
    == "job rate: its last_date is before its first_date"
}

test "by default a job runs every day with no time limit, and four run at once" {
  plain =
    parse(`{"jobs": {"a": {"command": ["a"], "first_date": "2027-02-22", "inputs": {"b": {}}}}}`)
  expect plain.max_running == 4 and plain.jobs[0].time_limit == forever
  expect feb(22).through(feb(28)).all(date => plain.jobs[0].runs_on(date))
}

test "jobs that don't fit together are refused" {
  expect problem_with(`"calls"`, `"balances"`).starts_with("these jobs wait for their own outputs")
  expect problem_with(`"calls"`, `"rated"`) == "these jobs wait for their own outputs: rate"
  expect problem_with(`["balances"]`, `["rated"]`)
    == "job rate: rated is already an output of balance"
  expect problem_with(`"office":`, `"bank":`) == "job balance: there's no calendar named office"
}

test "a job that makes no sense by itself is refused" {
  expect problem_with(`["rate"]`, "[]") == "job rate: its command is empty"
  expect problem_with(`{"rated": {}}`, `{}`) == "job balance: it has no inputs"
  expect problem_with(`["balances"]`, "[]").contains("has no outputs")
  expect problem_with(`"calls"`, `"../calls"`).contains("isn't 1 to 100 letters")
  expect problem_with(`"optional": true`, `"optional": false`).contains("always waited for")
  expect problem_with(`"calls": {}`, `"calls": {"from": "2027-02-23", "until": "2027-02-22"}`)
    .contains("after its until")
  expect problem_with(
    `"saturday"`,
    `"monday", "tuesday", "wednesday", "thursday", "friday", "saturday"`,
  ) == "calendar office is never open"
}

test "a misspelled, repeated or out-of-range setting is refused" {
  expect problem_with("carry_days", "carry").contains("carry")
  expect problem_with(`"roaming"`, `"calls"`).ends_with(`line 12": appears twice`)
  expect problem_with(`"carry_days": 7`, `"carry_days": -1`).contains("carry_days")
  expect problem_with("2027-02-24", "2027-02-30").contains("holidays")
}

fn with_close_after_days(value: Str) -> Text {
  billing_json.replace(`"jobs"`, "\"close_after_days\": {value}, \"jobs\"")
}

test "close_after_days is left out, or is a whole number of at least 1" {
  expect billing().close_after_days is none
  for days in [1, 7, Int.max_value()] {
    expect parse(with_close_after_days("{days}")).close_after_days == days
  }

  for value in ["0", "-1", "1.5", `"7"`, "null", "true", "[7]"] {
    expect parse(with_close_after_days(value)) fails Invalid { .. }
  }
}

test "a job's optional fields may still be null" {
  expect problem_with(`["rate"]`, `["rate"], "last_date": null`) == "nothing"
  expect problem_with(`"calls": {}`, `"calls": {"from": null}`) == "nothing"
}
