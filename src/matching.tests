import ./samples { billing, feb, noon, version }

fn rate() -> Job { billing().jobs[0] }

// Each file came at noon on its own date.
fn shelf_with(files: [(Str, Int)]) -> Shelf {
  Map.of(files, ((feed, day)) => (Text(feed), Offer.present(version(day, feed), noon(day))))
}

test "a required file has to be of the very date" {
  calls_day = each(22, 25)
  expect match_files(rate(), feb(23), shelf_with([("calls", calls_day), ("tariff", 23)])).waits
    == [:file("calls")]
}

test "a file carries over for as many days as its rule says, and no more" {
  found = match_files(rate(), feb(23), shelf_with([("calls", 23), ("tariff", 16)]))
  expect found.waits.is_empty() and found.files["tariff"].date == feb(16)
  expect match_files(rate(), feb(23), shelf_with([("calls", 23), ("tariff", 15)])).waits
    == [:file("tariff")]
}

test "an optional file is used if it's the day's, and left out if it's older" {
  roaming_day = each(22, 23)
  shelf = shelf_with([("calls", 23), ("tariff", 23), ("roaming", roaming_day)])
  found = match_files(rate(), feb(23), shelf)
  expect found.waits.is_empty() and found.files.has("roaming") == (roaming_day == 23)
}

test "an output that's being made is waited for, even if it's optional" {
  var shelf = shelf_with([("calls", 23), ("tariff", 23)])
  shelf["roaming"] = :coming(feb(23), "convert")
  expect match_files(rate(), feb(23), shelf).waits == [:output("roaming", feb(23), "convert")]
}

test "a late file gets its wait, and no more" {
  shelf = shelf_with([("calls", 23), ("tariff", 20)])
  deadline = noon(23) + 30m
  expect late_files(rate(), feb(23), shelf, deadline - 1s) == [:late_file("roaming", deadline)]
  expect late_files(rate(), feb(23), shelf, deadline).is_empty()
}

test "the wait is counted from the latest arrival of the day's own files" {
  (last_feed, last_date, minutes) = each(("calls", 23, 50), ("tariff", 23, 50), ("tariff", 22, 30))
  var shelf = shelf_with([("calls", 23), ("tariff", 23)])
  shelf[last_feed] = :present(version(last_date, last_feed), noon(23) + 20m)
  deadline = noon(23) + 1m * minutes
  expect late_files(rate(), feb(23), shelf, deadline - 1s) == [:late_file("roaming", deadline)]
  expect late_files(rate(), feb(23), shelf, deadline).is_empty()
}

test "a rule that doesn't cover the date is neither met nor waited for" {
  var job = rate()
  job.inputs["tariff"].from = feb(25)
  job.inputs["roaming"].until = feb(22)
  shelf = shelf_with(each([("calls", 23)], [("calls", 23), ("tariff", 23), ("roaming", 23)]))
  found = match_files(job, feb(23), shelf)
  expect found.waits.is_empty() and found.files.keys() == ["calls"]
  expect late_files(job, feb(23), shelf, noon(23)).is_empty()
}

test "a job doesn't start on carried files alone" {
  expect late_files(rate(), feb(23), shelf_with([("tariff", 22)]), noon(28)) == [:any_file]
}
