// Worked cases of closing and reopening. src/closing.tests tries the commands that do those.
import ./ledger { Ledger }
import ./memory_site { digests, site_with_calls }
import ./samples { feb }

test "a correction reruns only open days, until the closed ones are reopened" {
  var site = site_with_calls([22, 23, 25])
  expect not site.close(23)
  _ = site.run_all()
  expect site.close(23) and not site.close(26)
  site.deliver("tariff", 20, "new", 2)
  expect site.run_all() == ["rate 25", "balance 25"]
  expect site.standing("balance", 25) is :done(2, outputs, _)
    and digests(outputs) == ["((((c22+t))+(c23+t))+(c25+new))"]

  site.books.reopen(feb(23))
  expect site.run_all() == ["rate 23", "balance 23", "balance 25"]
}

test "closing up to a limit stops before the first day that isn't done, and opens nothing" {
  var site = site_with_calls([22, 23, 26])
  site.books.close_up_to(feb(26), site.plan())
  expect site.books.through == feb(21) and site.books.runs.is_empty()

  _ = site.run_all()
  for (limit, through, days) in [(22, 22, 2), (26, 24, 4), (22, 24, 4)] {
    site.books.close_up_to(feb(limit), site.plan())
    expect site.books.through == feb(through) and site.books.runs.size == days
  }

  // These days have lost their runs.
  site.ledger = Ledger.new()
  site.books.close_up_to(feb(26), site.plan())
  expect site.books.through == feb(24) and site.books.runs.size == 4
}

test "a closed date with no run on record isn't run, and nor is what needs it" {
  var site = site_with_calls([22])
  _ = site.run_all()
  expect site.close(22)
  site.ledger = site_with_calls([22, 23]).ledger
  expect site.standing("rate", 22) == :waiting([:reopening]) and site.run_all() == ["rate 23"]

  site.books.reopen(feb(22))
  expect site.run_all() == ["rate 22", "balance 22", "balance 23"]
}
