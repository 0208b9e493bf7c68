import ./runs { Outcome }
import ./samples { delivery, feb, noon, version }

const monday = JobDay { job: "rate", date: feb(22) }

fn calls(digest: Str) -> Inputs {
  Inputs { files: Map.of_pairs([("calls", version(22, digest))]) }
}

fn Ledger.run(edit self, inputs: Inputs, outcome: Outcome) {
  @apply(:started(monday, inputs, noon(22)))
  @apply(:ended(monday, Ending { outcome, at: noon(22) }))
}

fn Ledger.may_start(self, inputs: Inputs) -> Bool { @allows(:started(monday, inputs, noon(23))) }

test "the highest revision counts, even if it came first" {
  var ledger = Ledger.new()
  ledger.apply(delivery("calls", 22, "corrected", 2))
  ledger.apply(delivery("calls", 22, "original"))
  expect ledger.newest("calls", feb(22))?.version == version(22, "corrected")
  expect ledger.newest("calls", feb(23)) is none
  expect not ledger.allows(delivery("calls", 22, "another", 2))
}

test "inputs that succeeded can't start again, even after other inputs have run" {
  var ledger = Ledger.new()
  ledger.run(calls("a"), :succeeded(Map()))
  expect not ledger.may_start(calls("a")) and ledger.may_start(calls("b"))
  ledger.run(calls("b"), :succeeded(Map()))
  expect not ledger.may_start(calls("a"))
}

test "the order of a set's files doesn't make it a new set" {
  files: List<(Text, Version)> = [("calls", version(22, "a")), ("tariff", version(20, "b"))]
  var ledger = Ledger.new()
  ledger.run(Inputs { files: Map.of_pairs(files) }, :succeeded(Map()))
  expect not ledger.may_start(Inputs { files: Map.of_pairs(files.reversed()) })
}

test "a day has one run at a time" {
  var ledger = Ledger.new()
  expect not ledger.allows(:ended(monday, Ending { outcome: :interrupted, at: noon(22) }))
  ledger.apply(:started(monday, calls("a"), noon(22)))
  expect ledger.running() == [monday] and not ledger.may_start(calls("b"))
}

test "a run's outputs have to be of its own date" {
  day = each(21, 22, 23)
  var ledger = Ledger.new()
  ledger.apply(:started(monday, calls("a"), noon(22)))
  outcome = Outcome.succeeded(Map.of_pairs([("rated", version(day, "r"))]))
  expect ledger.allows(:ended(monday, Ending { outcome, at: noon(22) })) == (day == 22)
}

test "only a failed run can be retried, and only once" {
  var ledger = Ledger.new()
  ledger.run(calls("a"), :failed("exit code 1"))
  ledger.run(calls("b"), :succeeded(Map()))
  expect [0, 1, 2, 3].filter(number => ledger.allows(:retried(RunId { day: monday, number })))
    == [1]
  ledger.apply(:retried(RunId { day: monday, number: 1 }))
  expect not ledger.allows(:retried(RunId { day: monday, number: 1 }))
}

test "an event reads back as it was saved" (event: Event) {
  expect bytes.try_decode<Event>(bytes.encode(event)) == event
}
