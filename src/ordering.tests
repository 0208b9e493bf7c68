import server/scenarios
import ./example_site { balance, rate, watch_once, with_billed_site, write_jobs }
import ./machine { status }

test "a job's old outputs stand, whether it's listed before their reader or after" with scenarios {
  emptied = rate.replace(`["rated"]`, "[]")
  jobs = each<[Str]>([emptied, balance], [balance, emptied])
  with_billed_site([rate, balance], () => {
    write_jobs(jobs)
    expect status().contains("rate: 3 days done") and status().contains("balance: 3 days done")
    expect watch_once() == []
  })
}
