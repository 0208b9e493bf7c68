import server/scenarios { run_command }
import ./example_site {
  balance, convert, rate, retired, watch_once, with_billed_site, with_new_site, write_jobs,
}
import ./machine { send, status }

with scenarios

test "a retired job has no later days, and corrections still rerun its earlier ones" {
  with_new_site([rate, balance, convert], () => {
    expect watch_once().last() == "balance 2027-01-04 1600"
    write_jobs([rate, balance, retired(convert, "2027-01-04")])
    expect run_command("check").exit_code == 0 and watch_once() == []
    expect status().contains("""
      convert: 3 days done
        2026-12-30 done run 1, with calls
        2026-12-31 done run 1, with calls
        2027-01-04 done run 1, with calls


      """)

    send("calls", "2027-01-05", 1)
    expect watch_once() == ["rate 2027-01-05 5", "balance 2027-01-05 1605"]
    send("calls", "2026-12-30", 12, revision: 2)
    expect watch_once()[..2] == ["convert 2026-12-30 100", "rate 2026-12-30 560"]
  })
}

test "a file for a day after every job's last date stays in the inbox" {
  with_billed_site([rate, balance], () => {
    write_jobs([retired(rate, "2027-01-04"), retired(balance, "2027-01-04")])
    send("calls", "2027-01-05", 1)
    expect run_command("check").exit_code == 0 and watch_once() == []
    expect status().contains("calls-2027-01-05-1: no job has a business day that uses calls")

    write_jobs([retired(rate, "2026-12-29"), balance])
    for command in ["check", "watch --once"] { expect run_command(command).exit_code == 2 }
  })
}
