# Reviews

## 2027-01-09, at e195063
"The site" is TICKET.md's: the example's jobs, with three days done and a balance of 100.

### Bugs
**1. A correction that changes nothing can bill a day again without one of its inputs, and the status says that it had it.** This happens once a feed has been taken out of a job's `outputs`, as it must be before that feed can come from outside or from another job.

    {"jobs": {
      "clean":   {"command": ["./job", "cleaned", "raw"], "first_date": "2027-01-08",
                  "inputs": {"raw": {}}, "outputs": ["cleaned"]},
      "convert": {"command": ["./job", "roaming", "cleaned"], "first_date": "2027-01-08",
                  "inputs": {"cleaned": {}}, "outputs": ["roaming"]},
      "bill":    {"command": ["./bill"], "first_date": "2027-01-08",
                  "inputs": {"calls": {}, "roaming": {"optional": true}}}
    }}

    # ./job, a shell script, copies one record, without its spaces.
    printf 'HDR|%s|%s\n%s\nTRL|1\n' $1 $SAMEDAY_DATE \
      "$(sed -n 2p $SAMEDAY_INPUTS/$2 | tr -d ' ')" > $SAMEDAY_OUTPUTS/$1

    # ./bill, another, adds up its inputs, and replaces the day's bill.
    cat $SAMEDAY_INPUTS/* | awk '!/^(HDR|TRL)/ {s+=$1} END {print s}' > bill.$SAMEDAY_DATE

- Input: send `raw` with the record ` 30` (note the space) and `calls` with `50`, both for 2027-01-08, and `watch --once`. The bill is 80. Give `convert` `"outputs": []` and `"last_date": "2027-01-08"`, which `check` and `watch --once` pass with no flag. Then send revision 2 of `raw` with `30`, and `watch --once`.
- Right answer: only `clean` is rerun, and the bill stays 80, as it does without the edit. NOTES.md says that an output that comes out the same reruns nothing, and that a former maker's old output is still used. It's lost only to "a correction that reruns the former maker", and `convert` is never rerun here.
- What it did: it started `bill` run 2 beside `clean` run 2, with no `roaming`, and **the bill became 50 and stayed so**. The status says `done run 1, with calls, roaming. It stands again, in place of run 2`, and `close 2027-01-08` exits 0.

**2. `check` passes a day that waits for good for an output that was added to its maker later.** This is minor, since the day is listed as waiting.
- Input: take the example's jobs with no calendar and a `first_date` of today, and run today. Add `summary` to `rate`'s `outputs`, and a job `report` with `"inputs": {"summary": {}}` that also starts today.
- Right answer: `check` exits 2 and the status says that the file won't come, or else `rate` makes it. README.md says that `check` checks "that no job will wait for good for an output", and NOTES.md that a job's `outputs` cover all its days.
- What it did: `check` exits 0, and the day stays `waiting for summary from the job rate`, though `rate` is done. Neither `retry rate` nor sending the same calls again runs anything. On the site, with `report` starting on 2026-12-30 and `close_after_days` at 2, the books stayed closed through 2026-12-29 only.

### For the owner to decide
Each of these was seen. All but the first two are in README.md or NOTES.md, so they look deliberate.
- **Renaming the output of a job that needs the previous day loses its running total.** On the site, change `balances` to `owed` in jobs.json and in the script, and send a 1-minute call for 2027-01-05. Nothing objects, the job finds no `$SAMEDAY_PREVIOUS/owed`, and the balance is 5 where it was to be 105. Should that edit need `--accept`?
- **The same records with CR LF in place of LF count as other records.** Sent again as the same revision they're refused, and as a higher one they rerun the day. NOTES.md allows both line ends, and says that the same records are the same input.
- **A correction that's taken back leaves the wrong run's work in place.** After revisions of 10, 12 and 10 minutes, run 1 stands again and nothing runs. A job that posts to a database would keep the 12.
- **A correction that does rerun a former maker drops its feed.** In bug 1, a `raw` of `31` leaves `bill` done with no roaming.
- **One unfinished day stops `close_after_days`, with no alarm.** With the calls for 2026-12-30 missing and the setting at 2, a late file still reran 2027-01-04. A job that has only carried files on a holiday does that for good, and `check` passes it.
- **A correction that's in the inbox at a `reopen` is held again,** under `close_after_days`. The days are closed once more before it's taken.
- **Removing state/books, or restoring an old state/, gives no warning.** The first reran closed days at once. After the second, a file that was sent again was billed again.

### What was tried, and held
- 600 random histories through the built program, against a separate model: corrections, optional and carried inputs, holidays, edits with and without `--accept`, `close`, `reopen` and `close_after_days`. No success was repeated, and no closed day changed. Two differed from the model, both in waiting for an optional output whose job had earlier days to redo, which NOTES.md allows. They moved no feed between jobs.
- 250 kills and stops during a 1,600-run backlog, which ended with the right totals, and a kill while a 1 GB file was taken. About 10,000 calls of `status`, `history` and `close` beside a busy watcher. A real midnight.
- Jobs that run past their limit, end while the watcher is paused, call `close`, leave a process behind, or make a link or a socket as an output. 400 jobs at once, `nohup`, and Ctrl-C.
- Long, odd and non-UTF-8 file names, files that are cut short or joined, extreme settings and dates, and a ledger or books cut short.
- jobs.json, inbox/ and state/ all work as links. A link from inside state/ to elsewhere, as for state/files or the page, is refused, and the log says so.
- Two years' backlog for 20 jobs took 87 seconds.

Power cuts, full disks, network disks and senders that are other users weren't tried.
