# Reviews

## 2027-01-09, at e195063
"The site" is TICKET.md's: the example's jobs, with three days done and a balance of 100.

### Bugs
**1. A correction that changes nothing can bill a day again without one of its inputs, and the status says that it had it.** This happens once a feed has been taken out of a job's `outputs`, as it must be before that feed can come from outside or from another job.

    {"jobs": {
      "clean":   {"command": ["./job", "cleaned", "raw"], "first_date": "2027-01-08",
                  "inputs": {"raw": {}}, "outputs": ["cleaned"]},
      "convert": {"command": ["./job", "roaming", "cleaned"], "first_date": "2027-01-08",
                  "inputs": {"cleaned": {}}, "outputs": ["roaming"]},
      "bill":    {"command": ["./bill"], "first_date": "2027-01-08",
                  "inputs": {"calls": {}, "roaming": {"optional": true}}}
    }}

    # ./job, a shell script, copies one record, without its spaces.
    printf 'HDR|%s|%s\n%s\nTRL|1\n' $1 $SAMEDAY_DATE \
      "$(sed -n 2p $SAMEDAY_INPUTS/$2 | tr -d ' ')" > $SAMEDAY_OUTPUTS/$1

    # ./bill, another, adds up its inputs, and replaces the day's bill.
    cat $SAMEDAY_INPUTS/* | awk '!/^(HDR|TRL)/ {s+=$1} END {print s}' > bill.$SAMEDAY_DATE

- Input: send `raw` with the record ` 30` (note the space) and `calls` with `50`, both for 2027-01-08, and `watch --once`. The bill is 80. Give `convert` `"outputs": []` and `"last_date": "2027-01-08"`, which `check` and `watch --once` pass with no flag. Then send revision 2 of `raw` with `30`, and `watch --once`.
- Right answer: only `clean` is rerun, and the bill stays 80, as it does without the edit. NOTES.md says that an output that comes out the same reruns nothing, and that a former maker's old output is still used. It's lost only to "a correction that reruns the former maker", and `convert` is never rerun here.
- What it did: it started `bill` run 2 beside `clean` run 2, with no `roaming`, and **the bill became 50 and stayed so**. The status says `done run 1, with calls, roaming. It stands again, in place of run 2`, and `close 2027-01-08` exits 0.

**2. `check` passes a day that waits for good for an output that was added to its maker later.** This is minor, since the day is listed as waiting.
- Input: take the example's jobs with no calendar and a `first_date` of today, and run today. Add `summary` to `rate`'s `outputs`, and a job `report` with `"inputs": {"summary": {}}` that also starts today.
- Right answer: `check` exits 2 and the status says that the file won't come, or else `rate` makes it. README.md says that `check` checks "that no job will wait for good for an output", and NOTES.md that a job's `outputs` cover all its days.
- What it did: `check` exits 0, and the day stays `waiting for summary from the job rate`, though `rate` is done. Neither `retry rate` nor sending the same calls again runs anything. On the site, with `report` starting on 2026-12-30 and `close_after_days` at 2, the books stayed closed through 2026-12-29 only.

### For the owner to decide
Each of these was seen. All but the first two are in README.md or NOTES.md, so they look deliberate.
- **Renaming the output of a job that needs the previous day loses its running total.** On the site, change `balances` to `owed` in jobs.json and in the script, and send a 1-minute call for 2027-01-05. Nothing objects, the job finds no `$SAMEDAY_PREVIOUS/owed`, and the balance is 5 where it was to be 105. Should that edit need `--accept`?
- **The same records with CR LF in place of LF count as other records.** Sent again as the same revision they're refused, and as a higher one they rerun the day. NOTES.md allows both line ends, and says that the same records are the same input.
- **A correction that's taken back leaves the wrong run's work in place.** After revisions of 10, 12 and 10 minutes, run 1 stands again and nothing runs. A job that posts to a database would keep the 12.
- **A correction that does rerun a former maker drops its feed.** In bug 1, a `raw` of `31` leaves `bill` done with no roaming.
- **One unfinished day stops `close_after_days`, with no alarm.** With the calls for 2026-12-30 missing and the setting at 2, a late file still reran 2027-01-04. A job that has only carried files on a holiday does that for good, and `check` passes it.
- **A correction that's in the inbox at a `reopen` is held again,** under `close_after_days`. The days are closed once more before it's taken.
- **Removing state/books, or restoring an old state/, gives no warning.** The first reran closed days at once. After the second, a file that was sent again was billed again.

### What was tried, and held
- 600 random histories through the built program, against a separate model: corrections, optional and carried inputs, holidays, edits with and without `--accept`, `close`, `reopen` and `close_after_days`. No success was repeated, and no closed day changed. Two differed from the model, both in waiting for an optional output whose job had earlier days to redo, which NOTES.md allows. They moved no feed between jobs.
- 250 kills and stops during a 1,600-run backlog, which ended with the right totals, and a kill while a 1 GB file was taken. About 10,000 calls of `status`, `history` and `close` beside a busy watcher. A real midnight.
- Jobs that run past their limit, end while the watcher is paused, call `close`, leave a process behind, or make a link or a socket as an output. 400 jobs at once, `nohup`, and Ctrl-C.
- Long, odd and non-UTF-8 file names, files that are cut short or joined, extreme settings and dates, and a ledger or books cut short.
- jobs.json, inbox/ and state/ all work as links. A link from inside state/ to elsewhere, as for state/files or the page, is refused, and the log says so.
- Two years' backlog for 20 jobs took 87 seconds.

Power cuts, full disks, network disks and senders that are other users weren't tried.

## 2027-01-09, a second review, at 7b3672b
The code is the same as above, so those two bugs are still open. This review looked at feeds that move between jobs, at senders that race the watcher, and at a job's processes. "The site" is as above.

### Bugs
**3. A new day is billed at a price that had been replaced, with no warning.** It takes a feed with two former makers, of which the later one reads from the earlier.

    {"jobs": {
      "base": {"command": ["./job", "raw", "0"], "first_date": "2027-01-04",
               "inputs": {"raw": {}}, "outputs": ["list", "price"]},
      "bill": {"command": ["./bill"], "first_date": "2027-01-04",
               "inputs": {"calls": {}, "price": {"carry_days": 31}}}
    }}

    # ./job, a shell script, takes a discount off its input.
    n=$(( $(sed -n 2p $SAMEDAY_INPUTS/$1) - $2 ))
    for f in list price; do
      printf 'HDR|%s|%s\n%s\nTRL|1\n' $f $SAMEDAY_DATE $n > $SAMEDAY_OUTPUTS/$f
    done

    # ./bill, another, bills the price.
    sed -n 2p $SAMEDAY_INPUTS/price > bill.$SAMEDAY_DATE

- Input:
  1. Send `raw` with the record `100`, and any `calls`, both for 2027-01-04, and `watch --once`. The bill is 100.
  2. Give `base` `"outputs": ["list"]`, add this job, and `watch --once --accept`. The bill is 80. Then `close 2027-01-04`.

         "discount": {"command": ["./job", "list", "20"], "first_date": "2027-01-04",
                      "inputs": {"list": {}}, "outputs": ["price"]}

  3. So that prices can come from outside, give `discount` `"outputs": []` and `"last_date": "2027-01-04"`. `check` exits 0.
  4. Send `calls` for 2027-01-05, and `watch --once`.
- Right answer: the bill for 2027-01-05 is 80, from `discount`'s price. NOTES.md says, "Among several former makers, the latest comes first." Its exception doesn't apply, since neither maker reads from `bill`. The bill is 80 without step 3, and also if `discount` reads `raw` in place of `list`.
- What it did: it carried over `base`'s old price, and **the bill was 100**. The status says `done run 1, with calls, price of 2027-01-04`, just as it does for the right bill. Without the `close`, step 3 is refused as disturbing 2027-01-04, though it should change nothing.

**4. A job can outlive a watcher that's killed, and write over its own rerun.** It takes a SIGKILL to every process that runs the program's file, as in `kill -9 $(pidof /full/path/to/main)`. That's the watcher and one `stet-exec` helper for each running job.

    {"jobs": {"j": {"command": ["./job"], "first_date": "2027-01-09", "inputs": {"a": {}}}}}

    #!/usr/bin/env python3
    import subprocess
    subprocess.run(["sh", "-c", "n=$(sed -n 2p $SAMEDAY_INPUTS/a); sleep $n; echo $n > bill"], check=True)

- Input: send `a` with the record `5` for 2027-01-09, and start `watch`. After 1.5 seconds, kill both processes that `pidof` lists. Send revision 2 with `1`, run `watch --once`, and wait 4 seconds.
- Right answer: the bill is 1, as it is when the watcher alone is killed. README.md says, "If the watcher is killed, so are its jobs", and NOTES.md that a job runs one day at a time and that results end up made from the newest revisions.
- What it did: run 1's `sh` lived on, and the new watcher started run 2 beside it without waiting. The bill was 1, and then **became 5 and stayed so**. The status says `done run 2`.

### For the owner to decide
Each of these was seen. All but the last follow from README.md or NOTES.md.
- **While a correction's rerun has failed, an edit needs no `--accept` for the days that wait on it.** On the site, turning off `balance`'s `needs_previous_day` is refused. But first make `rate` fail on a correction for 2026-12-30, and `check` and `watch --once` pass the same edit. Two billed days were rerun, and the balance went from 100 to 15. That's just when someone is likely to edit jobs.json. Should a day that has ever succeeded be protected from reruns too?
- **Two corrections that cancel out leave the wrong run's work in place, though neither is taken back.** On the site, move 2 minutes from 2026-12-30 to 2026-12-31, with a `watch --once` after each file. `balance` is rerun for 2027-01-04 and gives 90, and then run 1, of 100, stands again. A `balance` that also posts its result was left with 90.
- **Nothing says that a running watcher has an older jobs.json.** With one running on the site, make 2027-01-05 a holiday. `check` exits 0, and the watcher still bills that date, which `status` then leaves out altogether. The next `watch` exits 2, so a reboot would stop all billing until someone accepts or undoes the edit.
- **One mistyped revision silences later corrections.** After revision 20270104, a revision 3 with other records leaves the inbox and is logged as taken. Nothing runs, and the status doesn't mention it.
- **A lost output stops a running total for good, if there's no backup.** With the stored `balances` for 2027-01-04 removed, the next day fails. Neither `retry` nor sending the same calls again makes it anew, though all its inputs are stored.
- **A file that a job writes to `$SAMEDAY_OUTPUTS`, and that isn't in its `outputs`, is deleted when the run succeeds.** Nothing is logged. A file of rejected records would be lost that way.

### What was tried, and held
- 400 random histories that move feeds among four jobs and the outside, with corrections, `close` and `reopen`, against a separate model of which file each done day should have. None panicked, no unflagged edit changed a done day, and the order of jobs.json changed nothing. Three differed from the model. One was bug 3. In the other two, two jobs each read a feed that the other used to make, and one of them didn't get that old output, which NOTES.md can be read to allow.
- Four senders that rewrote one name each about 20,000 times, in place, by appending and by renaming, beside a watcher and 2,665 calls of `status`. Each date ended on its last revision. At that pace, 74 uploads by `>` and `>>` were cut in two by the renaming to `taken-`, and their first parts stayed in the inbox with a reason. Two opens with O_NONBLOCK failed with EAGAIN.
- Replacing or removing state/ or the ledger under a running watcher, which was held up and kept the new file. Removing the lock files, moving the site or the inbox, and replacing the program while it ran.
- A file size limit in place of a full disk, 400 jobs with only 1,024 open files, a log on /dev/full, and closed standard streams.
- Jobs that ignore SIGTERM past their limit, stop themselves, remove their folder, put links in it, send to their own inbox, or run another site. SIGTERM to the watcher and its helper together lets the job finish.
- 14 forms of TZ, of which `right/UTC` and an unknown name were refused. Repeated and misspelled keys in jobs.json, and markup in a file's name.
- A job with 1,001 inputs for 501 days took 75 seconds, and its status 0.2 seconds, on an 85 MB ledger.

One small thing: after a second signal, the last page says that the watcher has stopped, but still shows its stopped runs as running. `status` has them as ready.

Power cuts, a disk that's really full, network disks and other users still haven't been tried.
