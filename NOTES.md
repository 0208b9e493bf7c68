# Notes

## Rules that must always hold
1. A job never gets a file of another business date, unless its rule lets an earlier one carry over.
2. A job never starts on a holiday, for a date after its last date, without a file that it requires, or on a file whose closing count is wrong.
3. A job that depends on yesterday's result runs in date order, and never skips a business day.
4. Even after a crash, a set of inputs that has been recorded as successful is never run again, and two runs of one job never overlap.
5. Whatever order files come in, the results of open days end up made from the newest revisions. No open day starts, or counts as done, on an output that's in doubt or has been replaced, even if its job no longer makes that feed. Nor does it pass over one that's in doubt and that it could get.
6. A file never leaves the inbox until it's safely stored.
7. The order of the jobs in jobs.json never changes where a day stands, or what it's given.
8. Even after a crash, no edit of jobs.json does any of these things unless someone has accepted it: rerun a day that's done, change which run it's done by, drop a day that has ever succeeded, change what an open day that has to be redone can be given, or change the outputs of a job that has succeeded and needs the previous day. Reopening closed days accepts an edit that left them standing.
9. A date is closed only when every job's days through it are done. The watcher never closes a date that's more recent than `close_after_days` allows, and never opens one.
10. Once `close` has exited 0, or the watcher has closed a date, no job starts for a closed date and no closed day's result changes until it's reopened, even after a crash. No edit takes a closed day away, or adds a day on a closed date, even with `--accept`.
11. No held correction is lost: once everything is reopened, the results end up as if the books had never been closed.

## Other rules that a user would notice

### Files and corrections
- Lines end in LF or CR LF, and nothing may follow the trailer. The names of jobs and feeds are 1 to 100 letters, digits, _ or -.
- A name in the inbox is ignored if it begins with a dot, or ends in .tmp, .part or .filepart. Links, pipes and folders are left alone. A file is renamed to begin with `taken-` while it's copied.
- A file isn't taken while it's open for writing. Linux can tell that only on a local disk, and only for the watcher's own user's files unless it runs as root. Any other file is taken as soon as its closing count is right.
- Today is the date in the machine's time zone, or in TZ. A file with a later date is kept until that date comes.
- Two files are the same input if their feed, date and records are. A new revision number alone reruns nothing, and nor does an output that comes out the same as before.
- An optional file that comes after its job has run is a correction, and so is a day's own file that comes after an earlier one was carried over.
- A correction reaches back to the job's first open day. Once a day has run, a correction doesn't restart its `wait_minutes`. Nor does it stop a run that's under way, which is recorded, though no job gets its outputs.

### Runs
- A job needs at least one file of the date itself. On a day when it can only get carried files, or none, it waits for good, and `check` passes that.
- A day also waits for good if it requires an output whose maker has no day that the rule accepts, and the status says so. `check` names the first such open day from today on, and exits with 2, but `watch` still starts.
- A job takes its earliest ready date first. Unless it needs the previous day, a late or failed day doesn't hold up later ones.
- An optional or carried input that another job makes is waited for while that job's run is on its way, or has to be redone. If that job is itself missing a file, or has failed and never succeeded, the input is just late.
- After a job's last date, nobody waits for its outputs' `wait_minutes`. The inbox takes no file of those feeds, and no other job may make them.
- A failed run isn't tried again until someone asks, or its inputs change. A run whose end was never recorded starts again by itself, though it may have done some or all of its work.
- A process that a job leaves behind gets 10 seconds to exit. Then it's killed, and the run fails. If it can't be killed, the run counts as running until it exits.

### Former makers
- A former maker's old output is used only for a date that has no other file of that feed, from outside or from the job that makes it now.
- Of the former makers that made a feed for a date, only the latest counts, even if it reads from an earlier one. An earlier one's output doesn't come back when the latest is rerun.
- An old output is in doubt whenever that day of its maker's isn't done. That's so even after a rerun has lost the feed, since the earlier run could stand again.

### Edits
- An edit *disturbs* an open day that's done under the remembered file and isn't done by the same run under the new one. It also disturbs an open day that has ever succeeded, if that day or its job is gone, or if the day isn't done now and the edit changes its terms, even if it still has to wait. Undoing an accepted edit is judged in the same way.
- A day's *terms* are the input rules that cover its date apart from `wait_minutes`, which job makes a feed for each date that those rules accept, which former maker's old output it could get, and which previous day it needs.
- A watcher that refuses an edit takes, starts and closes nothing. No edit stops a `reopen`. One that leaves closed days standing needs no flag on their account, and nor does a change to `close_after_days`.
- An edit is judged on every day that has run, whatever the clock says, and as if any unfinished runs had been interrupted. Files that are still in the inbox don't count, so one that the edit makes usable comes as a correction.
- A change to a job's `outputs` needs `--accept` if the job needs the previous day in either the remembered jobs.json or the new one. Their order doesn't count.
- An edit that `reopen` accepts is accepted just as it's written, and for the dates up to the last that had run by then. One that `watch` would have refused still needs `--accept`.
- Under an edit that's refused, the status shows a new day on a closed date as waiting for the books to be reopened.

### The books
- `close` goes by the remembered jobs.json if there is one, and doesn't count files that are still in the inbox. It closes nothing, and exits with 1, for a date after today or if a day isn't done, and then it names each job's first such day. If a watcher is about to rerun a day, either the closing is refused or that rerun never starts.
- A closed day has a held correction for each file from outside that it would now be given and didn't have, even if it would also wait for another, and even if it's an edit that gives it the file.
- `close` and `reopen` wait while the watcher copies a job's inputs. If one of them keeps the watcher waiting for 10 seconds, the watcher is held up until it ends.
- If `close` or `reopen` is killed, or the disk fails, the change is made in whole or not at all. Running it again settles it.
- Only the watcher writes the page, so with none running it doesn't show a `close` or a `reopen`.
- `close_after_days` is a whole number of at least 1. Only the watcher acts on it, also under `--once`. It closes the dates before the first day that isn't done, and logs each closing in the words of `close`.
- Reopening the first business day leaves the dates before it closed, and `close_after_days` closes those too. So moving a `first_date` back takes a `reopen` of the new first date.
- A watcher that can't close the old dates is held up, and takes no file until it can. One that has been told to stop closes no more. One that's killed, or whose disk fails, just as it closes a date may not log that.

### The watcher
- The watcher may take 10 seconds to notice a new day, a retry, a reopening, the end of a wait or a file that another machine wrote, and longer while it copies a large file. A job's time limit isn't enforced during a copy either.
- Signals count as one until the watcher logs that it's stopping, a quarter of a second after it notices the first.
- If the disk is full or failing, the watcher starts nothing and keeps trying. It doesn't exit with a run's end unrecorded, even under `--once`, unless it gets a second signal. If the disk won't even take a write in place, `status` says that the watcher is held up, and only the log says why.
- A watcher that's told to stop while it's held up exits with 1 and the reason. From then on it only records the ends of runs, so that's the only trouble that it can see mended.
- If a run's helper process is killed, the watcher, or else the next one, kills each process whose `SAMEDAY_` variables name that run's folder. It waits for any that it can't kill, or that has the run's log open for writing, and the run counts as running until they're gone. A new watcher takes no file meanwhile, and only its log says why.

### Damage in state/
- No file is ever deleted from the store. One that's been damaged fails the run that needs it. Sending the file again mends it, and the run can then be retried.
- The remembered jobs.json is state/jobs.json. If it's damaged, `check`, `close` and `watch` exit with 1 until `watch --accept` replaces it. If it's removed, the next edit needs no flag, but still has to fit the closed days.
- If state/books is damaged, no job starts, and every command but `history` exits with 1, apart from a running watcher, which is held up.
- If any of the ledger can't be read, or it has fewer events than state/ledger.count says, the watcher doesn't start, and the ledger is left as it is. Removing that file accepts the loss: forgotten runs are made again, and forgotten files have to be sent again. A closed day whose run is forgotten waits to be reopened first.
