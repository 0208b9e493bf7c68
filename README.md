# sameday

Starts each nightly job once all its inputs for one business date are present. It reads the date and the closing record count inside each file, pins a matching set and runs the job, whose outputs may start others. A corrected file reruns what it affects, in order, unless the books are closed for those days. A status page says what each job is waiting for. It's for Linux.

## Try it

    stet build
    sameday=$PWD/tmp/main
    cd example && mkdir -p inbox

    # The tariff carries over. The calls for 31 December are late, and 1 January is a holiday.
    printf 'HDR|tariff|2026-12-15\n5\nTRL|1\n' > inbox/a
    printf 'HDR|calls|2026-12-30\n555-0100|10\nTRL|1\n' > inbox/b
    printf 'HDR|calls|2027-01-04\n555-0100|3\nTRL|1\n' > inbox/c
    $sameday watch --once
    $sameday status

    # The late file comes, and so does a correction of the first day.
    printf 'HDR|calls|2026-12-31\n555-0199|7\nTRL|1\n' > inbox/d
    printf 'HDR|calls|2026-12-30|2\n555-0100|12\nTRL|1\n' > inbox/e
    $sameday watch --once
    $sameday history balance 2026-12-30

    # December's bills have gone out, so the next correction is held.
    $sameday close 2026-12-31
    printf 'HDR|calls|2026-12-30|3\n555-0100|15\nTRL|1\n' > inbox/f
    $sameday watch --once
    $sameday status

## Commands
Each works in the current folder, which holds jobs.json.

| Command | What it does |
|-|-|
| `watch [--once] [--accept]` | Takes the files that come to inbox/, runs the jobs, closes old dates if it's set to, and keeps state/status.html up to date. With `--once`, it exits when nothing is running or ready. With `--accept`, it goes ahead with an edit that disturbs days. |
| `status` | Says what each job is waiting for, which date the books are closed through, which corrections are held, why any file was left in the inbox, and why the watcher is held up, if it is. |
| `retry JOB [DATE]` | Has the watcher try failed runs again. |
| `history JOB DATE` | Lists a day's runs, and the stored files that each read and wrote. |
| `check` | Checks jobs.json, that it disturbs no day and fits the closed ones, and that no job requires an output for a date that its maker doesn't run for. |
| `close DATE` | Closes the books for that date and every earlier one. |
| `reopen DATE` | Opens that date and every later one. |

The exit code is 2 for a wrong command line or setting, and 1 for any other failure of the command itself. A failed job shows in the status.

SIGTERM, SIGINT or SIGHUP lets the running jobs finish, and a second signal stops them. Under systemd, use `KillMode=mixed`, so that the signal reaches only the watcher. If the watcher is killed, so are its jobs.

Each run has a helper process, stet-exec, which sees to that. If the helper is killed too, the run's other processes may live on, so the next watcher looks for them before it starts anything. It kills each process whose `SAMEDAY_` variables name that run's folder, and waits for any that it can't kill, or that has the run's log open for writing. A watcher that outlives a helper does the same, and counts that run as running until they're gone.

**A process can hide from that,** and then overlap its own rerun. It has to lack both marks: its output and errors go elsewhere than the log, and /proc doesn't show the variables. That's so if it was started without them, as by `env -i` or by asking a server, if it has written over them, if it's another user's and the watcher isn't root, or if the folder has since been moved. On a network disk the log doesn't count.

## Files
A *feed* is a series of files, one for each business date. A file can have any name, since its first line says what it is:

    HDR|calls|2026-12-30|2     the feed, the business date and the revision, which is 1 if left out
    555-0100|12                a record on each line
    TRL|1                      the number of records

A correction has a higher revision, and the highest counts, whichever came first. A file stays in the inbox, with a reason in the status, if it's incomplete, has a wrong count, reuses a revision for other records, or is of a feed or a date that no job can use.

## Jobs
example/jobs.json is a whole config. A calendar has `closed_on` weekdays and `holidays`, and `max_running` is 4 unless you set it. `close_after_days` is [below](#closing-old-dates-automatically).

| A job's field | Meaning |
|-|-|
| `command` | The program and its arguments. It starts in the watcher's folder, with no shell. |
| `first_date`, `calendar` | It runs for every business day from that date. With no calendar, that's every day. |
| `last_date` | It has no days after this date. Its earlier days stand, and corrections still rerun the open ones. |
| `inputs` | A rule for each feed. `{}` requires the day's own file. |
| `outputs` | The feeds that it writes, which other jobs may read. |
| `needs_previous_day` | It's also given its own outputs for the previous business day, and so runs in date order. |
| `time_limit_minutes` | It's stopped, and fails, after this long. |

| An input's field | Meaning |
|-|-|
| `optional` | The job may run without it. |
| `carry_days` | The latest earlier file will do, if it's at most this many calendar days old. |
| `wait_minutes` | How long to wait for the day's own file before doing either, from the latest arrival of the job's other files for that date. The default is 0. |
| `from`, `until` | The first and last business dates that the rule covers. |

A job finds a copy of each input at `$SAMEDAY_INPUTS/FEED`, and the previous day's outputs at `$SAMEDAY_PREVIOUS/FEED`. It succeeds if it exits with 0 and has written each output to `$SAMEDAY_OUTPUTS/FEED`, with a header for `$SAMEDAY_DATE` and a true count. It also gets `$SAMEDAY_JOB`, and `$SAMEDAY_RUN`, which counts that date's runs from 1. What it prints is in state/runs/JOB/DATE/RUN/log. **A rerun has to replace the day's earlier work,** since a correction or a crash runs the same date again.

A day waits for good if it requires an output whose maker has no day that the rule would accept, counting `carry_days`. Its row in the status says so. If there's such an open day from today on, `check` names the first and exits with 2. `watch` still starts, since other jobs can work.

## Closing the books
Once bills have gone out, `close DATE` makes every job's days through that date stand. They all have to be done, going by the remembered jobs.json if there is one, and not counting files that are still in the inbox. Otherwise it closes nothing, names each job with its first day that isn't done, and exits with 1. So does a date after today.

A closed day stays done, by the run that counted when it was closed, and open days get its outputs as usual. Late files are still taken, and open days use the newest, even one of a closed date that carries over. The status lists each file from outside that a closed day would now be given and didn't have, so that someone can raise an adjustment:

    Held corrections:
      rate 2026-12-30: calls for 2026-12-30, revision 3, in state/files/calls/2026-12-30.DIGEST

After `reopen DATE`, the corrections that were held for those days rerun them in order. Both commands print which date the books are now closed through, work with or without a watcher, and start no job. Exit code 0 means that the change is in force, and will survive a power cut. If a watcher is about to rerun a day, either the closing is refused or that rerun never starts. A build from before `close` ignores the books, so restart an old watcher first.

### Closing old dates automatically
With `"close_after_days": 7` at the top level of jobs.json, the watcher closes each date once it's 7 calendar days before today. So on 2027-01-09 it keeps the books closed through 2027-01-02. The setting is a whole number of at least 1, and adding or changing it needs no `--accept`. Without it, nothing closes by itself.

The watcher does this when it starts, also under `--once`, and as each new day comes. It closes before it takes any file, so a late file that was waiting in the inbox is held. Each time that it moves the date, it logs the sentence that `close` prints. It never opens a date, whatever happens to the setting or the clock. A watcher that refuses an edit closes nothing, and nor do `status` and `check`.

**A day that isn't done keeps its date and all the later ones open,** for every job, as it does for `close`. The watcher closes the dates before it, and goes on once it's done. Until then a late file still reruns those open days, and nothing raises an alarm, so see to any old day that the status lists as waiting or failed.

**Stop the watcher before you reopen dates for an edit,** since a reopened date is closed again like any other. Then `reopen`, edit jobs.json, and start the watcher, with `--accept` if it asks. To have a late file billed, wait until the status lists it as held, and then `reopen`. Its days are rerun before they're closed again. One that's still in the inbox when you reopen may be held again.

## Editing jobs.json
The watcher reads jobs.json when it starts, applies it to past dates too, and remembers it. An edit *disturbs* an open day that's done under the remembered file and isn't done by the same run under the new one. It also disturbs an open day that has ever succeeded, if that day or its job is gone. And if such a day isn't done now, as when a rerun has failed, an edit disturbs it by changing its *terms*, even if it still has to wait. Those are:
- the input rules that cover its date, apart from `wait_minutes`
- which job, if any, makes a feed for a date that those rules accept
- which previous day it needs, if any.

A new command or time limit, or a change for later dates only, disturbs nothing.

If an edit disturbs a day, `watch` takes no file, starts nothing and exits with 2, naming each such job with its number of disturbed days and the first of them. `check` says the same, even while a watcher is running. `status` reads the file afresh, so it shows what would be rerun. `watch --accept` goes ahead, and the new file is then the remembered one.

**Changing which feeds are in the `outputs` of a job that needs the previous day** is refused in the same way, once that job has ever succeeded, even if all its days are closed. The message names the job and those feeds. After `--accept`, the job gets the previous day's outputs under their old names, so have its script read the old name if the new one isn't there.

An edit that takes a closed day away, or gives any job a new day on a closed date, is refused even with `--accept`. `watch` and `check` exit with 2, and name each such job and its first such date. Any other edit leaves closed days as they stand, and needs no flag on their account. Reopening them accepts it, and no edit stops a `reopen`.

A renamed job is a new one. To leave the old days alone, give a new input a `from`. To retire a job, leave it in jobs.json and give it a `last_date`, and give an `until` to any rule that requires its outputs.

## Limits
Most of these give no warning. [A process that hides](#commands) is above, and NOTES.md has the smaller rules.

**Corrections**
- When an earlier run stands again, it isn't run again, so whatever the run in between did outside its outputs stays done. That happens when a correction is taken back, as when revision 3 has the records of revision 1, and when two corrections cancel out.
- The highest revision counts, even a mistyped one. After revision 20270104, a revision 3 is taken and has no effect.
- The same records with CR LF in place of LF are other records. They're refused under the same revision, and rerun the day under a higher one.
- A correction that reruns a former maker leaves that date without the feed.

**Edits**
- A running watcher keeps the jobs.json that it started with, and nothing says so. It still bills a date that has since been made a holiday, and the next watcher then asks for `--accept`. So restart it after each edit.
- An output that's added to a job isn't made for the days that are done. A day that requires it waits for good, and `check` passes that.
- A job doesn't get, or wait for, a former maker's old output of its own date if that maker reads from it, even indirectly. If two jobs each read a feed that the other used to make, only one of them gets it.

**Files**
- A file that a job writes to `$SAMEDAY_OUTPUTS`, and that isn't in its `outputs`, is deleted when the run succeeds.
- A stored output that's lost has to be restored from a backup, since nothing makes it again. Until then it stops a running total.
- Removing state/books opens every date, and restoring an old state/ forgets the later runs. Either can bill days again.
- A sender that opens one name again and again, as with `>>`, can have its upload cut in two, and an open with O_NONBLOCK can fail. Upload to a name that ends in .part, and rename it.
- A link can't lead out of state/, though state/ itself may be one.

After a second signal, the last page still shows the stopped runs as running. TZ can't name a zone with leap seconds, such as `right/UTC`. Power cuts and full disks have only been simulated, and network disks and other users haven't been tried.

## What's proved
The proofs are about what's planned and recorded, and stop at the calls to the system. What the disk then holds, and what a job finds in its folder, are only tested. They say nothing of what a job does outside its outputs: when an earlier run stands again, the later run's work isn't undone.

**The plan** says where each job stands on each day. These hold for any jobs, files, books and history of runs. src/freshness.stet has the exact words for the newest files.
- A job's plan goes in order from its first date to today, skips no business day, and has no holiday, closed weekday or date after its `last_date`.
- A day is ready only with every required file, and each file is of that date, or is no older than its `carry_days`. No file is ever from a later date.
- A closed day is never ready. It's done by the run that the books name, so long as the ledger has that success, and by no other.
- An open day is ready, or counts as done, only with the newest files. Each is the highest revision of a file from outside, or the output of a day that's done. No later file that its rule accepts has been passed over, even an optional one.
- If a day has ever succeeded and isn't done now, as after a correction, its outputs are in doubt. No open day whose rule would accept one is ready or done, unless it has a later date's.
- A day counts as done only by a success that's on record. Inputs that have succeeded for a job and date are never ready again.
- A job that needs the previous day is ready or done only when all its earlier open days are done. An open day also needs the day before it to be done, and gets the outputs that were made then. So it doesn't get an output that was added or renamed later.

Once a feed is taken out of a job's `outputs`, that job is a *former maker* of it. The only old output that an open day is ready or done with is that of the first former maker in the ledger's list to have made one for that date. While that output stands or is in doubt, no open day whose rule would accept it is ready or done without a file of that date or a later one. For a day of the same date, that holds if the former maker is planned before it. That it's planned first unless it [can't be](#limits), and that the ledger lists the latest maker first, are only tested.

The plan's rules say only what never happens. That a day does become ready once it has its files, and that it first waits out its `wait_minutes`, are only tested. Two steps are proved by themselves: picking a day's files waits only for a required file or an output that's coming, and a wait is timed from the latest of the day's own files.

**The ledger** records each run with just the inputs that it's given, and never holds a later run of inputs that have succeeded. No event takes a file or a success off its record. It changes only once the event has been written to its log. That a restart finds all those events, or else refuses to go on, is only tested.

**The books** can be closed through a date if every day in the plan up to it is done, and not otherwise.
- Each newly closed day is given the run that it's done by, and days that were closed already keep theirs.
- Reopening opens just that date and the later ones, and the other days keep their runs.
- Every save of the books syncs them, and `close` syncs the ledger first.

That `close` plans from the right jobs.json and ledger, that `close` and `reopen` have saved their change when they exit with 0, and that it reads back the same, are only tested. So is the list of held corrections.

**Old dates** are closed by the watcher only under `close_after_days`, and only if they're at least that old by the clock's local date.
- It never opens a date, or changes a closed day's run.
- It closes a date only if every day through it is done, in a plan that it has just made from its jobs.json and ledger. Each day is given the run that it's done by.
- It closes only once the ledger and its jobs.json are synced, and logs a closing only once the books are.

That it closes every date that it may, without delay and before it takes a late file, is only tested.

**The status** leaves a day out only if it's done, and nothing has run for it since the run that counts. Wording and printing the days that it keeps are only tested.

**A day counts as waiting for good** exactly when it requires an output whose maker has no day that the rule accepts. That the status marks each such day, and that `check` finds the first, are only tested, against a day-by-day search. Other days can wait forever too, such as one that requires an output that was added after its maker had done that day.

**An edit** of jobs.json goes through three checks.
- One finds exactly the open days that it disturbs: those that are done in the old plan and aren't done by the same run in the new one, and those that have ever succeeded and are gone, or aren't done and have other terms. If it objects, the watcher does no work without `--accept`.
- Another finds whether it changes the outputs of a job that has succeeded and needs the previous day, which takes `--accept` too.
- The third finds whether it adds or takes away a day on a closed date. If it objects, the watcher never remembers that jobs.json, even with `--accept`.
- The watcher takes and starts nothing until it has saved and synced its jobs.json.

Reading the remembered file, making the two plans, working out a day's terms, turning what's found into objections and leaving out what `reopen` has accepted are only tested.

**The watcher** starts only work that's ready in a plan that it has just made from the ledger and the books, for the clock's local date, and nothing for a date that those books have closed. It looks at the inbox before it starts anything. It picks the earliest ready day of every idle job, but that it then starts them, up to `max_running`, is only tested.
- A job's process starts only after each of its inputs has passed the check below, and the run and its inputs have been written to the ledger.
- An interrupted run is recorded as ended, which frees its job, only after a search has found nothing left of it. A process that isn't the watcher's child is signaled only if it was just seen to have the run's variables. What the search finds, and that it's also made when only the helper dies, are only tested.
- A process counts as ending well only if it exits with 0 and leaves nothing running. A success is recorded only with outputs that were just checked and stored, each under its own feed's name and the run's date. That a bad ending is then recorded as a failure is only tested.
- The inbox never takes a file of a feed that a job makes, or reads one that the system says is open for writing. It removes only the file that it has read, after the calls that store and sync it have succeeded, and the ledger has its revision.

## What's checked at run time, or only tested
Every event is checked against the ledger's rules before it's saved, and again when it's read back, when the events are also counted. Every input's feed, date, count and SHA-256 are checked again as it's copied for a job. When jobs.json is read, the jobs are sorted, and a check makes sure that no feed has two makers and each job comes after those that it reads from. The plan's proof relies on that check.

The rest is only tested:
- That corrections reach every job, and that an optional output is waited for while its first run is on its way. The plan is compared with two slow models, on random orders of events. One has generated rules and calendars, runs that stay failed, and books that are closed and reopened.
- That no held correction is lost or left off the list, against those models.
- That the lock makes `close`, `reopen` and the watcher take turns, by pausing each at its file operations, and that their changes to the books survive kills, power cuts and disk faults. That's simulated.
- That the order of the jobs in jobs.json changes no day. Plans are compared in every order, on generated histories in which feeds move from job to job.
- That a held-up watcher shows in the status for just that long, and exits with 1 if it's stopped.
- Reading headers, counts, digests and jobs.json, the time zone, retries and signals.
- That nothing is lost, no success is repeated and no day runs under a jobs.json that isn't remembered, through kills, power cuts and disk faults, and that a ledger that's damaged, cut short or missing stops the watcher. That's simulated.
- Real processes, their exit codes and signals, kills of the watcher and its helper, slow uploads, a year's backlog and a 200 MB file, by the scripts in test/.

Measured by hand, a 2 GB file went through a job in 16 seconds, with 14 MB of memory. Two years' backlog for 20 trivial jobs, which is 14,600 runs, took two to three minutes. On that site, `close` and `reopen` each took under 0.1 seconds, and so did a status with 14,400 held corrections. With `close_after_days`, the backlog took about 30% longer, since its dates are closed as it goes.
