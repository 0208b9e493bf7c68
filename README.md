# sameday

A telephone company's nightly billing jobs each need several files, which arrive in any order and sometimes days late. sameday watches a folder for those files, and starts each job once all its inputs for one business date are present. A job's outputs may start other jobs, and a corrected file reruns what it affects, in order. A status says what each job is waiting for. The program runs on Linux.

## Try it
example/ has two jobs. `rate` prices a day's calls, and `balance` adds them to the previous day's balances. From the top of the project, build the program, send it a tariff of 5 cents a minute and two days' calls, and run the watcher:

    $ stet build
    $ sameday=$PWD/tmp/main
    $ cd example && mkdir -p inbox
    $ printf 'HDR|tariff|2026-12-15\n5\nTRL|1\n' > inbox/a
    $ printf 'HDR|calls|2026-12-30\n555-0100|10\nTRL|1\n' > inbox/b
    $ printf 'HDR|calls|2027-01-04\n555-0100|3\nTRL|1\n' > inbox/c
    $ $sameday watch --once
    ...
    took c: revision 1 of calls for 2027-01-04
    rate 2026-12-30 run 1: started
    rate 2026-12-30 run 1: succeeded
    balance 2026-12-30 run 1: started
    ...

The calls for 31 December are late, so the next business day's balances have to wait. The status lists every unfinished day up to today, and `...` stands for the lines left out here.

    $ $sameday status
    ...
    rate: 2 days done
      2026-12-30 done run 1, with calls, tariff of 2026-12-15, but no roaming
      2026-12-31 waiting for calls
      2027-01-04 done run 1, with calls, tariff of 2026-12-15, but no roaming
    ...
    balance: 1 day done
      2026-12-30 done run 1, with rated
      2026-12-31 waiting for rated from the job rate
      2027-01-04 waiting for its own result for 2026-12-31
    ...

Send the late file, and a correction of the first day from 10 minutes to 12. The balances, in cents, are then in state/files/balances/:

    $ printf 'HDR|calls|2026-12-31\n555-0199|7\nTRL|1\n' > inbox/d
    $ printf 'HDR|calls|2026-12-30|2\n555-0100|12\nTRL|1\n' > inbox/e
    $ $sameday watch --once
    ...
    balance 2027-01-04 run 1: succeeded
    $ cat state/files/balances/2027-01-04.*
    HDR|balances|2027-01-04
    555-0100|75
    555-0199|35
    TRL|2

A day that has been rerun may have several files there. The status says which run counts, and `$sameday history balance 2026-12-30` names each run's files. To start again, remove state/.

## Files
A *feed* is a series of files, one for each business date. A file can have any name, since its first line says what it is:

    HDR|calls|2026-12-30|2     the feed, the business date and the revision, which is 1 if left out
    555-0100|12                a record on each line
    TRL|1                      the number of records

A correction has a higher revision, and the highest counts, whichever came first. A file stays in inbox/, with a reason in the status, if it's incomplete, has a wrong count, reuses a revision for other records, or is of a feed or a date that no job can use.

The watcher keeps its own files in state/. The *store*, state/files/, has a copy of every input and output. The *ledger*, state/ledger/, records each file that came and each run.

## Jobs
jobs.json describes the jobs, and example/jobs.json shows its form. A calendar has `closed_on` weekdays and `holidays`. Four jobs may run at once, unless you set `max_running`.

| A job's field | Meaning |
|-|-|
| `command` | The watcher runs this program and arguments in its own folder, with no shell. |
| `first_date`, `calendar` | The job runs for every business day from that date. With no calendar, that's every day. |
| `last_date` | It has no days after this date. Corrections still rerun its earlier ones. |
| `inputs` | It has a rule for each feed that it reads. `{}` requires the day's own file. |
| `outputs` | It writes these feeds, and is called their *maker*. Other jobs may read them. |
| `needs_previous_day` | It's also given its own outputs for the previous business day, and so runs in date order. |
| `time_limit_minutes` | It's stopped, and fails, after this long. |

| An input's field | Meaning |
|-|-|
| `optional` | The job may run without the file. |
| `carry_days` | The latest earlier file will do, if it's at most this many calendar days old. |
| `wait_minutes` | Before doing either, the job waits this long from the latest arrival of its other files for that date. The default is 0. |
| `from`, `until` | The rule covers only the business dates from one through the other. |

A job finds a copy of each input at `$SAMEDAY_INPUTS/FEED`, and the previous day's outputs at `$SAMEDAY_PREVIOUS/FEED`. It succeeds if it exits with 0 and has written each output to `$SAMEDAY_OUTPUTS/FEED`, with a header for `$SAMEDAY_DATE` and a true count. It also gets `$SAMEDAY_JOB`, and `$SAMEDAY_RUN`, which counts that date's runs from 1. What it prints is in state/runs/JOB/DATE/RUN/log. **A rerun has to replace the day's earlier work,** since a correction or a crash runs the same date again.

## Commands
Each command works in the current folder, which holds jobs.json.

| Command | What it does |
|-|-|
| `watch [--once] [--accept]` | It takes files from inbox/, runs the jobs and keeps state/status.html up to date. With `--once`, it exits when nothing is running or ready. |
| `status` | It says what each job is waiting for, what's closed or held, why any file was left in the inbox, and whether trouble such as a full disk is holding the watcher up. |
| `retry JOB [DATE]` | It has the watcher try failed runs again. |
| `history JOB DATE` | It lists a day's runs, and the stored files that each read and wrote. |
| `check` | It checks jobs.json and any edit of it, and that no job requires an output for a date that its maker doesn't run for. |
| `close DATE`, `reopen DATE` | They close that date and every earlier one, or open it and every later one. |

The exit code is 2 for a wrong command line or setting, and 1 for any other failure of the command itself. A failed job shows in the status.

SIGTERM, SIGINT or SIGHUP lets the running jobs finish, and a second signal stops them. Under systemd, use `KillMode=mixed`, so that the signal reaches only the watcher. If the watcher is killed, so are its jobs.

## Closing the books
The *books*, in state/books, say which dates are closed. Once bills have gone out, `close DATE` makes every job's days through that date stand, by the runs that count now. It refuses unless they're all done. Late files are still taken, and open days use them, but a closed day isn't rerun. The status lists what's held back, so that someone can raise an adjustment:

    $ $sameday close 2026-12-31
    The books are closed through 2026-12-31.
    $ printf 'HDR|calls|2026-12-30|3\n555-0100|15\nTRL|1\n' > inbox/f
    $ $sameday watch --once
    took f: revision 3 of calls for 2026-12-30
    $ $sameday status
    ...
    Held corrections:
      rate 2026-12-30: calls for 2026-12-30, revision 3, in state/files/calls/2026-12-30.7c34...

After `reopen DATE`, the watcher reruns those days in order. Both commands work with or without a watcher, and exit code 0 means that the change will survive a power cut.

With `"close_after_days": 7` at the top level of jobs.json, the watcher closes each date once it's 7 calendar days old. So on 2027-01-09 it keeps the books closed through 2027-01-02. It closes before it takes any file, and it closes a reopened date again. To have a late file billed, wait until the status lists it as held, and then `reopen`. To reopen dates for an edit, stop the watcher first.

## Editing jobs.json
The watcher reads jobs.json when it starts, applies it to past dates too, and remembers it. `watch` and `check` refuse three kinds of edit, with exit code 2, and name the jobs concerned.

- **The edit disturbs an open day,** as it does if a day that's done would be rerun or dropped. NOTES.md has the exact rule. `status` shows what would be rerun, and `watch --accept` goes ahead. A new command or time limit, or a change for later dates only, disturbs nothing.
- **It changes the `outputs` of a job that needs the previous day and has ever succeeded,** even if all its days are closed. After `watch --accept`, the job gets the previous day's outputs under their old names, so have its script read the old name if the new one isn't there.
- **It takes a closed day away, or adds a day on a closed date.** This is refused even with `--accept`, so `reopen` those dates first.

A renamed job is a new one. To leave the old days alone, give a new input a `from`. To retire a job, leave it in jobs.json with a `last_date`, and give an `until` to any rule that requires its outputs. If you take a feed out of a job's `outputs`, that job becomes a *former maker*, and its old outputs still stand.

## Limits
Most of these give no warning. NOTES.md has the smaller rules.

**Corrections**
- An earlier run can stand again, as when revision 3 takes a correction back to the records of revision 1, or two corrections cancel out. Nothing is rerun, so whatever the run in between did outside its outputs stays done.
- The highest revision counts, even a mistyped one. After revision 20270104, a revision 3 is taken and has no effect.
- The same records with CR LF in place of LF are other records. They're refused under the same revision, and rerun the day under a higher one.
- A correction that reruns a former maker leaves that date without the feed.

**Closing**
- A day that isn't done keeps its date and all later ones open, for every job, even under `close_after_days`. Late files still rerun those days, so see to any old day that's waiting or failed.
- Under `close_after_days`, a file that's still in the inbox when you reopen may be held again.
- A build from before `close` ignores the books, so restart an old watcher first.

**Edits**
- A running watcher keeps the jobs.json that it started with. It still bills a date that has since been made a holiday, and the next watcher then asks for `--accept`. So restart it after each edit.
- An output that's added to a job isn't made for the days that are done. A day that requires it waits for good, and `check` passes that.
- A job doesn't get, or wait for, a former maker's old output of its own date if that maker reads from it, even indirectly. If two jobs each read a feed that the other used to make, only one of them gets it.

**Files**
- A file that a job writes to `$SAMEDAY_OUTPUTS`, and that isn't in its `outputs`, is deleted when the run succeeds.
- A stored output that's lost or damaged has to be restored from a backup, since nothing makes it again. Until then it stops a running total.
- Removing state/books opens every date, and restoring an old state/ forgets the later runs and files. Either can bill days again.
- A sender that opens one name again and again, as with `>>`, can have its upload cut in two, and an open with O_NONBLOCK can fail. Upload to a name that ends in .part, and rename it.
- A link can't lead out of state/, though state/ itself may be one.

**The system**
- A job's process can outlive a crash, and overlap its own rerun. That takes a kill of the run's helper process, stet-exec, and a process that the watcher then can't find. The watcher looks for the run's `SAMEDAY_` variables in /proc, and for the run's log being open for writing, which doesn't count on a network disk. The variables don't show if the process was started without them (as by `env -i` or by asking a server), has written over them, or is another user's and the watcher isn't root, or if the folder has since been moved.
- After a second signal, the last page still shows the stopped runs as running.
- TZ can't name a zone with leap seconds, such as `right/UTC`.
- Power cuts and full disks have only been simulated, and network disks and other users haven't been tried.

## What's proved
`stet prove` proves these rules for any jobs, files and history. They cover what the program decides and records, and not what the disk then holds, or what a job does outside its outputs. A day is *ready* when it may be started. Its outputs are *in doubt* if it has ever succeeded and isn't done now, as after a correction.

**Which days run, and on what**
- A job has every business day from its first date to today, in order, and has no holiday, closed weekday or date after its `last_date`.
- A day is ready only with every required file. Each of its files is of that date, or is earlier by no more than its `carry_days`.
- An open day is ready or done only with the newest files that its rules accept, even optional ones. Each is the highest revision from outside, or the output of a day that's done. The day doesn't go ahead of an output that's in doubt, unless it has a later date's.
- Of a date's old outputs, an open day uses only that of the former maker which the ledger lists first. While that one stands or is in doubt, no open day that would accept it goes ahead without a file of that date or later. For a day of the same date, that holds if the former maker is planned before it.
- A day is done only by a success that's on record. Inputs that have succeeded for a job and date are never ready again, and the ledger never loses a file or a success to a later event.
- A job that needs the previous day is ready or done only when all its earlier open days are done. An open day gets the outputs that the day before it is done with.
- The test for a day that would wait for good is true just if it requires an output whose maker has no day that the rule accepts.
- The status leaves a day out only if it's done, and nothing has run for it since the run that counts.

**The books**
- They can be closed through a date just if every day up to it is done, and each newly closed day keeps the run that it's done by.
- A closed day is never ready. It's done by that run, so long as the ledger has it, and by no other.
- Reopening opens just that date and the later ones, and the other days keep their runs.
- The watcher closes a date only under `close_after_days`, and only if it's that old. It never opens one, or changes a closed day's run.
- The ledger is synced before a closing, and the books are synced whenever they're saved.

**Edits**
- Given a plan under each jobs.json, the check finds exactly the open days that an edit disturbs. The other two checks find exactly whether the edit is of their kind.
- Without `--accept`, the watcher does no work under an edit that's objected to. Even with it, the watcher never remembers one that's objected to on account of closed days.
- The watcher closes, takes and starts nothing until it has saved and synced its jobs.json.

**The watcher**
- It starts only days that are ready by the ledger, the books and the local date, and it looks at the inbox first.
- A job's process starts only after its inputs have been checked again, and the run and those inputs have been written to the ledger.
- A process counts as ending well only if it exits with 0 and leaves nothing running. A success is recorded only with outputs that were just checked and stored, under their own feeds and the run's date.
- A new watcher frees an interrupted run's job only after a search has found nothing left of it. That search signals only a process that was just seen to have the run's variables.
- A file leaves the inbox only after it has been stored, synced and recorded. The watcher never takes a file of a feed that a job makes, or reads one that the system says is open for writing.

Three things are checked each time, as the program runs. Every event is checked against the ledger's rules when it's saved and read back. Every input's feed, date, count and SHA-256 are checked as it's copied for a job. And jobs.json is checked for a feed with two makers, and for the order of its jobs, on which the proofs rely.

## What's only tested
`stet test --scripts` runs the tests. The rules above mostly say what never happens, and these things aren't proved.

- **Work gets done.** A day becomes ready once it has its files and has waited out its `wait_minutes`, an optional output is waited for while its first run is on its way, ready days start up to `max_running`, corrections reach every job, and old dates close without delay. Two slow models check the plan and the held corrections, on random orders of events.
- **Nothing is lost or repeated through kills, power cuts and disk faults.** Simulations also check that a damaged ledger stops the watcher, that `close`, `reopen` and the watcher take turns, and that a change to the books lasts.
- **The proved rules are given the right facts.** That covers reading data files, jobs.json, the time zone, the ledger and the books, and choosing the jobs.json that `close` goes by. It covers listing the latest former maker first and planning it before its readers, so that the order of jobs.json changes no day. For an edit, it covers making the two plans, working out a day's terms and leaving out what `reopen` has accepted.
- **What they find is reported.** That covers refusing an edit that a check has found, recording a bad ending as a failure, the wording of the status and the page, its held corrections and warnings, and finding each day that would wait for good.
- **Real processes and files behave as expected.** The scripts in test/ try exit codes, signals, retries, what a job finds in its folder, the search for a killed run's processes, slow uploads, a year's backlog and a 200 MB file.

Measured by hand, a 2 GB file went through a job in 16 seconds, with 14 MB of memory. Two years' backlog for 20 trivial jobs, which is 14,600 runs, took one and a half to three minutes, or about 30% longer with `close_after_days`. On that site, `status`, `close` and `reopen` each took under 0.1 seconds.
