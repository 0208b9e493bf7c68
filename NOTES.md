# Notes

## Open questions
SPEC.md is a short brief. These are the places where another answer would change what gets billed.

- **A correction that is itself taken back.** If revision 3 of a file has the same records as revision 1, the set of inputs is one that has already succeeded, so it isn't run again. The earlier run's outputs stand again, and the status says so. Whatever the run for revision 2 did outside its outputs is not undone.
- **A run whose end was never recorded,** after a crash or a power cut, is started again, though it may have done some or all of its work. Should it wait for a person, as a failed run does?
- **An optional file that comes after its job has run** counts as a correction, and so does a day's own file that comes after an earlier one was carried over. Should it be ignored?
- **How far back may a correction reach?** There's no closing of the books, so it reaches the job's first date, and no file is ever deleted from the store.
- **What do the company's files look like?** The brief gives no layout, so README.md defines one.

## Rules that must always hold
1. A job never gets a file of another business date, unless its rule lets an earlier one carry over.
2. A job never starts on a holiday, without a file that it requires, or on a file whose closing count is wrong.
3. A job that depends on yesterday's result runs in date order, and never skips a business day.
4. A set of inputs that has been recorded as successful is never run again, even after a crash.
5. Whatever order files come in, the results end up made from the newest revisions, and no job starts on a result that a correction has put in doubt.
6. A file never leaves the inbox until it's safely stored.
