# Notes

## Rules that must always hold
These go by the system clock and by the banks as they're put, and assume that the journal works and loses nothing, and that actions and findings tell the truth. README.md's "Limits" says what happens otherwise.

1. No sweep is executed twice for one business date by rules that give the name it was sent or recorded under. That holds across restarts and renames, and among schedulers that share a journal and a time limit. A transfer from before links counts only under the name it's recorded under.
2. A submission that the bank accepted is never retried.
3. No attempt starts at or after the bank's local cutoff for that date.
4. A missed sweep isn't carried into the next day.
5. On a date when its bank is open, a sweep is in the report if it was attempted, or if its rule is put and was due.
6. On a date when a bank is closed, its rules neither run nor count as missed.
7. A failed submission is retried for as long as there's time. The waits grow, except in a history that was split between names.
8. A surplus leaves enough for the reserve, for the account's unconfirmed transfers of that date and the 7 before, and for every fixed sweep that's ahead of it and still to be made. Schedulers that run together need the same rules for this.
9. A finding settles only the attempt that it names. However late it comes or often it's repeated, it breaks none of these rules.
10. Journals that were already written still open, and their unconfirmed sweeps take findings.
11. A rename that keeps all of a rule's names leaves its past reports as they were, apart from its name.
12. No two rules that are put share a name, present or former.
13. Near the cutoff, a first attempt that's due goes ahead of other rules' retries, except one that's already running or wins a tie.
14. A journal that nobody has harmed is never called damaged by this version, even while it's being written.

## Other rules
README.md's "Limits" gives the exceptions to these too.

### Banks and rules
- The bank that holds the source account alone sets the calendar and the cutoff. A business date is the date on its own clocks, and its weekend is Saturday and Sunday unless it names other days.
- `Bank` accepts `UTC`, `Etc/UTC`, and any known zone whose name has a slash and doesn't begin with `Etc/`. Any other zone can be set as the bank's `zone`.
- A cutoff in an hour that's repeated passes the first time round, and one that the clocks skip passes at the jump. A cutoff of 00:00 is refused.
- A lead is in elapsed minutes. If it reaches back past local midnight, the rule starts at midnight.
- A rule is refused if its source bank isn't put, if it sweeps an account into itself, if it would replace two rules, or if one of its names is a former name of a rule that it doesn't replace.

### Runs
- A scheduler that starts late still submits, if the cutoff hasn't passed. A retry whose wait would last until the cutoff isn't made early.
- An account's rules go in the order that they fell due, however the day is cut into runs. A first attempt falls due at its rule's start, and a retry at the end of its wait. In a tie the longest lead goes first, and then the first added. The cutoff is near, for rule 13, once the time left is no more than twice the time limit for each of the account's first attempts that are due.
- A run waits for its slowest attempt, so it may return late. An account that had an attempt due before the end gets at least one, even if the end has already come, unless the journal can't be read or written in time. One that's due just at the end is left for the next run.
- An action that waits is interrupted at the cutoff or its time limit, whichever is first. Unless it then answers that it was accepted, the sweep is unconfirmed. So is one whose action panics.
- An attempt fails, unsent, if it has been on record for 5 minutes before its action can start. Waiting for a turn to write the record doesn't count.
- Nothing is submitted while the journal can't be read or written. That's logged, and tried again until the cutoff.
- An outcome gets six tries at being stored, which take about 2.5 minutes by default. A run that's canceled interrupts and settles its attempts, and fails, and then an outcome has only 5 s. One that isn't stored is logged, and its sweep becomes unconfirmed.

### Surpluses
- The balance is read for each attempt, within the time limit, and a failure to read it counts as a failed attempt. If it's at or below the reserve, there's nothing to sweep, and that date's sweep is over and isn't missed.
- An unconfirmed transfer is held back until it has a finding or its 7 days are up, even if the balance already shows it, or its rule has been dropped or moved. That includes the surplus's own transfers.
- A fixed sweep is still to be made if it's due on that date, and has no transfer for it that's accepted, unconfirmed or under way, from any account. It needn't have been tried, or have a retry left. Nothing is held back twice, and a fixed amount is never reduced.
- A surplus doesn't wait for what's held back, and isn't topped up later. If nothing is left, or something that's held back is in another currency, the attempt fails. Its reason names an unconfirmed transfer, a fixed sweep that's still to be made, or both.
- Each try at reading a surplus's 8 dates gets the time limit, and the next try in that run carries on from there.

### Rival schedulers
- Schedulers don't take turns with each other. One that finds another's attempt under way keeps looking, and makes the retry if that attempt fails.
- If two begin one sweep under different names at once, one or both give way. The one that goes on waits for that, for up to the time limit. A surplus also gives way if another scheduler drew on the account while it was being worked out. Giving way counts as a failed attempt, and nothing is sent.

### Findings
- A finding can be recorded at any time, for any date, from any scheduler on the journal, and a run that's in progress acts on it. It doesn't add to the count of attempts. The report lists it with its attempt, who recorded it, and when.
- A finding is refused if its name or text is blank, if there's no such attempt, if the attempt is under way or isn't unconfirmed, or if it has a different finding. A repeat's text has to match exactly, even in its spaces.
- If an action's own outcome is stored after a finding, an acceptance wins, and otherwise the finding stands. A retry that was made meanwhile and is unconfirmed is still chased, and held back.
- The list to chase includes both its dates, and is ordered by date and then rule name. It's empty if its first date is after its last.

### Reports
- A sweep that has only failed is pending until the cutoff, and then missed, even if its rule has been ended or dropped. A holiday that's added later clears that date's misses, but a transfer that was or may have been made is always listed.
- A failed sweep's bank is its rule's. It's the source bank of its last refused transfer instead if the rule isn't put, or if that bank is put and open while the rule's is closed. If that gives no bank that's put, the sweep is pending until 12:00 UTC on the next day.

### Names
- A rule that keeps its names through a rename keeps its sweep's count, its wait, and what's held back for it. Its action is given the present name, and a transfer that's on record keeps the one that it was sent with. `Scheduler.rule` finds a rule only by its present name.
- If a rule is replaced by one that leaves out some of its names, the scheduler still looks for its sweeps under them, until it's restarted or another rule is given that name.
- A rule that owns a transfer owns its sweep's earlier attempts too, for the count and the wait. If two rules own it, neither sends again that date, and it's chased once, under the one that gives the name it was sent with.
- An attempt fails, unsent, if the journal can't store its links or read its rule's other names just after recording it. Until it has its links, a scheduler that lacks the name it's recorded under lists it under that name.
- A finding can be given under any of a rule's names, and its own `rule` is the name that its attempt is recorded under. A scheduler that doesn't have the rule lists the sweep, and takes its finding, under that name.
- A split history counts as one sweep once it's mended, but if more than one name has an attempt that didn't fail, each is reported. If two attempts with one number could both take a finding, it goes to the one that was sent with the name that's given, or if that's both or neither, the one that's recorded under it. Under any other name there's no such attempt.

### The folder journal
- A missing folder or a damaged file is a fault, and never an empty journal. A file whose contents give another rule, date or attempt than its place does is damaged. A file that isn't named as the journal names its own, such as a copy that ends in `.bak`, is ignored.
- A lost record is a fault for the date's report, its list to chase and surpluses, if its finding, a link to it, or any later record or finding of its sweep remains. A fixed rule's run notices only the lost record's own finding, a link under one of the rule's names, or the very next record.
