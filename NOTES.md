# Notes

## Rules that must always hold
These go by the system clock and by the banks as they're put, and assume that the journal loses nothing and that actions and findings tell the truth. README.md's "Limits" says what happens otherwise.

1. No sweep is executed twice for one business date by rules that give the name it was sent or recorded under. That holds across restarts and renames, and among schedulers that share a journal and a time limit. A transfer from before links counts only under the name it's recorded under.
2. A submission that the bank accepted is never retried.
3. No attempt starts at or after the bank's local cutoff for that date.
4. A missed sweep isn't carried into the next day.
5. On a date when its bank is open, a sweep is in the report if it was attempted, or if its rule is put and was due.
6. On a date when a bank is closed, its rules neither run nor count as missed.
7. A failed submission is retried for as long as there's time. The waits grow, except in a history that was split between names.
8. A surplus leaves enough for the reserve, for the account's unconfirmed transfers of that date and the 7 before, and for every fixed sweep that's ahead of it and has no such transfer yet. Schedulers that run together need the same rules for this.
9. A finding settles only the attempt that it names. However late it comes or often it's repeated, it breaks none of these rules.
10. Journals that were already written still open, and their unconfirmed sweeps take findings.
11. If a renamed rule gives all its names, its past reports are as they were, apart from its name.
12. No two rules that are put share a name, present or former.
13. Near the cutoff, a first attempt that's due goes ahead of other rules' retries, except one that's already running or wins a tie.
14. A journal that nobody has harmed is never called damaged by this version, even while it's being written.

## Other rules
- The bank that holds the source account alone sets the calendar and the cutoff. The receiving bank's aren't consulted.
- A business date is the date on the bank's own clocks. The system clock is trusted.
- A cutoff in an hour that's repeated passes the first time round. One that the clocks skip passes at the jump. A cutoff of 00:00 is refused.
- A weekend is Saturday and Sunday, unless the bank names other days.
- A rule's minutes are elapsed ones. If they reach back past local midnight, it starts at midnight.
- A scheduler that starts late still submits, if the cutoff hasn't passed.
- A scheduler that finds another's attempt under way keeps looking, and makes the retry if that attempt fails.
- A retry whose wait would last until the cutoff isn't made early. The sweep is missed.
- A submission that got no answer is unconfirmed, which is neither swept nor missed. It's retried only if it's found not executed.
- An action is never started once its attempt has been on record for 5 minutes: that attempt fails. Waiting for a turn to write the record doesn't count.
- A finding doesn't add to the count of attempts. A repeat's text has to match exactly, even in its spaces, and a repeat with a blank name is refused.
- An attempt that was unconfirmed for want of an outcome takes no finding once an acceptance or a failure has been stored for it.
- If an attempt is found not executed and retried, and its own acceptance is then stored after all, the sweep shows as swept, with that confirmation and the finding. A retry that's unconfirmed is still chased, and held back.
- The list to chase is empty if its first date is after its last.
- An amount is either fixed, or the surplus over a balance to keep.
- The balance is read again for each attempt, and a failure to read it counts as a failed attempt. If there's no surplus, the sweep is over for that date, and isn't missed.
- A surplus is swept less the account's transfers that are unconfirmed or under way, from that date and the 7 calendar days before, even if the balance already shows them. A finding ends that. If that leaves nothing, or one of them is in another currency, the attempt counts as failed, and the sweep may end up missed. That includes the rule's own transfers, and those of a rule that has since been dropped or given another account. Nothing is held back twice, and a fixed amount is never reduced.
- A surplus also holds back the amount of each fixed rule of its account that's ahead of it in turn, is due on that date, and has no transfer for that date that's accepted, unconfirmed or under way, from any account. That holds whether or not the fixed sweep has been tried, or has a retry left. The surplus doesn't wait, and isn't topped up later. If that leaves nothing, or the fixed rule is in another currency, the attempt counts as failed, and its reason says that a fixed sweep is still to be made. It names an unconfirmed transfer too, if there is one. A balance at or below the reserve is still nothing to sweep.
- An action is interrupted at the cutoff or its time limit, whichever is first. Unless it then answers that it was accepted, the sweep is unconfirmed. So is one whose action panics.
- Rules with the same source account take turns in the order that they fell due, however the day is cut into runs. A first attempt falls due at its rule's start, and a retry at the end of its wait. In a tie the longest lead goes first, and then the first added. But a first attempt that's due also goes ahead of retries that fell due before it, once the time until the cutoff is no more than twice the time limit for each of the account's first attempts that are due. So the balance that an action reads has to reflect transfers that the bank has accepted. Two schedulers on one journal never repeat a sweep, but don't take turns with each other. If one finds that the other drew on the account while it was working out a surplus, its attempt counts as failed, and nothing is sent.
- Nothing is submitted while the journal can't be read or written. That's logged, and tried again until the cutoff. A surplus also needs all the records and findings of that date and the 7 before, so one that's damaged can stop every surplus sweep for that long.
- If a crash or a journal fault comes between recording an attempt and recording its outcome, the sweep becomes unconfirmed, even if nothing was sent. An outcome gets six tries at being stored, which take about 2.5 minutes by default. After that it's logged, and even a plain refusal becomes unconfirmed.
- A run waits for its slowest attempt, so `run_until` may return late, and a slow bank holds up the others between runs. An account that had an attempt due before the end gets at least one, even if the end has already come, or finding it takes until after the end. One that's due just at the end is left for the next run. A run that's canceled interrupts and settles its attempts, and fails. An outcome that the journal hasn't stored 5 s after the cancel is logged, and its sweep becomes unconfirmed.
- A report judges past dates by the present banks and rules. A holiday that's added later clears that date's misses. A sweep that was never attempted is listed only if its rule is put, and due on that date. A transfer that was or may have been made is always listed.
- If a failed sweep's rule now has a bank that's closed on that date, but the bank that last refused it is put and open, that bank judges it.
- A rule that sweeps an account into itself is refused.
- A rule's sweep is the same one under all its names. A rename in the middle of a day keeps its count of attempts, its wait, and what's held back for it.
- A transfer counts for each rule that gives the name it was sent with, or one that it's recorded under. So do its sweep's earlier attempts, in the count and the wait. If two rules own it, neither sends again that date and both report it, but it's chased once, under the one that gives the name it was sent with.
- If two schedulers begin one sweep under different names at once, one or both give way, which counts as a failed attempt. The one that goes on waits for that, for up to the time limit. An attempt also fails, unsent, if the journal can't store or read its rule's other names just after recording it. Until an attempt has its links, as after such a fault or a crash, a scheduler that lacks the name it's recorded under lists it under that name.
- `Scheduler.rule` finds a rule only by its present name.
- If a rule is replaced by one that leaves out some of its names, the scheduler still looks for its sweeps under them, until it's restarted or another rule is given that name.
- A finding's own `rule` is the name that its attempt is recorded under, whichever name it was given under. A scheduler that doesn't have the rule lists the sweep under that name too.
- A rule that was renamed without giving its former name may have attempts under two names on one date. Once it has both names, they count as one sweep. But if more than one name has an attempt that didn't fail, each is reported, so that no transfer is hidden. If two of those attempts have the same number and could both take a finding, it goes to the one that was sent with the name that's given, or if that's both or neither, the one that's recorded under it. Under any other name there's no such attempt.
- `FolderJournal` treats a missing folder or a damaged record or finding as a fault, and never as an empty journal. One whose contents give another rule, date or attempt than its place does is damaged, and the fault names its file. A file that isn't named as the journal names its own is ignored. A lost record is a fault for the date's report, its list to chase and surpluses, if its finding, a link to it, or any later record or finding of its sweep remains. A fixed rule's run notices only the lost record's own finding, a link under one of the rule's names, or the very next record. Nothing can tell that a finding was removed, or a sweep's last records along with their findings and links. The folder has to be made by hand, for the demo too.
