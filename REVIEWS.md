# Reviews

## 2027-01-07, at 40cc3bd

Unless a case says otherwise, the bank is in London with a cutoff of 17:00, the date is Monday 2027-03-15, the timing is the default, and each rule is a fixed 500 that starts 30 minutes before the cutoff.

### Bugs, worst first

**1. In a loop of runs, other rules' retries keep a good sweep from ever being attempted.**
- Input: seven rules on one account. The first six have actions that take 50 s and answer `:failed`. The seventh, "loan", would be accepted at once. From 16:00 until the cutoff, call `run_until(Clock.now() + 5m)` in a loop. That follows README.md's advice: the calls last minutes, and the lead is 30 times the time limit.
- Right answer: "loan" is swept, as it is at 16:35:00 if the calls last 10 or 60 minutes. NOTES.md says that an account's rules take turns, and README.md that a loop of short runs reaches every rule.
- What it did: each of the six got 6 attempts, and "loan" got none. It's reported as `MISSED: never attempted`.
- Calls of 1 or 2 minutes do the same. With 100 rules that are each refused after 3 s, and calls of 1 minute, 21 of the 101 were never attempted. With just four that fail after 50 s, and calls of 1 minute, "loan" went at 16:50:00, and not 16:33:20.

**2. A sweep that was found executed is reported as missed if its record is lost, with no fault.**
- Input: with `FolderJournal`, a sweep's first attempt is abandoned, and then found executed as "REF1". Remove the record's file, and leave the finding's. Call `report` after the cutoff.
- Right answer: `JournalUnreadable`. NOTES.md says that a missing last record whose finding remains is a fault, and a run does log it as damage.
- What it did: the report succeeded, with `MISSED: never attempted`, 0 attempts, and the finding beside it. Before the cutoff it said `pending`. Missed means that no money moved, so staff could send it again by hand.
- NOTES.md's other case goes unnoticed too. With record 2 of 4 removed, `report` and `unconfirmed` succeeded, and the report gave 3 attempts.

**3. Once a history that was split between two names is mended, an earlier failure is taken for the last.** This is minor.
- Input: "loan" is refused with "busy" at 16:30:00, 16:30:05 and 16:30:15, and its scheduler stops. "term loan", with no former name, is refused with "no funds" at 16:59:58. Then "term loan", formerly "loan", is put in its place.
- Right answer: missed, with 4 attempts and "no funds", and no retry. NOTES.md says that these count as one sweep, that a rename keeps the wait, and that a retry isn't made early. `missed` holds the last failure's reason.
- What it did: the report said `MISSED: busy`. If the mended rule was run at 16:59:59, it retried at once, 1 s after the last failure.

### For the owner to decide
README.md or NOTES.md names each of these gaps. I saw each one happen.

- **Leaving out a rule's oldest name pays twice, and `put_rule` accepts it.** "term loan", formerly "loan", is swept at 16:30. It's replaced by "senior loan", formerly just "term loan", which is an easy slip. After a restart at 16:40, the 500 is sent again. A past date that was swept as "term loan" shows as "loan" swept and "senior loan" missed. It pays twice with no restart too, if "loan" is left out and then given to a new rule.
- **A finding under the listed name can go to another attempt.** "loan" and a bare "term loan" each have an unconfirmed attempt 1 on one date, and the history is then mended. Once the second has a finding, the list to chase has only the first, under "term loan". The same verdict under that name succeeds and settles nothing, and another is refused as `already_found`. README.md says to use the transfer's name only if both are to be chased. Even that fails if the rule was swept with its former name and then without it, since both transfers then say "term loan".
- **A wrong finding of not executed sends the sweep again,** and the report shows an ordinary sweep with 2 attempts. The ticket accepts this.
- **Three things can take the reserve.** With 5,000 held and 1,000 to keep: two schedulers with differently named surplus rules each sent 4,000; a fixed 500 went after a surplus of 4,000; and an unconfirmed 4,000 with no finding was swept again on the 8th day.
- **One bad file stops other accounts' surpluses.** A stray `Thumbs.db` in the date's folder stopped that date's report and another account's surplus. NOTES.md says that this can last for 7 more days.
- **A miss can leave the report.** A rule that was never attempted vanishes from past reports if it's dropped. So does a surplus whose 11 attempts all failed to read the balance, if it moves to a bank that was closed on that date.
- **A crash can leave a sweep unsent until someone records a finding.** After three kills among 3,000 rules, 24 sweeps had no outcome, and 11 of those had never been sent.

### What else I tried, and found nothing wrong with
- A built caller on a real folder: three kills while busy, and then four processes at once, two from before a rename and two from after. None of 3,000 sweeps was sent twice.
- 10,000 surplus rules (6 s), and 10,000 renamed rules with 256 open files allowed (8 s). The list to chase took 0.7 s for 100 years.
- A confirmation of several MB with NULs and quotes, the largest amount and lead, a huge time limit, and reports for the years 1 and 9999.
- Odd cutoffs such as "24:00" and "23:59:60", zones with unusual clock changes, and a date's folder that's a file or a broken link.
