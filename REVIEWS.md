# Reviews

## 2027-01-07, at 40cc3bd

Unless a case says otherwise, the bank is in London with a cutoff of 17:00, the date is Monday 2027-03-15, the timing is the default, and each rule is a fixed 500 that starts 30 minutes before the cutoff.

### Bugs, worst first

**1. In a loop of runs, other rules' retries keep a good sweep from ever being attempted.**
- Input: seven rules on one account. The first six have actions that take 50 s and answer `:failed`. The seventh, "loan", would be accepted at once. From 16:00 until the cutoff, call `run_until(Clock.now() + 5m)` in a loop. That follows README.md's advice: the calls last minutes, and the lead is 30 times the time limit.
- Right answer: "loan" is swept, as it is at 16:35:00 if the calls last 10 or 60 minutes. NOTES.md says that an account's rules take turns, and README.md that a loop of short runs reaches every rule.
- What it did: each of the six got 6 attempts, and "loan" got none. It's reported as `MISSED: never attempted`.
- Calls of 1 or 2 minutes do the same. With 100 rules that are each refused after 3 s, and calls of 1 minute, 21 of the 101 were never attempted. With just four that fail after 50 s, and calls of 1 minute, "loan" went at 16:50:00, and not 16:33:20.

**2. A sweep that was found executed is reported as missed if its record is lost, with no fault.**
- Input: with `FolderJournal`, a sweep's first attempt is abandoned, and then found executed as "REF1". Remove the record's file, and leave the finding's. Call `report` after the cutoff.
- Right answer: `JournalUnreadable`. NOTES.md says that a missing last record whose finding remains is a fault, and a run does log it as damage.
- What it did: the report succeeded, with `MISSED: never attempted`, 0 attempts, and the finding beside it. Before the cutoff it said `pending`. Missed means that no money moved, so staff could send it again by hand.
- NOTES.md's other case goes unnoticed too. With record 2 of 4 removed, `report` and `unconfirmed` succeeded, and the report gave 3 attempts.

**3. Once a history that was split between two names is mended, an earlier failure is taken for the last.** This is minor.
- Input: "loan" is refused with "busy" at 16:30:00, 16:30:05 and 16:30:15, and its scheduler stops. "term loan", with no former name, is refused with "no funds" at 16:59:58. Then "term loan", formerly "loan", is put in its place.
- Right answer: missed, with 4 attempts and "no funds", and no retry. NOTES.md says that these count as one sweep, that a rename keeps the wait, and that a retry isn't made early. `missed` holds the last failure's reason.
- What it did: the report said `MISSED: busy`. If the mended rule was run at 16:59:59, it retried at once, 1 s after the last failure.

### For the owner to decide
README.md or NOTES.md names each of these gaps. I saw each one happen.

- **Leaving out a rule's oldest name pays twice, and `put_rule` accepts it.** "term loan", formerly "loan", is swept at 16:30. It's replaced by "senior loan", formerly just "term loan", which is an easy slip. After a restart at 16:40, the 500 is sent again. A past date that was swept as "term loan" shows as "loan" swept and "senior loan" missed. It pays twice with no restart too, if "loan" is left out and then given to a new rule.
- **A finding under the listed name can go to another attempt.** "loan" and a bare "term loan" each have an unconfirmed attempt 1 on one date, and the history is then mended. Once the second has a finding, the list to chase has only the first, under "term loan". The same verdict under that name succeeds and settles nothing, and another is refused as `already_found`. README.md says to use the transfer's name only if both are to be chased. Even that fails if the rule was swept with its former name and then without it, since both transfers then say "term loan".
- **A wrong finding of not executed sends the sweep again,** and the report shows an ordinary sweep with 2 attempts. The ticket accepts this.
- **Three things can take the reserve.** With 5,000 held and 1,000 to keep: two schedulers with differently named surplus rules each sent 4,000; a fixed 500 went after a surplus of 4,000; and an unconfirmed 4,000 with no finding was swept again on the 8th day.
- **One bad file stops other accounts' surpluses.** A stray `Thumbs.db` in the date's folder stopped that date's report and another account's surplus. NOTES.md says that this can last for 7 more days.
- **A miss can leave the report.** A rule that was never attempted vanishes from past reports if it's dropped. So does a surplus whose 11 attempts all failed to read the balance, if it moves to a bank that was closed on that date.
- **A crash can leave a sweep unsent until someone records a finding.** After three kills among 3,000 rules, 24 sweeps had no outcome, and 11 of those had never been sent.

### What else I tried, and found nothing wrong with
- A built caller on a real folder: three kills while busy, and then four processes at once, two from before a rename and two from after. None of 3,000 sweeps was sent twice.
- 10,000 surplus rules (6 s), and 10,000 renamed rules with 256 open files allowed (8 s). The list to chase took 0.7 s for 100 years.
- A confirmation of several MB with NULs and quotes, the largest amount and lead, a huge time limit, and reports for the years 1 and 9999.
- Odd cutoffs such as "24:00" and "23:59:60", zones with unusual clock changes, and a date's folder that's a file or a broken link.

## 2027-01-07, a second review, at 77be3aa

The code and the setting are the same as above, and so those three bugs are still open. "rest" is a surplus rule that keeps 1,000 of 5,000.

### Bugs, worst first

**4. In a loop of runs, a surplus is never attempted if its 8 dates take longer to read than one call lasts.**
- Input: only "rest" is put. The journal always works, but `read_date` takes 20 s, which its port allows. From 16:00 until the cutoff, call `run_until(Clock.now() + 2m)` in a loop. That follows README.md's advice on the calls' length and the lead.
- Right answer: 4,000 is swept, as it is at 16:33:55 by one call of an hour. The reads need under 3 of the rule's 30 minutes. NOTES.md says that an account that had attempts due gets at least one, even if finding it takes until after the end.
- What it did: nothing was sent, and the report said `MISSED: never attempted`. A single call from 16:35 to 16:37 returned with no attempt on record.
- Reads of 35 s with calls of 5 minutes do the same, as do reads of 10 s with calls of 1 minute. README.md says that the next try "in that run" carries on, but not that a loop may never finish. Unlike bug 1, this needs no other rule.

**5. `run_until(Clock.now())` makes no attempt, even if one is overdue.**
- Input: only "loan" is put. A caller with a timer of its own calls `run_until(Clock.now())` every 10 s, from 16:00 until after the cutoff.
- Right answer: "loan" is swept by the first call after 16:30:00. The comment on `run_until` says "However soon `end` comes, an account that had attempts due before then gets one", and NOTES.md agrees.
- What it did: every call succeeded, nothing was sent or logged, and the report said `MISSED: never attempted`. A built caller on a real folder sent nothing either.
- An end of 16:35 that's given at 16:40 does the same. In a test, an end 1 µs ahead does make the attempt.

**6. `FolderJournal` accepts a record that's in the wrong place, and can then pay twice.** This takes a slip by hand, but README.md has staff restore records, and a rule's files have the same names on every date.
- Input: a sweep's first attempt is accepted. Before the cutoff, its file is overwritten with that rule's refused first attempt of the day before, whose contents give that earlier date. Then the scheduler is run again.
- Right answer: a fault, and nothing sent. The file isn't that attempt's record, and NOTES.md says that a damaged record is a fault.
- What it did: the report said `pending`, and the run sent the 500 again, with nothing logged. It's then reported as an ordinary sweep with 2 attempts.
- If another rule's record is put there, the report gives that rule 2 attempts, and the one that was swept none. A spare copy of an unconfirmed record, as `….json.bak`, counts as a second attempt, and is on the list to chase twice.

### For the owner to decide
The documents name or imply each of these, except the last. I saw each one happen, and none is in the list above.

- **Undoing a rename in the obvious way can pay twice.** One scheduler has "term loan", formerly "loan". Another has "loan", formerly just "term loan", which leaves out no name but changes the oldest. Run together, each sent 500 at 16:30:00.
- **A fixed sweep that's changed while it's unconfirmed can take the reserve,** against rule 8 of NOTES.md. "loan" has a lead of 40 minutes, gets no answer, and is raised to 900 at 16:25. "rest" sends 3,500, "loan" is found not executed, and its retry leaves 600. If it's moved in from another account at 16:25 instead, "rest" sends 4,000, and 500 is left.
- **A long `first_wait` lets one journal fault cost another sweep.** Two fixed rules share an account, with leads of 10 minutes and a `first_wait` of 10 minutes. One `update` fails, once. The second rule is `MISSED: never attempted`, even in one long run. With the default wait it goes 5 s late. In a loop of runs, the same can happen to another account's rule.
- **Nothing notices a scheduler with the wrong `time_limit`.** One has 10 minutes, and an action that sends after 8. Another has the default, and at 16:36:30 lists that attempt to chase, takes a finding of not executed, and retries it. Both transfers were sent.
- **A journal that lacks today's subfolder repeats today's sweeps, with no fault.** That's what last night's backup would hold, and README.md's advice for a lost folder is just to restore it.
- **Dropping old holidays from a bank makes false misses.** A date that was closed then shows as `MISSED: never attempted`. A change of weekend does that too, and hid a real miss that had been refused all day.
- **A clock that's a day ahead for 5 minutes sends tomorrow's sweep today,** if that falls in the rule's window. Monday had two transfers, and Tuesday none, though it's reported as swept.
- **An action that computes without waiting isn't interrupted, and holds up every bank.** With a time limit of 1 s, one ran for 8 s, past its cutoff, and another bank's sweep went 6 s late. NOTES.md says, with no exception, that an action is interrupted at its limit.

### What else I tried, and found nothing wrong with
- A user's own project, with the package added as README.md says. Its tests could use `FakeJournal`, and its actions made real HTTP calls for 3,000 accounts at once. With 1,024 open files allowed, faults were logged, and the bank still got just 3,000.
- 40,000 accounts whose actions each wait 20 s (31 s, 350 MB). Putting 1,000 rules again 1,000 times used no more memory. 1,000 surplus rules on one account, which all find a surplus, took about 35 ms each.
- A cancel by SIGTERM with 10,000 actions under way, which lost no outcome, and another while attempts were being recorded, followed by a restart. 1,000 actions that panic, and one that keeps polling after its time limit.
- 82 reports from other processes while 10,000 sweeps were being written. A record that's cut short or empty, and a journal or a date's folder that's reached through a link.
- 2.3 million cutoffs in 2028, 2040 and 2100, against Python's zoneinfo. They differed only in 13 zone names, of Canada, Morocco, Western Sahara and Moldova. Python's data is 2025b and Stet's is 2026f, which is the likely reason, but I couldn't confirm it.
- Up to 45 surplus rules whose dates can't be read, which didn't delay another account's fixed sweep. `stet release` passes.
