# Notes

## Open questions about the spec
- **Whose cutoff applies when the accounts are at two banks?** That of the bank which holds the source account, since it's the one that takes the submission. The receiving bank's calendar isn't consulted.
- **Is a submission that got no answer a failure to retry?** No. It may have gone through, so a retry could sweep twice. It's reported as unconfirmed, which is neither swept nor missed, and staff have to ask the bank.
- **Which amount rules are there?** A fixed amount, and the surplus over a balance to keep.

## Rules that must always hold
1. No sweep is executed twice for one business date, even after a restart.
2. A submission that the bank accepted is never retried.
3. No attempt starts at or after the bank's local cutoff for that date.
4. A missed sweep is reported, and isn't carried into the next day.
5. On a date when a bank is closed, its rules neither run nor count as missed.
6. A failed submission is retried, with growing waits, for as long as there's time.
7. A sweep of a surplus never takes the balance that was to be kept.
