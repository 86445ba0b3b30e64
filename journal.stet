// The journal holds a record of every attempt, and each finding. It's all that the scheduler
// remembers, so a restart loses nothing.

part of sweeps

pub type AttemptNumber = Int where it >= 1

// A record's key is its rule, its date and its attempt. `at` is when it last changed. A renamed
// rule's records keep an earlier name, so `rule` may differ from the name on the transfer.
pub data Record { rule: Text, date: Date, attempt: AttemptNumber, at: Moment, state: State }

// A record is added as `submitting` before the bank is called, and updated to `settled` afterward.
// One that's added in any other state never changes. A `link` isn't an attempt. It takes a number
// under one of a renamed rule's names, and holds the name and number of that date's attempt.
pub type State =
  | submitting(Transfer)
  | settled(Transfer, Outcome)
  | no_balance(Text)
  | no_surplus
  | link(Text, AttemptNumber)

// What the bank said about an unconfirmed attempt, with its confirmation or a reason.
pub type Verdict = executed(Text) | not_executed(Text)

// A finding has the key of its attempt's record, and never changes. It's stored apart from that
// record, so that an outcome which comes late can't overwrite it.
pub data Finding {
  rule: Text,
  date: Date,
  attempt: AttemptNumber,
  verdict: Verdict,
  recorded_by: Text,
  at: Moment,
}

// Says where a record is kept, and which record a finding or a link is about.
internal data RecordKey { rule: Text, date: Date, attempt: AttemptNumber }

// Stands for all the records that one name has on one date.
data SweepKey { rule: Text, date: Date }

// Other claims compare keys, and rely on these to lose no part of one.
internal fn Record.key(self) -> RecordKey {
  claim (result.rule, result.date, result.attempt) == (@rule, @date, @attempt)

  RecordKey { rule: @rule, date: @date, attempt: @attempt }
}

fn Finding.key(self) -> RecordKey { RecordKey { rule: @rule, date: @date, attempt: @attempt } }

fn RecordKey.sweep(self) -> SweepKey {
  claim (result.rule, result.date) == (@rule, @date)

  SweepKey { rule: @rule, date: @date }
}

internal fn RecordKey.record(self, at: Moment, take state: State) -> Record {
  Record { rule: @rule, date: @date, attempt: @attempt, at, state }
}

// Durable storage, such as a database table each for records and findings, with the key as its
// primary key. `down` holds the reason that a call didn't work. Lists may be in any order.
pub port Journal {
  // Each reads the findings after the records, or at the same instant.
  read_sweep(rule: Str, date: Date) readonly within 30s
    -> records(List<Record>, List<Finding>) | down(Text)

  read_date(date: Date) readonly within forever -> records(List<Record>, List<Finding>) | down(Text)

  // Stores the record, unless its key is taken. This is what stops a sweep from being executed
  // twice, so only one call for a key may ever return `added`, and only once the record is durable.
  add(record: Record) keeps within 30s -> added | taken | down(Text)

  // Replaces the record that has the same key. The call may be repeated.
  update(record: Record) keeps within 30s -> updated | down(Text)

  // Stores the finding, unless its key is taken. Returns the one that then has the key, and only
  // once that's durable. This is what makes a finding final, so every call has to get the same one.
  add_finding(finding: Finding) keeps within 30s -> stored(Finding) | down(Text)
}
