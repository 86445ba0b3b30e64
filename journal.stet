// The journal holds a record of every attempt. It's all that the scheduler remembers, so a restart
// loses nothing.

part of sweeps

pub type AttemptNumber = Int where it >= 1

// A record's key is its rule, its date and its attempt. `at` is when it last changed.
pub data Record { rule: Text, date: Date, attempt: AttemptNumber, at: Moment, state: State }

// A record is added as `submitting` before the bank is called, and updated to `settled` afterward.
// One that's added in any other state never changes.
pub type State = submitting(Transfer) | settled(Transfer, Outcome) | no_balance(Text) | no_surplus

// Durable storage for records, such as a database table with the key as its primary key. `down`
// holds the reason that a call didn't work. Records may be listed in any order.
pub port Journal {
  read_sweep(rule: Str, date: Date) readonly within 30s -> records(List<Record>) | down(Text)
  read_date(date: Date) readonly within forever -> records(List<Record>) | down(Text)

  // Stores the record, unless its key is taken. This is what stops a sweep from being executed
  // twice, so only one call for a key may ever return `added`, and only once the record is durable.
  add(record: Record) keeps within 30s -> added | taken | down(Text)

  // Replaces the record that has the same key. The call may be repeated.
  update(record: Record) keeps within 30s -> updated | down(Text)
}
