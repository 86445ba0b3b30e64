// Chooses the bank that judges a sweep in a report, and so when it becomes a miss. Its rule may
// have been ended, moved or dropped since it was attempted.

part of sweeps

// From the start of a date in UTC until noon on the next, when that date has ended at every bank.
const time_until_last_cutoff = 36h

// Returns when a sweep that hasn't gone through becomes a miss, or none if it never does. One that
// was attempted is still owed, whatever has become of its rule.
fn Scheduler.deadline(self, rule_name: Str, history: [Record], date: Date) -> Moment? {
  claim if history.is_empty() {
    result == @window(rule_name, date)?.cutoff
  } else if @bank_of_sweep(rule_name, history, date) is some(bank) {
    if bank.is_open(date) { result == bank.cutoff_on(date) } else { result is none }
  } else {
    result == date.start_of_day() + 24h + 12h
  }

  // Only a bank's closing can take an attempted sweep out of the report.
  claim if not history.is_empty() and result is none {
    any _, bank in @banks { not bank.is_open(date) }
  }

  // A miss at a bank that was open stays listed, wherever its rule is moved.
  claim if last_refused(history) is some(transfer)
      and @banks.get(transfer.from.bank) is some(refuser)
      and refuser.is_open(date) {
    result is not none
  }

  if history.is_empty() { return @window(rule_name, date)?.cutoff }
  bank = @bank_of_sweep(rule_name, history, date)
    else return date.start_of_day() + time_until_last_cutoff
  if bank.is_open(date) { bank.cutoff_on(date) } else { none }
}

fn Scheduler.bank_of_sweep(self, rule_name: Str, history: [Record], date: Date) -> read Bank? {
  claim if @rule(rule_name) is some(known) {
    if not @banks[known.from.bank].is_open(date)
        and last_refused(history) is some(transfer)
        and @banks.get(transfer.from.bank) is some(other)
        and other.is_open(date) {
      identical(result, @banks.get(transfer.from.bank))
    } else {
      identical(result, @banks.get(known.from.bank))
    }
  } else if last_refused(history) is some(transfer) {
    identical(result, @banks.get(transfer.from.bank))
  } else {
    result is none
  }

  rule = @rule(rule_name) else return @bank_that_refused(history)
  bank = @bank_of(rule.from)

  // Moving a rule to a bank that was closed doesn't clear what it owed at one that was open.
  if not bank.is_open(date)
      and @bank_that_refused(history) is some(earlier)
      and earlier.is_open(date) {
    return earlier
  }

  bank
}

fn Scheduler.bank_that_refused(self, history: [Record]) -> read Bank? {
  @banks.get((try last_refused(history)).from.bank)
}

fn last_refused(history: [Record]) -> Transfer? {
  claim if result is some(transfer) {
    any record in history {
      record.state is :settled(refused, :failed(_))
        and refused == transfer
        and history.all(
          other => other.attempt <= record.attempt or other.state is not :settled(_, :failed(_))
        )
    }
  } else {
    history.all(record => record.state is not :settled(_, :failed(_)))
  }

  refusals = history.filter(record => record.state is :settled(_, :failed(_)))
  latest = try refusals.max_by(record => record.attempt)
  if latest.state is :settled(transfer, _) { transfer } else { none }
}

fn Scheduler.window(self, rule_name: Str, date: Date) -> Window? {
  // Only the bank that holds the source account has a say.
  claim if @rule(rule_name) is some(known) {
    result == known.window(@banks[known.from.bank], date)
  } else {
    result is none
  }

  rule = try @rule(rule_name)
  rule.window(@bank_of(rule.from), date)
}
