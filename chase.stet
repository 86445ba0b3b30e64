// Lists the unconfirmed sweeps, which staff have to ask the bank about.

part of sweeps

// A sweep to ask the bank about. `rule` is the name to record a finding under. Its transfer gives
// the date, and the name that the bank knows it by.
pub data Unconfirmed { rule: Text, transfer: Transfer, attempt: AttemptNumber, reason: Text }

// Lists the unconfirmed sweeps from `first` to `last`, inclusive, by date and then rule name.
pub fn Scheduler.unconfirmed(self, first: Date, last: Date) -> List<Unconfirmed>
    fails JournalUnreadable uses Clock, Journal {
  claim before read_clock { not Journal.read_date called }
  claim before read_records(date) { first <= date <= last }
  claim if succeeds {
    every date in first.through(last) { read_records(date) returned _ }
  }

  claim before Scheduler.unconfirmed_among(scheduler, given, linked, time) {
    last read_records returned answer
      and given == answer.0.attempts
      and identical(linked, @linked_rules(answer.0.links))
      and read_clock returned time
      and identical(scheduler, self)
  }

  now = read_clock()
  var sweeps = List<Unconfirmed>()
  for date in first.through(last) {
    (records, _) = read_records(date)
    sweeps.append(@unconfirmed_among(records.attempts, @linked_rules(records.links), now))
  }

  sweeps
}

fn Scheduler.unconfirmed_among(
  self,
  records: [Record],
  linked: LinkedRules,
  now: Moment,
) -> List<Unconfirmed> {
  claim every record in records {
    if is_unconfirmed(record, now, @timing) {
      result.any(sweep => @is_listed_as(record, linked, sweep))
    }
  }

  claim every sweep in result {
    records.any(
      record => is_unconfirmed(record, now, @timing) and @is_listed_as(record, linked, sweep)
    )
  }

  sweeps = records.filter_map(record => {
    :unconfirmed(transfer, reason) = try record.status(now, @timing) else return none
    rule = @owner_to_chase(record.key(), transfer.rule, linked)
    Unconfirmed { rule, transfer, attempt: record.attempt, reason }
  })

  sweeps.sorted_by(sweep => (sweep.rule[..], sweep.attempt, sweep.transfer.rule[..]))
}

spec fn Scheduler.is_listed_as(
  self,
  record: Record,
  linked: LinkedRules,
  sweep: Unconfirmed,
) -> Bool {
  owners = @owners(record.key(), linked)
  sent_with = @present_name(sweep.transfer.rule)
  owners.has(sweep.rule)
    and (sweep.rule == sent_with or not owners.has(sent_with))
    and transfer_of(record) == sweep.transfer
    and record.attempt == sweep.attempt
}
