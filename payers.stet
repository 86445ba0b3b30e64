// Finds the rules that have drawn on an account, including those that have since been dropped or
// given another account. Only a whole date's records can show them, so a run reads those once.

part of sweeps

// For each account, the names of the rules that had drawn on it when the date was read.
type DatePayers = Map<Account, List<Text>>

// A failure is shared too, for this long. Otherwise each account would repeat the read in turn.
const time_to_share_failure = 1s

type DateRead = found(DatePayers) | failed(MonotonicTime)

type PayerCache { dates: Map<Date, DateRead> = Map() }

shared port Payers = PayerCache { get, needs_read, put }

// Has one permit, so that the accounts that fall due together share one read.
shared port DateReads = Semaphore

// Returns none if the date hasn't been read.
fn PayerCache.get(self, account: Account, date: Date) -> List<Text>? {
  :found(payers) = try @dates.get(date) else return none
  payers.get(account) else []
}

fn PayerCache.needs_read(self, date: Date, now: MonotonicTime) -> Bool {
  outcome = @dates.get(date) else return true
  outcome is :failed(at) and now - at >= time_to_share_failure
}

fn PayerCache.put(edit self, date: Date, take outcome: DateRead) {
  // No bank's clocks are more than two dates behind another's.
  @dates.retain((other, _) => other.plus_days(2) is not some(last) or date <= last)
  @dates[date] = outcome
}

// Returns the rules whose transfers this one's amount depends on, or none if the journal can't be
// read in time.
fn Rule.related_rules(self, account_rules: [Text], date: Date, limit: Duration) -> List<Text>? {
  claim if @amount is :surplus(..) and result is some(related) {
    every name in account_rules { related.has(name) }
  }

  if @amount is :fixed(_) { return [] }
  var names = Set.of(account_rules)
  names.extend(try tasks.limit_waits(limit, () => recorded_payers(@from, date)))
  names.keys()
}

fn recorded_payers(account: Account, date: Date) -> List<Text>? {
  if Payers.get(account, date) is some(names) { return names }

  with_permit(DateReads, () => {
    if Payers.needs_read(date, Clock.monotonic()) { Payers.put(date, read_payers(date)) }
    Payers.get(account, date)
  }) catch tasks.CancelReason(_) {
    none
  }
}

fn read_payers(date: Date) -> DateRead {
  answer = Journal.read_date(date)
  :records(records, _) = answer else {
    if answer is not :canceled { Log.line("couldn't read the records of {date}: {answer}") }
    return :failed(Clock.monotonic())
  }

  var payers = DatePayers()
  for record in records {
    if record.state.payment() is some(transfer) {
      payers.get_or_insert(transfer.from, []).push(record.rule)
    }
  }

  :found(payers)
}
