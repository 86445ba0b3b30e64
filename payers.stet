// Finds the sweeps that may yet draw on an account, including those of rules that have since been
// dropped or given another account. Only a whole date's records can show them, so a run reads those
// once a day.

part of sweeps

// A transfer that has no finding is held back on its own date, and for this many calendar days
// after.
const days_held_back = 7

// For each account, the names of the rules whose transfers from it were unconfirmed or under way
// when the date was read.
type DatePayers = Map<Account, List<Text>>

// A failure is shared too, for this long. Otherwise each account would repeat the read in turn.
const time_to_share_failure = 1s

// `found` holds when the read began.
type DateRead = found(Moment, DatePayers) | failed(MonotonicTime)

type PayerCache { dates: Map<Date, DateRead> = Map() }

shared port Payers = PayerCache { get, has_just_failed, put }

// Has one permit, so that the accounts that fall due together share one read.
shared port DateReads = Semaphore

// Returns none unless the date has been read today, by this bank's clocks. An older read may have
// come before the bank's last attempts of that date, even if it had ended at another bank.
fn PayerCache.get(self, account: Account, date: Date, bank: Bank, today: Date) -> List<Text>? {
  :found(at, payers) = try @dates.get(date) else return none
  if bank.date_at(at) != today { return none }
  payers.get(account) else []
}

fn PayerCache.has_just_failed(self, date: Date, now: MonotonicTime) -> Bool {
  @dates.get(date) is some(:failed(at)) and now - at < time_to_share_failure
}

fn PayerCache.put(edit self, date: Date, take outcome: DateRead) {
  // No bank's clocks are more than two dates behind another's.
  @dates.retain((other, _) => other.plus_days(days_held_back + 2) is not some(last) or date <= last)
  @dates[date] = outcome
}

// Returns the sweeps whose transfers this rule's amount depends on, or none if the journal can't be
// read in time.
fn Rule.related_sweeps(
  self,
  account_rules: [Text],
  bank: Bank,
  today: Date,
  limit: Duration,
) -> List<SweepKey>? {
  claim if @amount is :surplus(..) and result is some(related) {
    every name in account_rules { related.has(SweepKey { rule: name, date: today }) }
  }

  claim before unsettled_sweeps(account, _, date) { account == @from and date == today }
  claim if @amount is :surplus(..) and result is some(related) {
    last unsettled_sweeps returned some(found) and every sweep in found { related.has(sweep) }
  }

  if @amount is :fixed(_) { return [] }
  var sweeps = Set.of(account_rules.map(name => SweepKey { rule: name, date: today }))
  sweeps.extend(try tasks.limit_waits(limit, () => unsettled_sweeps(@from, bank, today)))
  sweeps.keys()
}

fn unsettled_sweeps(account: Account, bank: Bank, today: Date) -> List<SweepKey>? {
  // There's an answer only if today and each of the 7 dates before it could be read.
  claim if result is not none {
    every days in 0..8 {
      if today.plus_days(-days) is some(date) { recorded_payers(account, date) returned some(_) }
    }
  }

  claim if result is some(found) {
    every recorded_payers(_, date) returned answer {
      answer is some(names) and every rule in names { found.has(SweepKey { rule, date }) }
    }
  }

  var sweeps = List<SweepKey>()
  for days in 0..=days_held_back {
    date = today.plus_days(-days) else break
    payers = try recorded_payers(account, date, bank, today)
    sweeps.append(payers.map(rule => SweepKey { rule, date }))
  }

  sweeps
}

fn recorded_payers(account: Account, date: Date, bank: Bank, today: Date) -> List<Text>? {
  if Payers.get(account, date, bank, today) is some(names) { return names }

  with_permit(DateReads, () => {
    if Payers.get(account, date, bank, today) is some(names) { return names }
    if not Payers.has_just_failed(date, Clock.monotonic()) { Payers.put(date, read_payers(date)) }
    Payers.get(account, date, bank, today)
  }) catch tasks.CancelReason(_) {
    none
  }
}

fn read_payers(date: Date) -> DateRead {
  start = Clock.now()
  answer = Journal.read_date(date)
  :records(records, findings) = answer else {
    if answer is not :canceled { Log.line("couldn't read the records of {date}: {answer}") }
    return :failed(Clock.monotonic())
  }

  var payers = DatePayers()
  for record in apply_findings(records, findings) {
    if record.state is :submitting(transfer) | :settled(transfer, :abandoned(_)) {
      payers.get_or_insert(transfer.from, []).push(record.rule)
    }
  }

  :found(start, payers)
}
