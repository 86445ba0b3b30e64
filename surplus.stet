// Works out how much of a balance a surplus rule may sweep. Besides the reserve, it leaves room for
// what the balance needn't show: transfers that are unconfirmed or under way, which both count as
// unconfirmed here, and fixed sweeps that are ahead of it and still to be made.

part of sweeps

// `skip` holds what to record in place of a submission.
type SurplusDecision = sweep(Amount) | skip(State)

// Asks for the balance, which has to be newer than `payments`. Returns none if it's too late.
fn Rule.work_out_surplus(
  self,
  reserve: Reserve,
  ask: later fn(Account) -> Balance,
  payments: Records,
  fixed_ahead: [FixedSweep],
  cutoff: Moment,
  time_limit: Duration,
) -> SurplusDecision? {
  time_left = cutoff - read_clock()
  if time_left <= 0s { return none }
  balance = read_balance(@from, min(time_limit, time_left), ask)

  // Both come from one read, so a fixed sweep that's under way is held back exactly once.
  unconfirmed = unconfirmed_transfers(@from, payments.attempts)
  owed = still_owed(fixed_ahead, payments)
  surplus_to_sweep(balance, reserve, @currency, unconfirmed, owed)
}

fn surplus_to_sweep(
  balance: Balance,
  reserve: Reserve,
  currency: Str,
  unconfirmed: [Transfer],
  owed: [Transfer],
) -> SurplusDecision {
  claim if result is :sweep(amount) { balance is :available(held) and held - amount >= reserve }
  claim if result is :sweep(amount) {
    balance is :available(held)
      and held - amount - total_of(unconfirmed) - total_of(owed) == reserve
      and unconfirmed.all(transfer => transfer.currency == currency)
      and owed.all(transfer => transfer.currency == currency)
  }

  claim (result is :skip(:no_surplus)) == (balance is :available(held) and held <= reserve)

  above_reserve = match balance {
    :available(amount) => surplus(amount, reserve) else return :skip(:no_surplus)
    :unavailable(reason) => return :skip(:no_balance(reason))
  }

  // There may really be a surplus, so this is a failure to retry and report, and not `no_surplus`.
  spare = spare_part(above_reserve, currency, unconfirmed + owed) else return :skip(
    :no_balance(reason_to_hold_back(not unconfirmed.is_empty(), not owed.is_empty()))
  )

  :sweep(spare)
}

fn surplus(balance: Int, reserve: Reserve) -> Amount? {
  claim (result is none) == (balance <= reserve)
  claim if result is some(amount) { balance - amount == reserve }

  if balance > reserve { balance - reserve } else { none }
}

// Returns how much of `surplus` would be left if the bank executed these transfers. One in another
// currency might take any amount.
fn spare_part(surplus: Amount, currency: Str, transfers: [Transfer]) -> Amount? {
  claim (result is not none)
    == (total_of(transfers) < surplus and transfers.all(transfer => transfer.currency == currency))
  claim if result is some(left) { left == surplus - total_of(transfers) }

  var spare = surplus
  for transfer in transfers {
    if transfer.currency != currency or transfer.amount >= spare { return none }
    spare -= transfer.amount
  }

  spare
}

table reason_to_hold_back(has_unconfirmed: Bool, has_owed: Bool) -> Str {
  _     | false => "an unconfirmed transfer may take the surplus"
  false | true  => "a fixed sweep is still to be made"
  true  | true  => "an unconfirmed transfer may take the surplus, and a fixed sweep is still to be made"
}

fn read_balance(
  account: Account,
  time_limit: Duration,
  ask: later fn(Account) -> Balance,
) -> Balance {
  claim before call_ask(asked) { asked == account }
  claim if result is :available(balance) { call_ask returned :available(balance) }

  answer = tasks.isolated(
    () => tasks.within(time_limit, () => call_ask(account, ask))
  ) catch tasks.StopReport(report) {
    return :unavailable("the request for the balance was stopped: {report}")
  }

  match answer {
    :whole(balance) => balance
    :cut_short(_) => :unavailable("the request for the balance was interrupted")
  }
}

// A claim can't name a function parameter, so it names this.
fn call_ask(account: Account, ask: later fn(Account) -> Balance) -> Balance { ask(account) }

fn unconfirmed_transfers(account: Account, payments: [Record]) -> List<Transfer> {
  claim total_of(result) == unconfirmed_total(account, payments)
  claim every record in payments {
    if record.state is :submitting(transfer) | :settled(transfer, :abandoned(_))
        and transfer.from == account {
      result.has(transfer)
    }
  }

  var transfers = List<Transfer>()
  for record in payments {
    if record.state is :submitting(transfer) | :settled(transfer, :abandoned(_))
        and transfer.from == account {
      transfers.push(transfer)
    }
  }

  transfers
}

// What a fixed rule is to send, and the names that it may already be recorded under.
data FixedSweep { transfer: Transfer, names: List<Text> }

fn Rule.fixed_sweep(self, date: Date, amount: Amount) -> FixedSweep {
  FixedSweep { transfer: @transfer(date, amount), names: @names() }
}

// Returns the sweeps of those rules that have a fixed amount, and are due on that date.
fn fixed_sweeps(rules: [Rule], bank: Bank, date: Date) -> List<FixedSweep> {
  claim every rule in rules {
    if rule.amount is :fixed(amount) and rule.window(bank, date) is not none {
      result.has(rule.fixed_sweep(date, amount))
    }
  }

  var sweeps = List<FixedSweep>()
  for rule in rules {
    if rule.amount is :fixed(amount) and rule.window(bank, date) is not none {
      sweeps.push(rule.fixed_sweep(date, amount))
    }
  }

  sweeps
}

// Leaves out each sweep whose rule has a transfer for the same date that's accepted or unconfirmed.
fn still_owed(sweeps: [FixedSweep], payments: Records) -> List<Transfer> {
  claim total_of(result) == owed_total(sweeps, payments)
  claim every sweep in sweeps {
    if is_owed(sweep, payments) { result.has(sweep.transfer) }
  }

  paid = payments.sweeps()
  prove every sweep in sweeps { sweep.is_among(paid) != is_owed(sweep, payments) }
  sweeps.filter(sweep => not sweep.is_among(paid)).map(sweep => sweep.transfer)
}

fn FixedSweep.is_among(self, sweeps: Set<SweepKey>) -> Bool {
  @names.any(rule => sweeps.has(SweepKey { rule, date: @transfer.date }))
}

// Whether exactly the reserve is left if the bank executes `sent`, each of its account's
// unconfirmed transfers, and each of these fixed sweeps that's still owed.
spec fn leaves_just(
  reserve: Int,
  balance: Int,
  sent: Transfer,
  payments: Records,
  fixed_ahead: [FixedSweep],
) -> Bool {
  held_back = unconfirmed_total(sent.from, payments.attempts) + owed_total(fixed_ahead, payments)
  balance - sent.amount - held_back == reserve
    and payments.attempts.all(
      record => not is_unconfirmed_in_other_currency(record, sent.from, sent.currency)
    )
    and fixed_ahead.all(
      fixed => fixed.transfer.currency == sent.currency or not is_owed(fixed, payments)
    )
}

spec fn total_of(transfers: [Transfer]) -> Int { transfers.sum(transfer => transfer.amount) }

spec fn unconfirmed_total(account: Account, records: [Record]) -> Int {
  records.sum(record => match record.state {
    :submitting(transfer) | :settled(transfer, :abandoned(_)) => if transfer.from == account {
      transfer.amount
    } else {
      0
    }
    :settled(_, :accepted(_) | :failed(_)) | :no_balance(_) | :no_surplus | :link(..) => 0
  })
}

spec fn owed_total(sweeps: [FixedSweep], payments: Records) -> Int {
  sweeps.sum(sweep => if is_owed(sweep, payments) { sweep.transfer.amount } else { 0 })
}

spec fn is_owed(sweep: FixedSweep, payments: Records) -> Bool {
  date = sweep.transfer.date
  not payments.attempts.any(record => sweep.names.has(record.rule) and record.date == date)
    and not payments.links.any(link => sweep.names.has(link.key.rule) and link.key.date == date)
}

spec fn is_unconfirmed_in_other_currency(record: Record, account: Account, currency: Str) -> Bool {
  record.state is :submitting(transfer) | :settled(transfer, :abandoned(_))
    and transfer.from == account
    and transfer.currency != currency
}
