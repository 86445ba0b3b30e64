// What a surplus has to leave room for. An account's outflow is the transfers that were, or may
// have been, made from it on one date, and those of the days before that are still held back. A
// balance needn't show one that's unconfirmed, and it can't show a fixed sweep that's still to be
// made. Here, a transfer that's under way counts as unconfirmed.

part of sweeps

// The sweeps that a surplus depends on, and what they had paid just before its balance was read.
data Outflow { sweeps: [SweepKey], payments: Records }

// Reads the records of what these sweeps may have sent, even from another account, apart from the
// one that's being attempted. Their links to those records come too, since they say whose sweep
// has been made. Returns none if the journal can't be read.
fn read_payments(sweeps: [SweepKey], own: SweepKey) -> Records? {
  claim before read_sweeps(asked) { not asked.has(own) }

  // Every other sweep is looked up, and its links are followed. Nothing else is listed, since it
  // would pass for a fixed sweep that's no longer owed.
  claim if result is some(found) {
    last follow_links(given) returned some(linked)
      and any read_sweeps(asked) returned some(records) {
        asked == sweeps.filter(sweep => sweep != own)
          and given.attempts == records.attempts
          and given.links == records.links.filter(link => link.target.sweep() != own)
          and found == payments_among(given.attempts + linked, given.links)
      }
  }

  var records = try read_sweeps(sweeps.filter(sweep => sweep != own))
  records.links.retain(link => link.target.sweep() != own)
  linked = try follow_links(records)
  payments_among(records.attempts + linked, records.links)
}

// Returns the attempts whose transfers may have been made, and the links to those.
fn payments_among(attempts: [Record], links: [Link]) -> Records {
  claim every record: Record {
    result.attempts.has(record) == (attempts.has(record) and may_have_swept(record))
  }

  claim every link in result.links {
    links.has(link)
      and attempts.any(record => may_have_swept(record) and link.target == record.key())
  }

  payments = attempts.filter(record => record.state.payment() is not none)
  paid = Set.of(payments.map(record => record.key()))
  prove every key in paid {
    attempts.any(other => may_have_swept(other) and other.key() == key)
  }

  Records { attempts: payments, links: links.filter(link => paid.has(link.target)) }
}

// Returns the transfer, unless it certainly wasn't made.
fn State.payment(self) -> read Transfer? {
  match self {
    :submitting(transfer) | :settled(transfer, :accepted(_) | :abandoned(_)) => transfer
    :settled(_, :failed(_)) | :no_balance(_) | :no_surplus | :link(..) => none
  }
}

fn unconfirmed_transfers(account: Account, payments: [Record]) -> List<Transfer> {
  claim total_of(result) == unconfirmed_total(account, payments)
  claim every record in payments {
    if record.state is :submitting(transfer) | :settled(transfer, :abandoned(_))
        and transfer.from == account {
      result.has(transfer)
    }
  }

  var transfers = List<Transfer>()
  for record in payments {
    if record.state is :submitting(transfer) | :settled(transfer, :abandoned(_))
        and transfer.from == account {
      transfers.push(transfer)
    }
  }

  transfers
}

// What a fixed rule is to send, and the names that it may already be recorded under.
data FixedSweep { transfer: Transfer, names: List<Text> }

fn Rule.fixed_sweep(self, date: Date, amount: Amount) -> FixedSweep {
  FixedSweep { transfer: @transfer(date, amount), names: @names() }
}

// Returns the sweeps of those rules that have a fixed amount, and are due on that date.
fn fixed_sweeps(rules: [Rule], bank: Bank, date: Date) -> List<FixedSweep> {
  claim every rule in rules {
    if rule.amount is :fixed(amount) and rule.window(bank, date) is not none {
      result.has(rule.fixed_sweep(date, amount))
    }
  }

  var sweeps = List<FixedSweep>()
  for rule in rules {
    if rule.amount is :fixed(amount) and rule.window(bank, date) is not none {
      sweeps.push(rule.fixed_sweep(date, amount))
    }
  }

  sweeps
}

// Leaves out each sweep whose rule has a transfer for the same date that's accepted or unconfirmed.
fn still_owed(sweeps: [FixedSweep], payments: Records) -> List<Transfer> {
  claim total_of(result) == owed_total(sweeps, payments)
  claim every sweep in sweeps {
    if is_owed(sweep, payments) { result.has(sweep.transfer) }
  }

  paid = payments.sweeps()
  prove every sweep in sweeps { sweep.is_among(paid) != is_owed(sweep, payments) }
  sweeps.filter(sweep => not sweep.is_among(paid)).map(sweep => sweep.transfer)
}

fn FixedSweep.is_among(self, sweeps: Set<SweepKey>) -> Bool {
  @names.any(rule => sweeps.has(SweepKey { rule, date: @transfer.date }))
}

// Returns how much of `surplus` would be left if the bank executed these transfers. One in another
// currency might take any amount.
fn spare_part(surplus: Amount, currency: Str, transfers: [Transfer]) -> Amount? {
  claim (result is not none)
    == (total_of(transfers) < surplus and transfers.all(transfer => transfer.currency == currency))
  claim if result is some(left) { left == surplus - total_of(transfers) }

  var spare = surplus
  for transfer in transfers {
    if transfer.currency != currency or transfer.amount >= spare { return none }
    spare -= transfer.amount
  }

  spare
}

// Whether exactly the reserve is left if the bank executes `sent`, each of its account's
// unconfirmed transfers, and each of these fixed sweeps that's still owed.
spec fn leaves_just(
  reserve: Int,
  balance: Int,
  sent: Transfer,
  payments: Records,
  fixed_ahead: [FixedSweep],
) -> Bool {
  held_back = unconfirmed_total(sent.from, payments.attempts) + owed_total(fixed_ahead, payments)
  balance - sent.amount - held_back == reserve
    and payments.attempts.all(
      record => not is_unconfirmed_in_other_currency(record, sent.from, sent.currency)
    )
    and fixed_ahead.all(
      fixed => fixed.transfer.currency == sent.currency or not is_owed(fixed, payments)
    )
}

spec fn total_of(transfers: [Transfer]) -> Int { transfers.sum(transfer => transfer.amount) }

spec fn unconfirmed_total(account: Account, records: [Record]) -> Int {
  records.sum(record => match record.state {
    :submitting(transfer) | :settled(transfer, :abandoned(_)) => if transfer.from == account {
      transfer.amount
    } else {
      0
    }
    :settled(_, :accepted(_) | :failed(_)) | :no_balance(_) | :no_surplus | :link(..) => 0
  })
}

spec fn owed_total(sweeps: [FixedSweep], payments: Records) -> Int {
  sweeps.sum(sweep => if is_owed(sweep, payments) { sweep.transfer.amount } else { 0 })
}

spec fn is_owed(sweep: FixedSweep, payments: Records) -> Bool {
  date = sweep.transfer.date
  not payments.attempts.any(record => sweep.names.has(record.rule) and record.date == date)
    and not payments.links.any(link => sweep.names.has(link.key.rule) and link.key.date == date)
}

spec fn is_unconfirmed_in_other_currency(record: Record, account: Account, currency: Str) -> Bool {
  record.state is :submitting(transfer) | :settled(transfer, :abandoned(_))
    and transfer.from == account
    and transfer.currency != currency
}
