// An account's outflow is the records of the transfers that were, or may have been, made from it on
// one date. A balance needn't show one that's unconfirmed, so a surplus has to leave room for it.

part of sweeps

const time_to_give_way = 1s

// Reads the outflow of the account's other rules. Returns none if the journal can't be read.
fn Rule.read_outflow(self, account_rules: [Text], date: Date) -> List<Record>? {
  claim Journal.read_sweep(@name) never called

  // Every other rule is looked up, and nothing that it may have sent from the account is left out.
  claim if result is not none {
    every name in account_rules { name == @name or read_history(name, date) returned some(_) }
  }

  claim if result is some(found) {
    every read_history returned answer {
      answer is some(history) and every record in history {
        if may_have_drawn_on(@from, record) { found.has(record) }
      }
    }
  }

  var outflow = List<Record>()
  for name in account_rules {
    if name == @name { continue }
    for record in try read_history(name, date) {
      if record.state.payment() is some(transfer) and transfer.from == @from {
        outflow.push(record)
      }
    }
  }

  outflow
}

// Returns false if there's a transfer that `earlier` didn't have, or if the journal can't be read.
fn Rule.has_same_outflow(self, earlier: [Record], account_rules: [Text], date: Date) -> Bool {
  claim result
    == (last Rule.read_outflow returned some(found)
      and found.all(record => earlier.any(other => is_same_attempt(other, record))))

  known = Set.of(earlier.map(record => record.key()))
  var latest = @read_outflow(account_rules, date) else return false

  // Two attempts that see each other mustn't both give way, or they might do so until the cutoff.
  // So the rule whose name comes first waits for the other to be settled, and looks once more.
  rivals = latest.filter(record => not known.has(record.key()))
  if not rivals.is_empty() and rivals.all(record => record.rule > @name) {
    _ = tasks.sleep(time_to_give_way)
    latest = @read_outflow(account_rules, date) else return false
  }

  latest.all(record => known.has(record.key()))
}

fn Record.key(self) -> (Text, Date, Int) { (@rule, @date, @attempt) }

// Returns the transfer, unless it certainly wasn't made.
fn State.payment(self) -> read Transfer? {
  match self {
    :submitting(transfer) | :settled(transfer, :accepted(_) | :abandoned(_)) => transfer
    :settled(_, :failed(_)) | :no_balance(_) | :no_surplus => none
  }
}

// Returns how much of `surplus` would be left if the bank executed every unconfirmed transfer. One
// in another currency might take any amount.
fn spare_part(surplus: Amount, currency: Str, outflow: [Record]) -> Amount? {
  claim (result is not none)
    == (unconfirmed_total(outflow) < surplus
      and outflow.all(record => not is_unconfirmed_in_other_currency(record, currency)))
  claim if result is some(left) { left == surplus - unconfirmed_total(outflow) }

  var spare = surplus
  for record in outflow {
    if record.state is :submitting(transfer) | :settled(transfer, :abandoned(_)) {
      if transfer.currency != currency or transfer.amount >= spare { return none }
      spare -= transfer.amount
    }
  }

  spare
}

spec fn unconfirmed_total(records: [Record]) -> Int {
  records.sum(record => match record.state {
    :submitting(transfer) | :settled(transfer, :abandoned(_)) => transfer.amount
    :settled(_, :accepted(_) | :failed(_)) | :no_balance(_) | :no_surplus => 0
  })
}

spec fn is_unconfirmed_in_other_currency(record: Record, currency: Str) -> Bool {
  record.state is :submitting(transfer) | :settled(transfer, :abandoned(_))
    and transfer.currency != currency
}

spec fn may_have_drawn_on(account: Account, record: Record) -> Bool {
  may_have_swept(record)
    and record.state is :submitting(transfer) | :settled(transfer, _)
    and transfer.from == account
}

spec fn is_same_attempt(a: Record, b: Record) -> Bool {
  a.rule == b.rule and a.date == b.date and a.attempt == b.attempt
}
