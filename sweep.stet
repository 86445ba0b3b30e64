// Takes one rule's sweep a step further: reads its records, and makes an attempt if one is due.

part of sweeps

// All but `over` hold when to look at the sweep again. `following` says that it has an earlier
// attempt, which `waiting` leaves open. It's `over` only for that date.
type Progress = waiting(Moment) | following(Moment) | attempted(Moment) | over

// `account_rules` has every name of the rules that have the same source account, and `ahead` holds
// those whose turns come before this one's. An attempt that fell due after `turn` isn't made, since
// another rule may have been due in between.
fn Rule.advance(
  self,
  bank: Bank,
  date: Date,
  timing: Timing,
  account_rules: [Text],
  ahead: [Rule],
  turn: Moment,
) -> Progress {
  claim Attempt.submit.calls.size <= 1
  claim before Attempt.submit(attempt, _, cutoff) {
    bank.is_open(date) and attempt.transfer.date == date and cutoff == bank.cutoff_on(date)
  }

  // Under each of the rule's names, a submission follows only attempts that moved no money, or were
  // found not to have.
  claim before Attempt.submit {
    every name in @names() { was_read_as_not_swept(name, date) }
  }

  // It has the next number to itself.
  claim before Attempt.submit(attempt) {
    last Attempt.begin(_, key) returned _
      and any Journal.add(added) returned :added {
        (added.key(), added.date) == (key, date)
          and key == attempt.key
          and added.state == :submitting(attempt.transfer)
          and added.at == attempt.recorded_at
      }
  }

  claim before Attempt.begin(_, key, link_keys) {
    last Rule.read_history(_, date) returned some(history)
      and (key, link_keys) == (history.next_key, history.link_keys)
  }

  // An attempt is made only when the rule's own window and records say that one is due.
  claim before next_attempt(records, span, waits, now_given) {
    last Rule.read_history returned some(history)
      and last Rule.window returned some(window)
      and last read_clock returned time
      and (records, span, waits, now_given) == (history.attempts, window, timing, time)
  }

  claim before Rule.make_attempt {
    any next_attempt(_, _, _, time) returned due { due == time }
  }

  // Nor is one made out of turn.
  claim before Rule.make_attempt(_, window, history) {
    due_time(history.attempts, window, timing) <= turn
  }

  // A surplus allows for all the account's rules, and the search for more ends by the cutoff.
  claim before Rule.related_sweeps(_, _, _, today, limit) {
    today == date and last read_clock returned time and limit <= bank.cutoff_on(date) - time
  }

  claim before Rule.make_attempt(_, _, _, _, sweeps) {
    last Rule.related_sweeps returned some(related)
      and sweeps == related
      and (@amount is :fixed(_)
        or every name in account_rules { sweeps.has(SweepKey { rule: name, date }) })
  }

  // It also allows for each fixed rule that's ahead of it and due.
  claim before Rule.make_attempt(_, _, _, _, _, fixed) {
    @amount is :fixed(_) or every rule in ahead {
      if rule.amount is :fixed(amount) and rule.window(bank, date) is not none {
        fixed.has(rule.fixed_sweep(date, amount))
      }
    }
  }

  window = @window(bank, date) else return :over
  if Clock.now() < window.opens { return :waiting(window.opens) }
  if Clock.now() >= window.cutoff { return :over }

  history = @read_history(date) else return :waiting(next_look(window, timing))

  // A finding may come at any time. So may a failure, from another scheduler that then stops.
  if history.attempts.any(record => record.state is :submitting(_) | :settled(_, :abandoned(_))) {
    return :following(next_look(window, timing))
  }

  now = read_clock()
  start = next_attempt(history.attempts, window, timing, now) else return :over
  due = due_time(history.attempts, window, timing)
  if start > now or due > turn {
    return if history.attempts.is_empty() { :waiting(due) } else { :following(due) }
  }

  related = @related_sweeps(account_rules, bank, date, min(timing.time_limit, window.cutoff - now))
    else return :waiting(next_look(window, timing))

  fixed_ahead = if @amount is :surplus(..) { fixed_sweeps(ahead, bank, date) } else { [] }

  // No retry is due sooner, and the journal will then say whether there's to be one.
  earliest_retry = next_look(window, timing)
  if @make_attempt(window, history, timing, related, fixed_ahead) {
    :attempted(earliest_retry)
  } else {
    :waiting(next_look(window, timing))
  }
}

fn next_look(window: Window, timing: Timing) -> Moment {
  min(Clock.now() + timing.first_wait, window.cutoff)
}

// Returns false if no attempt was recorded.
fn Rule.make_attempt(
  self,
  window: Window,
  history: History,
  timing: Timing,
  related: [SweepKey],
  fixed_ahead: [FixedSweep],
) -> Bool {
  // Only the source account's balance is asked for, and the request is over by the cutoff.
  claim before read_balance(account, limit) {
    account == @from
      and limit <= timing.time_limit
      and last read_clock returned time
      and 0s < limit <= window.cutoff - time
  }

  // The records come first, so that the balance shows each transfer that they call accepted.
  claim before read_balance { read_payments returned some(_) }
  claim before read_payments(sweeps, skipped) {
    (sweeps, skipped) == (related, history.next_key.sweep())
      and (not read_balance called or Journal.add called)
  }

  // A fixed rule sends its amount. A surplus leaves the reserve in a balance that was read for this
  // attempt, even if the bank then executes every unconfirmed transfer, and every fixed sweep
  // that's ahead and still owed.
  claim before Attempt.submit(attempt) {
    sent = attempt.transfer
    (sent.from, sent.to, sent.currency) == (@from, @to, @currency) and match @amount {
      :fixed(amount) => sent.amount == amount
      :surplus(reserve, _) => last read_balance returned :available(balance)
        and last look_at_account(looking, outflow) returned :clear
        and looking.transfer == sent
        and leaves_just(reserve, balance, sent, outflow.payments, fixed_ahead)
    }
  }

  claim before Attempt.submit(attempt) { attempt.transfer.rule == @name }
  claim before Rule.record_and_submit(_, _, outflow) {
    outflow is none
      or (last read_payments returned some(first)
        and outflow is some(given)
        and given.payments == first)
  }

  match @amount {
    :fixed(amount) => @record_and_submit(amount, none, window, history, timing)
    :surplus(reserve, ask) => {
      payments = read_payments(related, history.next_key.sweep()) else return false
      decision = @work_out_surplus(
        reserve, ask, payments, fixed_ahead, window.cutoff, timing.time_limit,
      ) else return false

      match decision {
        :sweep(amount) =>
          @record_and_submit(amount, Outflow { sweeps: related, payments }, window, history, timing)

        // If this record is lost, the attempt is just made again.
        :skip(state) => add_record(history.next_key, state)
      }
    }
  }
}

// Returns false if the attempt wasn't recorded.
fn Rule.record_and_submit(
  self,
  amount: Amount,
  outflow: Outflow?,
  window: Window,
  history: History,
  timing: Timing,
) -> Bool {
  // It's sent only if it found no rival, in a look that came after its record and its links.
  claim before Attempt.submit(attempt) {
    last Rule.wait_for_right_of_way(_, checked) returned none and identical(checked, attempt)
  }

  // The outflow is read again only once this attempt is on record, and compared with the first.
  claim before look_at_account(_, earlier) {
    last Journal.add returned :added
      and outflow is some(first)
      and earlier.payments == first.payments
  }

  // What's recorded is what the submission gave, or a failure if there was none.
  claim before Attempt.settle(_, outcome) {
    if Attempt.submit called { Attempt.submit returned outcome } else { outcome is :failed(_) }
  }

  transfer = @transfer(window.date, amount)
  attempt =
    Attempt.begin(transfer, history.next_key, history.link_keys, history.attempts) else return false

  last_look = min(attempt.recorded_at + timing.time_limit, window.cutoff)
  outcome: Outcome = match @wait_for_right_of_way(attempt, outflow, last_look) {
    some(reason) => :failed(reason)
    none => attempt.submit(self, window.cutoff, timing.time_limit)
  }

  attempt.settle(outcome, timing)
  true
}
