// A rival is another scheduler's attempt at the same sweep under another name, or at a transfer
// that may take the same surplus. Rivals don't compete for one key in the journal. But each is
// recorded, with its links, before it looks for the other, so at least one of them sees the other.

part of sweeps

// Don't reword this. It's stored in the journal, where `is_rival_of` tells by it that an attempt
// was never sent, even one that another version recorded.
const gave_way = "another scheduler was attempting the same sweep"

const balance_may_have_changed = "the account's balance may have changed"

const time_between_looks = 1s

// What an attempt makes of one look for rivals. Two of the cases hold the reason to give way.
//
// Two attempts that see each other mustn't both give way, or they might do so until the cutoff. So
// the one whose record's name comes first `may_wait` for the other to be settled.
type Look = clear | may_wait(Text) | must_give_way(Text)

// Returns why an attempt that's on record mustn't be sent, or none once it may be. A surplus has an
// `outflow`, and a fixed amount doesn't.
fn Rule.wait_for_right_of_way(
  self,
  attempt: Attempt,
  outflow: Outflow?,
  last_look: Moment,
) -> Text? {
  claim if result is none {
    attempt.is_linked
      and (@names().size == 1
        or (last Rule.look_at_sweep(_, looking) returned :clear and identical(looking, attempt)))
      and (outflow is none or last look_at_account returned :clear)
  }

  if not attempt.is_linked {
    return "the attempt couldn't be recorded under all its names"
  }

  // With one name, a rival's link would have taken this attempt's number. A rival for the sweep
  // either gives way or makes the sweep, so nothing is lost by waiting as long as an action may.
  if @names().size > 1
      and wait_out(() => @look_at_sweep(attempt), _ => Clock.now() < last_look) is some(reason) {
    return reason
  }

  // A rival for the surplus needn't give way, and a fixed rule never does. The balance gets older
  // all the while, so this waits just once, and otherwise leaves a retry to read it again.
  earlier = try outflow
  wait_out(() => look_at_account(attempt, earlier), waits => waits == 0)
}

// Looks until the way is clear, and returns none, or else the reason to give way. `can_wait` is
// given the number of waits so far.
fn wait_out(look: fn() -> Look, can_wait: fn(Int) -> Bool) -> Text? {
  var waits = 0
  loop {
    match look() {
      :clear => return none
      :must_give_way(reason) => return reason
      :may_wait(reason) => {
        if not can_wait(waits) or tasks.sleep(time_between_looks) is not :woke { return reason }
        waits += 1
      }
    }
  }
}

// Looks for other attempts at this one's sweep, under all the rule's names.
fn Rule.look_at_sweep(self, attempt: Attempt) -> Look {
  claim if result is :clear {
    last Rule.read_history(_, attempt.transfer.date) returned some(history)
      and history.attempts.all(record => not may_have_swept(record) or record.key() == attempt.key)
  }

  history =
    @read_history(attempt.transfer.date) else return :must_give_way("the journal couldn't be read")
  rivals = history.attempts.filter(record => record.is_rival_of(attempt))

  // One that's already settled can no longer give way.
  if rivals.any(rival => rival.state is not :submitting(_)) { return :must_give_way(gave_way) }
  judge_rivals(attempt, rivals, gave_way)
}

// Even a failure is a rival if its number is as high. Otherwise two transfers could be sent with
// one number, and a finding about one could settle the other.
fn Record.is_rival_of(self, attempt: Attempt) -> Bool {
  if @key() == attempt.key { return false }
  if @state is :settled(_, :failed(reason)) {
    reason != gave_way and @attempt >= attempt.key.attempt
  } else {
    not @state.is_failure()
  }
}

// Looks for transfers from this attempt's account that its surplus didn't allow for.
fn look_at_account(attempt: Attempt, earlier: Outflow) -> Look {
  claim (result is :clear)
    == (last read_payments returned some(found) and found.attempts.all(record => {
      not may_have_drawn_on(attempt.transfer.from, record)
        or earlier.payments.attempts.any(other => is_same_attempt(other, record))
    }))

  known = Set.of(earlier.payments.attempts.map(record => record.key()))
  latest = read_payments(earlier.sweeps, attempt.key.sweep())
    else return :must_give_way(balance_may_have_changed)
  rivals = latest.attempts.filter(
    record => record.draws_on(attempt.transfer.from) and not known.has(record.key())
  )
  judge_rivals(attempt, rivals, balance_may_have_changed)
}

fn Record.draws_on(self, account: Account) -> Bool {
  @state.payment() is some(transfer) and transfer.from == account
}

fn judge_rivals(attempt: Attempt, rivals: [Record], reason: Str) -> Look {
  if rivals.is_empty() { return :clear }
  is_first = rivals.all(rival => rival.rule > attempt.key.rule)
  if is_first { :may_wait(reason) } else { :must_give_way(reason) }
}

spec fn may_have_drawn_on(account: Account, record: Record) -> Bool {
  may_have_swept(record)
    and record.state is :submitting(transfer) | :settled(transfer, _)
    and transfer.from == account
}
