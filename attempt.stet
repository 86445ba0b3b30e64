// One submission to a bank. It's recorded before it's made, and has to be settled afterward.

import semaphore { Semaphore, with_permit }
import tasks
import ./sweeps { Journal, Outcome, Record, RecordKey, Rule, State, Timing, Transfer }

// An action never starts once its attempt has been on record for this long. So after this and the
// time limit, nothing more can be sent, and what the bank says about the attempt will stay true.
pub const time_to_start = 5m

// An outcome that still isn't stored after this many tries is logged instead.
const max_update_tries = 6

// A rival may be storing a record with a link's key, so a link gets a few quick tries.
const max_link_tries = 6
const wait_between_link_tries = 150ms

// A canceled task has only 5 s for all its tries.
const wait_when_canceled = 500ms

// Thousands of rules may fall due in one minute, and writing for them all at once would use up the
// journal's files or connections. Updates have their own line, so no outcome waits behind the adds.
pub const max_writes_of_each_kind = 16
pub shared port Adds = Semaphore
pub shared port Updates = Semaphore

// The right to submit a transfer. Only `begin` makes one, and only `settle` finishes one.
pub unique type Attempt {
  pub readonly transfer: Transfer,
  pub readonly key: RecordKey,  // under one of its rule's names
  pub readonly recorded_at: Moment,
  pub readonly is_linked: Bool,  // whether all the links to it were stored
} must finish

// Returns none if another scheduler has made this attempt, or if the journal couldn't record it.
// `link_keys` has the first free key under each name that needs a link to it, and `earlier` holds
// the sweep's other attempts.
pub fn Attempt.begin(
  take transfer: Transfer,
  take key: RecordKey,
  link_keys: [RecordKey] = [],
  earlier: [Record] = [],
) -> Attempt? {
  claim if result is some(attempt) and attempt.is_linked {
    last Journal.add returned :added and every free in link_keys { add_links(free) returned true }
  }

  claim before add_links(_, target) { target.key() == key }

  // The links share the record's turn, so that no wait in line uses up the attempt's time to start.
  (recorded_at, is_linked) = try in_turn_to_add(() => {
    at = Clock.now()
    record = key.record(at, :submitting(transfer))
    if store(record) is not :added { return none }
    (at, link_keys.all(free => add_links(free, record, earlier)))
  })

  Attempt { transfer, key, recorded_at, is_linked }
}

// Returns whether it was this call that stored the record.
pub fn add_record(key: RecordKey, state: State) -> Bool {
  in_turn_to_add(() => store(key.record(Clock.now(), state))) is some(:added)
}

fn in_turn_to_add<R: Owned>(add: fn() -> R?) -> R? {
  with_permit(Adds, () => add()) catch tasks.CancelReason(_) { none }
}

// A name's numbers have no gaps, so any that are free below the attempt's get links to the earlier
// attempts. A rule that gives only that name then carries on with the sweep's count.
fn add_links(first_free: RecordKey, attempt: Record, earlier: [Record]) -> Bool {
  claim before Journal.add(link) {
    (link.rule, link.date) == (first_free.rule, attempt.date) and link.state is :link(..)
  }

  claim if result {
    last Journal.add(link) returned :added
      and link.state == :link(attempt.rule, attempt.attempt)
      and link.attempt >= attempt.attempt
  }

  var number = first_free.attempt, tries = 1
  loop {
    is_last = number >= attempt.attempt
    target = earlier.first_where(record => not is_last and record.attempt == number) else attempt
    state = State.link(target.rule, target.attempt)
    match store(Record { ..attempt, rule: first_free.rule, attempt: number, state }) {
      :added if is_last => return true
      :added | :taken => number += 1
      :down(_) if tries < max_link_tries => {
        tries += 1
        if tasks.sleep(wait_between_link_tries) is not :woke { return false }
      }
      else => return false
    }
  }
}

fn store(record: Record) -> Journal.add {
  // A cancel in the middle would leave a record of a submission that was never made.
  answer = as_cleanup(() => Journal.add(record))
  if answer is not :added | :taken {
    Log.line("couldn't record an attempt of {record.rule} for {record.date}: {answer}")
  }

  answer
}

// Runs the rule's action, unless it's too late. A panic in the action ends only this attempt.
pub fn Attempt.submit(self, rule: Rule, cutoff: Moment, time_limit: Duration) -> Outcome {
  claim call_action.calls.size <= 1
  claim before call_action(_, sent) { sent == @transfer }
  claim before submit_before(limit, since) { (limit, since) == (cutoff, @recorded_at) }
  claim if result is :accepted(confirmation) { call_action returned :accepted(confirmation) }
  claim every submit_isolated returned outcome { result == outcome }

  if tasks.is_canceled() { return :failed("the scheduler was stopped first") }
  submit_isolated(cutoff, @recorded_at, rule, @transfer, time_limit)
}

fn submit_isolated(
  cutoff: Moment,
  recorded_at: Moment,
  rule: Rule,
  transfer: Transfer,
  limit: Duration,
) -> Outcome {
  claim result is :abandoned(_) or submit_before returned result

  tasks.isolated(
    () => submit_before(cutoff, recorded_at, rule, transfer, limit)
  ) catch tasks.StopReport(report) {
    :abandoned("the action was stopped: {report}")
  }
}

fn submit_before(
  cutoff: Moment,
  recorded_at: Moment,
  rule: Rule,
  transfer: Transfer,
  time_limit: Duration,
) -> Outcome {
  claim before call_action {
    last read_clock returned time and time < cutoff and time - recorded_at < 5m
  }

  claim after call_action returned :accepted(_) { result is :accepted(_) }

  // Only `failed` is retried, so it's never the answer unless the action gave it or didn't run.
  claim if result is :failed(_) { not call_action called or call_action returned :failed(_) }

  // Reading the balance and writing the record took time, so the clock is read again.
  now = read_clock()
  if now >= cutoff { return :failed("the cutoff passed first") }
  if now - recorded_at >= time_to_start { return :failed("the attempt took too long to start") }

  // The action's waits end at the cutoff, so that one which is still connecting can't send late.
  match tasks.within(min(time_limit, cutoff - now), () => call_action(rule, transfer)) {
    // An action may mistake the interruption for a failure, when its request has already gone out.
    :cut_short(:failed(reason)) => :abandoned("the action was interrupted: {reason}")
    :whole(outcome) | :cut_short(outcome) => outcome
  }
}

// Claims name these two. One that named Clock.now would forbid a rule's action to read the clock.
pub fn read_clock() -> Moment { Clock.now() }
fn call_action(rule: Rule, transfer: Transfer) -> Outcome { rule.submit(transfer) }

// If the outcome can't be stored, the record stays as `submitting`, and needs a finding.
pub fn Attempt.settle(take self, outcome: Outcome, timing: Timing) {
  claim Journal.add never called
  claim before Journal.update(stored) {
    stored.key() == @key and stored.state == :settled(@transfer, outcome)
  }

  Attempt { transfer, key, .. } = take self
  record = key.record(Clock.now(), :settled(transfer, outcome))

  for tries in 1..=max_update_tries {
    if as_cleanup(() => update_record(record)) { return }
    if tries < max_update_tries and tasks.sleep(timing.wait_after(tries)) is not :woke {
      _ = as_cleanup(() => tasks.sleep(wait_when_canceled))
    }
  }

  Log.line("couldn't record how {record.rule} ended for {record.date}: {outcome}")
}

fn update_record(record: Record) -> Bool {
  with_permit(Updates, () => Journal.update(record) is :updated) catch tasks.CancelReason(_) {
    false
  }
}
